import ../land/drainage { Reach }
import ../rules/game { World }
import ../rules/grid { Cell, Vector }
import ./camera

const strips = 200

// What the picture needs to know about a world, worked out once.
pub type Survey {
  points: List<Vector>,
  hidden: List<Bool>,
  owners: List<Int?>,
  pub readonly reaches: List<Reach>,
}

pub fn Survey.new(world: World) -> Survey {
  reaches = drainage.reaches(world.terrain.value)
  points = grid.all_cells().map(cell => camera.ground_point(world.terrain.value, cell))
  Survey {
    hidden: find_hidden(points),
    points,
    owners: drainage.slope_owners(reaches, world.cactuses),
    reaches,
  }
}

// Goes from the front of the map to the back, and keeps the skyline of each strip of the picture.
fn find_hidden(points: [Vector]) -> List<Bool> {
  var skyline = List.filled(strips, camera.height), hidden = List.filled(points.size, false)
  for index, point in reverse points {
    strip = (point.x / camera.width * F64(strips)).to_int_clamped(0, strips - 1)
    hidden[index] = point.y > skyline[strip] + 4.0
    skyline[strip] = min(skyline[strip], point.y)
  }

  hidden
}

// Whether a mountain stands in front of the cell.
pub fn Survey.is_hidden(self, cell: Cell) -> Bool { @hidden[cell.index()] }

pub fn Survey.point(self, cell: Cell) -> Vector { @points[cell.index()] }

// The index of the cactus that this cell drains to.
pub fn Survey.owner(self, cell: Cell) -> Int? { @owners[cell.index()] }
