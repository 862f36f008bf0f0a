import ../land/drainage { Reach }
import ../rules/game { World }
import ../rules/grid { Cell, Vector }
import ./camera

// What the picture needs to know about a world, worked out once.
pub type Survey { points: List<Vector>, owners: List<Int?>, pub readonly reaches: List<Reach> }

pub fn Survey.new(world: World) -> Survey {
  reaches = drainage.reaches(world.terrain.value)
  Survey {
    points: grid.all_cells().map(cell => camera.ground_point(world.terrain.value, cell)),
    owners: drainage.catchments(reaches, world.cactuses),
    reaches,
  }
}

pub fn Survey.point(self, cell: Cell) -> Vector { @points[cell.index()] }

// The index of the cactus that this cell drains to.
pub fn Survey.owner(self, cell: Cell) -> Int? { @owners[cell.index()] }
