// The map is shown as a model on a table, seen from the south and above. A point is a place in the
// picture, in its own pixels.
import ../rules/grid { Cell, Vector }
import ../rules/terrain { Terrain }

pub const width = 1200.0
pub const height = 700.0

pub const last_column = F64(grid.columns - 1)
pub const last_row = F64(grid.rows - 1)

// These sizes hold along the front edge, and the back edge is this much further away.
const pixels_per_cell = 9.7
const pixels_per_meter = 0.066
const extra_distance = 0.25

// Where sea level is in the picture, at the front edge and at an endless distance.
const front_y = 660.0
const horizon_y = -1680.0

// How large things look at a position, where 1 is their size at the front.
pub fn scale(position: Vector) -> F64 {
  1.0 / (1.0 + extra_distance * (1.0 - position.y / last_row))
}

pub fn project(position: Vector, meters: Int) -> Vector {
  size = scale(position)
  Vector {
    x: width / 2.0 + (position.x - last_column / 2.0) * pixels_per_cell * size,
    y: horizon_y + (front_y - horizon_y - F64(meters) * pixels_per_meter) * size,
  }
}

// Returns the position that's drawn at a point, given how high it is.
pub fn unproject(point: Vector, meters: Int) -> Vector {
  size = (point.y - horizon_y) / (front_y - horizon_y - F64(meters) * pixels_per_meter)
  Vector {
    x: last_column / 2.0 + (point.x - width / 2.0) / (pixels_per_cell * size),
    y: last_row * (1.0 - (1.0 / size - 1.0) / extra_distance),
  }
}

// Where a cell's ground is drawn. Each is nudged off the grid, so that slopes and washes look
// natural.
pub fn ground_point(terrain: Terrain, cell: Cell) -> Vector {
  nudge = Vector { x: cell.dice(1) - 0.5, y: cell.dice(2) - 0.5 } * 0.55
  project(
    if cell.is_on_edge() { cell.center() } else { cell.center() + nudge },
    terrain.height(cell),
  )
}

// The height of the ground at any position, blended from the four cells around it.
pub fn surface_height(terrain: Terrain, position: Vector) -> Int {
  column = position.x.floor().to_int_clamped(0, grid.columns - 2)
  row = position.y.floor().to_int_clamped(0, grid.rows - 2)
  (east, south) =
    ((position.x - F64(column)).clamp(0.0, 1.0), (position.y - F64(row)).clamp(0.0, 1.0))
  across = [row, row + 1].map(side => {
    F64(terrain.height(Cell { column, row: side })) * (1.0 - east)
      + F64(terrain.height(Cell { column: column + 1, row: side })) * east
  })

  (across[0] * (1.0 - south) + across[1] * south).round().to_int_clamped()
}

pub fn surface_point(terrain: Terrain, position: Vector) -> Vector {
  project(position, surface_height(terrain, position))
}
