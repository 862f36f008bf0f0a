import ../rules/cactus { Cactus }
import ../rules/grid { Cell }
import ./drainage

test "weathered land has a way down from every cell" {
  ridges = [Ridge { column: 40.0, height: 900.0 }, Ridge { column: 65.0, height: 1400.0 }]
  land = Landform { seed: each(1, 2), ridges }.build()
  expect grid.all_cells().all(cell => land.is_outlet(cell) or land.downhill(cell) is not none)
  expect land.is_sea(Cell { column: 5, row: 30 }) and land.is_rock(Cell { column: 65, row: 30 })
}

test "a pass lowers its own stretch of a ridge" {
  ridge = Ridge { column: 40.0, height: 1000.0, passes: [Pass { row: 20.0, depth: 0.75 }] }
  expect ridge.height_at(Vector { x: 40.0, y: 20.0 }) == 250.0
  expect ridge.height_at(Vector { x: 40.0, y: 50.0 }) == 1000.0
  expect ridge.height_at(Vector { x: 60.0, y: 50.0 }) == 0.0
}

test "a cactus's slopes are the ground that drains to it, less what another takes first" {
  slope = Terrain.shaped(cell => 1200 - 10 * cell.column)
  cactuses =
    [20, 50].map(column => Cactus { name: "", cell: Cell { column, row: 9 }, thirst: 1, limit: 1 })
  owners = drainage.slope_owners(drainage.reaches(slope), cactuses)

  // Each is three rows wide. The first has columns 1 to 21, and the second has 22 to 51.
  expect (owners.count(owner => owner == 0), owners.count(owner => owner == 1)) == (3 * 21, 3 * 30)
}
