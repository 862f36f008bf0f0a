import ./grid { Column, Row }
import ./terrain { Elevation }

const ada = Cactus { name: "Ada", cell: Cell { column: 40, row: 10 }, thirst: 3, limit: 5 }

// It falls 10 m with each step east, so the last column of rock is 30.
fn slope() -> Terrain { Terrain.shaped(cell => 1200 - 10 * cell.column) }

fn after_rain(terrain: Terrain, cell: Cell, units: Int) -> Ground {
  var ground = Ground(1)
  for _ in 0..units { ground.drops.push(Drop { from: cell, at: cell }) }
  for _ in 0..200 { ground.flow(terrain, [ada]) }
  ground
}

type Fate = drunk | off_map | soaked | running

// What one turn does to a single drop, on a plain of this height.
fn fate(height: Elevation, column: Column, row: Row) -> Fate {
  cell = Cell { column, row }
  var ground = Ground { drunk: [0], drops: [Drop { from: cell, at: cell }] }
  ground.flow(Terrain.shaped(_ => height), [ada])
  if ground.drunk[0] == 1 { return :drunk }
  if ground.ran_off == 1 { return :off_map }
  if ground.damp.has(cell) { :soaked } else { :running }
}

test fate {
  0, 60, 30     => :off_map
  1, 60, 30     => :soaked
  899, 60, 30   => :soaked
  900, 60, 30   => :running
  2601, 60, 30  => :running
  9000, 118, 70 => :running
  9000, 119, 70 => :off_map
  500, 60, 0    => :off_map
  0, 40, 10     => :drunk
  500, 39, 9    => :drunk
  9000, 41, 11  => :drunk
  500, 42, 10   => :soaked
}

test "where two cactuses' roots meet, the first drinks it all" {
  neighbor = Cactus { ..ada, cell: Cell { column: 42, row: 10 } }
  var ground = Ground(2)
  ground.catch_rain(neighbor.cell, 9, 0)
  ground.flow(slope(), [ada, neighbor])
  expect ground.drunk == [3, 6]
}

test "a cactus flowers from its thirst to its limit, with both included" {
  expect [0, 1, 2, 3, 5, 6].map(total => ada.stage(total))
    == [:waiting, :swelling, :swelling, :flowering, :flowering, :flooded]
}

test "rock sheds the rain, each cell of dry sand takes one unit, and the roots get the rest" {
  ground = after_rain(slope(), Cell { column: 20, row: 11 }, 20)

  // The sand is columns 31 to 38, and the roots begin at 39.
  expect (ground.damp.size, ground.drunk[0], ground.ran_off, ground.drops.size) == (8, 12, 0, 0)
}

test "water that misses the roots runs off the map" {
  ground = after_rain(slope(), Cell { column: 20, row: 12 }, 100)
  expect (ground.damp.size, ground.drunk[0], ground.ran_off, ground.drops.size) == (88, 0, 12, 0)
}

test "a light shower soaks in before it gets anywhere" {
  ground = after_rain(slope(), Cell { column: 20, row: 10 }, 8)
  expect (ground.damp.size, ground.drunk[0]) == (8, 0)
}

test "drops in different places each run on from their own" {
  (north, south) = (Cell { column: 5, row: 5 }, Cell { column: 20, row: 60 })
  var ground = Ground {
    drunk: [0],
    drops: [north, south, south].map(cell => Drop { from: cell, at: cell }),
  }

  ground.flow(slope(), [ada])
  expect ground.drops.map(drop => (drop.at.column, drop.at.row)) == [(6, 5), (21, 60), (21, 60)]
}

test "water stands in a hollow, and doesn't climb out" {
  bowl = Terrain.shaped(cell => 1000 + (cell.column - 60).abs() + (cell.row - 30).abs())
  ground = after_rain(bowl, Cell { column: 50, row: 40 }, 4)
  expect ground.drops.count(drop => drop.at == Cell { column: 60, row: 30 }) == 4
}

test "rain is scattered evenly under the cloud, and stays on the map" {
  var ground = Ground(0)
  ground.catch_rain(Cell { column: 0, row: 0 }, 12, 5)
  cell = Cell { column: each(0, 1), row: each(0, 1) }
  expect ground.drops.count(drop => drop.at == cell) == 3
}
