import ./grid { Vector }

const middle = Cell { column: 10, row: 10 }

// A plain 100 m high, apart from the cells that are listed by column, row and height.
fn plain_with(spots: [(Int, Int, Elevation)]) -> Terrain {
  Terrain.shaped(cell => {
    spot = spots.first_where(spot => spot.0 == cell.column and spot.1 == cell.row) else return 100
    spot.2
  })
}

test "water has nowhere to run on level ground or in a hollow" {
  expect plain_with([]).downhill(middle) is none
  expect plain_with([(10, 10, 50)]).downhill(middle) is none
}

test "water takes the steepest way, which isn't always to the lowest neighbor" {
  expect plain_with([(9, 10, 90), (11, 11, 87)]).downhill(middle) == Cell { column: 9, row: 10 }
  expect plain_with([(9, 10, 90), (11, 11, 85)]).downhill(middle) == Cell { column: 11, row: 11 }
}

test "the map doesn't wrap round at its edges" {
  expect plain_with([(119, 9, 1)]).downhill(Cell { column: 0, row: 10 }) is none
  expect Cell { column: 119, row: 71 }.neighbors().size == 3
  expect Vector { x: 119.4, y: -0.4 }.cell() == Cell { column: 119, row: 0 }
  expect Vector { x: 119.6, y: 5.0 }.cell() is none
}

test "water leaves by the sea and by all four edges" {
  terrain = plain_with([(10, 10, 0)])
  expect terrain.is_outlet(middle)
  expect grid.all_cells().count(cell => terrain.is_outlet(cell)) == 2 * 120 + 2 * 70 + 1
}

test "the land begins at 1 m, and bare rock at 900 m" {
  heights: List<Elevation> = [0, 1, 899, 900, 9000]
  terrains = heights.map(height => plain_with([(10, 10, height)]))
  expect terrains.map(terrain => terrain.is_outlet(middle)) == [true, false, false, false, false]
  expect terrains.map(terrain => terrain.is_rock(middle)) == [false, false, false, true, true]
}

test "the crest of a step is the highest ground that it crosses, and not what's behind or beside it" {
  terrain = plain_with([(10, 10, 900), (11, 10, 300), (11, 11, 200), (11, 9, 800), (13, 10, 700)])
  ends = [Cell { column: 12, row: 10 }, Cell { column: 12, row: 12 }, Cell { column: 7, row: 10 }]
  expect ends.map(to => terrain.crest(middle, to)) == [300, 200, 100]
  expect terrain.crest(middle, middle) == 900
}
