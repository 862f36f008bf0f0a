import ./worlds { trough }

test "the trough is its cactus's slopes, but not the sea, the cliff's lip or the land downstream" {
  world = trough(270, 290)
  owners = [5, 10, 11, 60, 101, 102].map(column => {
    owner(world.terrain.value, world.cactuses, Cell { column, row: 30 })
  })

  expect owners == [none, none, some(0), some(0), some(0), none]
}

test "a hollow is nobody's slopes" {
  bowl = Terrain.shaped(cell => 100 + (cell.column - 20).abs() + (cell.row - 20).abs())
  expect owner(bowl, trough(270, 290).cactuses, Cell { column: 30, row: 30 }) is none
}
