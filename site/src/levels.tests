import ./land/drainage
import ./picture/survey { Survey }
import ./rules/cloud { Heading }
import ./rules/game { Game }
import ./rules/ground { Ground }
import ./rules/slopes
import ./samples { straight }

// Sends each cloud, and expects it and its runoff to be gone within half a minute of play.
fn outcome(world: World, shots: [Shot]) -> Game {
  var attempt = Game(world)
  for shot in shots {
    attempt.send(shot)
    for _ in 0..600 { _ = attempt.tick() }
    expect not attempt.is_moving()
  }

  attempt
}

test "each level is won by its solution, and not by the opening aim" {
  level = all[each(0..all.size)]
  world = level.world()
  solved = outcome(world, level.solution)
  expect solved.phase() == :won and solved.sent == level.par()
  expect outcome(world, [straight]).phase() != :won
}

test "no level has a hollow in which water could stand for ever" {
  terrain = all[each(0..all.size)].landform.build()
  expect grid.all_cells().all(cell => terrain.is_outlet(cell) or terrain.downhill(cell) is not none)
}

// Skip ahead runs until the cloud has gone, so one that hung in the air would freeze the page.
test "no cloud can stall, since every wind and every heading carries it east" {
  for level in all {
    expect level.wind.coast.x >= 0.1 and level.wind.inland.x >= 0.1
  }

  for degrees in -360..=360 {
    heading = Heading.of(degrees) else continue
    expect Shot { heading, push: 100, height: 2400 }.direction().x >= 0.0
  }
}

test "no roots reach the sea, an edge or another cactus's roots" {
  world = all[each(0..all.size)].world()
  for cell in grid.all_cells() {
    most = if world.terrain.is_outlet(cell) { 0 } else { 1 }
    expect world.cactuses.count(cactus => cactus.has_roots_in(cell)) <= most
  }
}

test "each level has two clouds to spare, and its own title to save its stars under" {
  level = all[each(0..all.size)]
  expect level.world().cloud_count == level.solution.size + 2
  expect all.count(other => other.title == level.title) == 1
}

test "every flight comes to an end, across the range of the controls" {
  set_time_limit(120s)
  world = all[each(0..all.size)].world()
  for heading in 30..151 by 20 {
    for (push, height) in [(10, 400), (10, 2400), (55, 1400), (100, 400), (100, 2400)] {
      _ = outcome(world, [Shot { heading, push, height }])
    }
  }
}

test "the slopes that are drawn agree with where water really runs" {
  set_time_limit(120s)
  world = all[each(0..all.size)].world()
  terrain = world.terrain.value
  owners = drainage.slope_owners(drainage.reaches(terrain), world.cactuses)
  for cell in grid.all_cells().filter(cell => cell.column % 9 == 4 and cell.row % 9 == 4) {
    owner = owners[cell.index()]

    // Rain is scattered over the neighbors too, so a cell on a border has no single answer.
    if cell.neighbors().any(neighbor => owners[neighbor.index()] != owner) { continue }
    var soaked = Ground(world.cactuses.size)
    soaked.catch_rain(cell, 200, 0)
    while not soaked.drops.is_empty() { soaked.flow(terrain, world.cactuses) }
    for index, units in soaked.drunk { expect (units > 0) == (owner == index) }
  }
}

// Follows one drop down from a cell, to the cactus that drinks it.
fn drinker(world: World, from: Cell) -> Int? {
  var cell = from
  loop {
    for index, cactus in world.cactuses {
      if cactus.has_roots_in(cell) { return index }
    }

    if world.terrain.is_outlet(cell) { return none }
    cell = try world.terrain.downhill(cell)
  }
}

test "every cell is surveyed as belonging to the cactus that its steepest way down leads to" {
  set_time_limit(120s)
  world = all[each(0..all.size)].world()
  land = Survey(world)
  for cell in grid.all_cells() { expect land.owner(cell) == drinker(world, cell) }
}

test "the slopes that rain is counted on are the ones that the map colors" {
  set_time_limit(120s)
  world = all[each(0..all.size)].world()
  land = Survey(world)
  for cell in grid.all_cells() {
    expect slopes.owner(world.terrain.value, world.cactuses, cell) == land.owner(cell)
  }
}

expect [1, 2, 3, 4].map(clouds => crosswind.stars(clouds)) == [3, 3, 2, 1]

// This shot's 36th step goes from column 47 to column 49, and the crest between them is 2,465 m.
test "a fast cloud has to climb the crest that it crosses between two ticks" {
  set_time_limit(120s)
  track = long_wash.world().forecast(Shot { heading: 110, push: 60, height: 1600 }, 70.0)
  expect (track[34].below().column, track[35].below().column) == (47, 49)
  expect track[35].altitude == 2565
}
