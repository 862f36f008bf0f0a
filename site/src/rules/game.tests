import ./worlds { trough }

const low = Shot { heading: 90, push: 50, height: 1000 }
const high = Shot { heading: 90, push: 100, height: 2400 }

fn played(world: World, shots: [Shot]) -> Game {
  var game = Game(world)
  for shot in shots {
    game.send(shot)
    while game.is_moving() { _ = game.tick() }
  }

  game
}

// The cloud's first tick takes it over the lip of the cliff, which lifts it from 1000 m to 1290 m,
// for 290 units. Fourteen drops of the first shower land on that lip, and run back to the sea.
test "rain on a far mountain runs to the cactus, and the rest is carried off" {
  game = played(trough(270, 290), [low])
  expect game.ledger()
    == Ledger { in_cloud: 0, on_ground: 0, soaked_in: 0, in_cactuses: 276, off_map: 14 + 710 }
  expect game.phase() == :won
}

// Of the 290 units that the first tick condenses, a seventh falls at once.
test "the ledger tells the water in the cloud from the rain on the ground" {
  var game = Game(trough(270, 290))
  game.send(low)
  _ = game.tick()
  expect game.ledger()
    == Ledger { in_cloud: 958, on_ground: 42, soaked_in: 0, in_cactuses: 0, off_map: 0 }
}

test "runoff moves one cell at each tick" {
  var game = Game(trough(270, 290))
  game.send(low)

  // By now the rain has stopped, and has all gathered in the bottom of the trough.
  for _ in 0..40 { _ = game.tick() }
  columns = game.ground.drops.map(drop => Int(drop.at.column))
  _ = game.tick()
  expect columns.size == 276
  expect game.ground.drops.map(drop => drop.at.column - 1) == columns
}

test "a cactus adds up the water from every cloud" {
  expect played(trough(500, 552), [low]).phase() == :aiming
  expect played(trough(500, 552), [low, low]).phase() == :won
  expect played(trough(500, 551), [low, low]).phase() == :flooded
}

test "high clouds sail over, until there are none left" {
  game = played(trough(270, 290), [high, high, low])
  expect (game.phase(), game.sent, game.ledger().off_map) == (:out_of_clouds, 2, 2000)
}

test "a cactus that flowers on its way to a flood doesn't win the game" {
  var game = Game(trough(10, 60)), has_flowered = false
  game.send(low)
  while game.is_moving() {
    _ = game.tick()
    if game.stages() == [:flowering] { has_flowered = true }
  }

  expect has_flowered and game.phase() == :flooded
}

test "a forecast is the start of the real flight, even over wet ground" (shot: Shot) {
  world = trough(900, 900)
  var game = played(world, [low])
  game.send(shot)
  track = world.forecast(shot, 70.0)
  expect not track.is_empty()
  for waypoint in track {
    expect game.tick() == waypoint and waypoint.position.x <= 70.0
  }

  // It doesn't stop early.
  if game.tick() is some(next) { expect next.position.x > 70.0 }
}

test "a flood ends the game, even with a cloud to spare" {
  game = played(trough(10, 60), [low, high])
  expect (game.phase(), game.sent) == (:flooded, 1)
}
