import ../levels { Level }
import ../samples { first_rain, monsoon, straight, three_passes }
import ./attempt { Attempt }
import ./worlds { trough }

// Sends each cloud in turn, and reports on the last.
fn reported(world: World, shots: [(Int, Int, Int)]) -> Report {
  var played = Attempt(world, straight), flight = Flight(world)
  for (heading, push, height) in shots {
    flight = Flight(world)
    played.aim(Shot { heading, push, height })
    played.send()
    while played.game.is_moving() {
      if played.tick() is some(waypoint) { flight.follow(played.game, waypoint) }
    }
  }

  flight.report(played.turns[shots.size - 1], played.game)
}

// Each cactus's rain, drink and total, and then what soaked in, ran off and was carried off.
fn figures(level: Level, shots: [(Int, Int, Int)]) -> (List<(Int, Int, Int)>, Int, Int, Int) {
  report = reported(level.world(), shots)
  shares = report.shares.map(share => (share.landed, share.drunk, share.total))
  (shares, report.soaked_in, report.ran_off, report.carried_off)
}

// The cliff wrings out 290 units, and 14 of them land on its lip, which drains to the sea.
test "rain counts for the cell that it lands on, and not the one under the cloud" {
  report = reported(trough(270, 290), [(90, 50, 1000)])
  expect report.shares == [Share { landed: 276, drunk: 276, total: 276 }]
  expect (report.soaked_in, report.ran_off, report.carried_off) == (0, 14, 710)
  expect report.track.sum(waypoint => waypoint.rain) == 290
}

test "a second cloud's report has only its own water" {
  expect figures(first_rain, [(90, 50, 1200)]) == ([(294, 227, 227)], 233, 479, 61)
  expect figures(first_rain, [(90, 50, 1200), (90, 50, 1200)]) == ([(294, 288, 515)], 14, 637, 61)
}

test "each cactus has its own share of a cloud" {
  expect figures(monsoon, [(48, 80, 1400)])
    == ([(314, 289, 289), (394, 335, 335), (57, 0, 0)], 220, 83, 73)
}

test "a miss names the larger loss" {
  expect reported(first_rain.world(), [(90, 50, 2400)]).miss() == some(:never_fell(1000))
  expect reported(three_passes.world(), [(90, 50, 1200)]).miss() == some(:astray(991))
}

fn miss_with(landed: Int, drunk: Int, carried_off: Int) -> Loss? {
  Report {
    shot: straight,
    cloud: 1,
    track: [],
    shares: [Share { landed: 0, drunk: 0, total: 50 }, Share { landed, drunk, total: drunk }],
    soaked_in: landed - drunk,
    ran_off: 1000 - landed - carried_off,
    carried_off,
  }.miss()
}

// A tie goes to the rain that went astray, and one unit drunk is no miss.
test miss_with {
  0, 0, 500  => some(:astray(500))
  0, 0, 501  => some(:never_fell(501))
  20, 0, 490 => some(:astray(490))
  20, 0, 491 => some(:never_fell(491))
  20, 1, 490 => none
}
