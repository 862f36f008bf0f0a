import ../levels
import ../samples { too_high }

fn add_cloud(edit log: FlightLog) {
  log.add(Report {
    shot: too_high,
    cloud: log.in_game.size + 1,
    track: [],
    shares: [],
    soaked_in: 0,
    ran_off: 0,
    carried_off: 1000,
  })
}

fn numbers(log: FlightLog) -> List<Int> { log.entries.map(entry => entry.number) }

test "a full log drops the oldest entry whose cloud isn't in the game" {
  var log = FlightLog()
  add_cloud(edit log)
  for _ in 0..25 {
    add_cloud(edit log)
    log.rewind(1)
  }

  expect numbers(log) == [1] + List.filled_by(19, i => 8 + i) and log.in_game == [1]

  // Once the first cloud has left the game, its entry is the next to go.
  log.rewind(0)
  add_cloud(edit log)
  expect numbers(log) == List.filled_by(20, i => 8 + i) and log.in_game == [27]
}

test "a new entry selects itself, even when it pushes out the one that was selected" {
  var log = FlightLog()
  expect log.selected is none
  for _ in 0..20 {
    add_cloud(edit log)
    log.rewind(0)
  }

  log.select(1)
  expect log.selected == 1
  add_cloud(edit log)
  log.select(1)
  expect log.selected == 21 and log.entry(1) is none
}

test "a full log spares the entry of a cloud that has moved up, and not the one that left" {
  var log = FlightLog()
  for _ in 0..3 { add_cloud(edit log) }
  log.withdraw(1)
  for _ in 0..18 {
    add_cloud(edit log)
    log.rewind(2)
  }

  expect numbers(log) == [1] + List.filled_by(19, i => 3 + i) and log.in_game == [1, 3]
}

test "no level has enough clouds to fill its log" {
  expect levels.all[each(0..levels.all.size)].world().cloud_count < capacity
}
