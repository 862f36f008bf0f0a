import ../picture/survey { Survey }
import ../samples { monsoon, straight, to_hugo_and_ines }
import ./flight { Report, Share }
import ./game { Game, Waypoint }
import ./log { Entry }

type Step =
  | aim(Shot)
  | send
  | tick
  | skip_ahead
  | take_back
  | take_back_cloud(u8)
  | start_over
  | select(u8)

type Steps = List<Step> where it.size <= 12

// Flies a cloud with no log, and counts its rain by the colors on the map.
fn replayed(before: Game, land: Survey, shot: Shot) -> Report {
  var game = copy before, track = List<Waypoint>(), owners = List<Int?>(), aboard = 1000
  game.send(shot)
  while game.is_moving() {
    waypoint = game.tick() else continue
    track.push(waypoint)
    aboard -= waypoint.rain
    for drop in game.ground.drops {
      if drop.from == drop.at { owners.push(land.owner(drop.at)) }
    }
  }

  Report {
    shot,
    cloud: before.sent + 1,
    track,
    shares: List.filled_by(game.world.cactuses.size, i => Share {
      landed: owners.count(owner => owner == some(Int(i))),
      drunk: game.ground.drunk[i] - before.ground.drunk[i],
      total: game.ground.drunk[i],
    }),
    soaked_in: game.ledger().soaked_in - before.ledger().soaked_in,
    ran_off: game.ledger().off_map - before.ledger().off_map - aboard,
    carried_off: aboard,
  }
}

test "the log has an entry for just the clouds whose water stopped" (steps: Steps) {
  set_time_limit(240s)
  world = monsoon.world()
  land = Survey(world)
  var played = Visit(world, to_hugo_and_ines)
  var entries = List<Entry>(), selected: Int? = none, coming: Report? = none

  // Each cloud of the game, with its entry's number once it has one.
  var clouds = List<Int?>()
  opening: List<Step> = [:send, :skip_ahead, :aim(straight)]
  closing: List<Step> = [:send, :skip_ahead]
  for step in opening + steps + closing {
    match step {
      :aim(wanted) => played.aim(wanted)
      :send => {
        if played.attempt.game.phase() == :aiming {
          coming = replayed(played.attempt.game, land, played.attempt.shot)
          clouds.push(none)
        }

        played.send()
      }
      :tick | :skip_ahead => for _ in 0..if step == :tick { 40 } else { 600 } { played.tick() }
      :take_back => {
        played.take_back()
        _ = clouds.pop()
        coming = none
      }
      :take_back_cloud(number) => {
        played.take_back_cloud(number % 4)
        if coming is none { clouds.retain(other => other != some(Int(number % 4))) }
      }
      :start_over => {
        played.start_over()
        clouds.clear()
        coming = none
      }
      :select(number) => {
        played.select(number % 4)
        if 1 <= number % 4 <= entries.size { selected = Int(number % 4) }
      }
    }

    if not played.attempt.game.is_moving() and coming.take() is some(report) {
      entries.push(Entry { number: entries.size + 1, report })
      selected = entries.size
      clouds[clouds.size - 1] = selected
    }

    expect played.log.entries == entries and played.log.selected == selected
    expect played.log.in_game == clouds.filter_map(number => number)
  }

  // However the game was reached, each of its clouds adds what it would if they were sent by hand.
  for entry in entries {
    index = clouds.find(some(entry.number)) else {
      expect played.present(entry) == Present { is_in_game: false, report: entry.report }
      continue
    }

    var before = Game(world)
    for earlier in clouds[..index].filter_map(each => each) {
      before.send(entries[earlier - 1].report.shot)
      while before.is_moving() { _ = before.tick() }
    }

    by_hand = replayed(before, land, entry.report.shot)
    expect played.present(entry) == Present { is_in_game: true, report: by_hand }
  }
}
