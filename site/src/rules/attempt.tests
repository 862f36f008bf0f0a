import ../levels
import ../samples { first_rain, straight }
import ./worlds { trough }

type Step = aim(Shot) | send | tick | skip_ahead | take_back | start_over
type Steps = List<Step> where it.size <= 16

// A cloud that hasn't been taken back, and how many ticks have followed it.
data SentCloud { shot: Shot, ticks: Int = 0 }

fn replayed(world: World, clouds: [SentCloud]) -> Game {
  var fresh = Game(world)
  for sent in clouds {
    fresh.send(sent.shot)
    for _ in 0..sent.ticks { _ = fresh.tick() }
  }

  fresh
}

test "a game is always as if the clouds that were taken back had never been sent" (steps: Steps) {
  set_time_limit(120s)
  world = trough(500, 552)
  var shot = Shot { heading: 90, push: 50, height: 1000 }
  var played = Attempt(world, shot), clouds = List<SentCloud>()

  // Few generated lists would get as far as a second cloud, so each begins with one in the air.
  opening: List<Step> = [:send, :skip_ahead, :aim(Shot { ..shot, push: 60 }), :send, :tick]
  for step in opening + steps {
    is_aiming = played.game.phase() == :aiming
    match step {
      :aim(wanted) => {
        played.aim(wanted)
        if is_aiming { shot = wanted }
      }
      :send => {
        played.send()
        if is_aiming { clouds.push(SentCloud { shot }) }
      }
      :tick | :skip_ahead => {
        ticks = if step == :tick { 1 } else { 150 }
        for _ in 0..ticks { _ = played.tick() }
        if not clouds.is_empty() { clouds[clouds.size - 1].ticks += ticks }
      }
      :take_back => {
        played.take_back()
        shot = clouds.pop()?.shot else shot
      }
      :start_over => {
        played.start_over()
        shot = clouds.first()?.shot else shot
        clouds.clear()
      }
    }

    expect played.game == replayed(world, clouds) and played.shot == shot
  }
}

fn by_hand(world: World, shots: [Shot]) -> Attempt {
  var played = Attempt(world, straight)
  for shot in shots {
    played.aim(shot)
    played.send()
    while played.game.is_moving() { _ = played.tick() }
  }

  played
}

test "a later cloud loses the help of the ground that an earlier one dampened" {
  var played = by_hand(first_rain.world(), [straight, straight])
  expect played.game.ground.drunk == [227 + 288]
  played.take_back_cloud(0)
  expect played.game.ground.drunk == [227] and played.game.ledger().soaked_in == 233
}

// Shots from all over would seldom share any ground, so these are near a level's solution.
type Nudge = Int where -6 <= it <= 6

test "taking back any cloud is like sending the others by hand" (
  level: u8,
  nudges: [(Nudge, Nudge); 4],
) {
  set_time_limit(240s)
  chosen = levels.all[level % levels.all.size]
  world = chosen.world()
  played = by_hand(world, List.filled_by(4, i => {
    (shot, (turn, drop)) = (chosen.solution[i % chosen.par()], nudges[i])
    Shot { ..shot, heading: shot.heading + 2 * turn, height: shot.height - 120 + 60 * drop }
  }))

  for index, turn in played.turns {
    var others = played.turns.map(each => each.shot), shorter = copy played
    _ = others.remove(index)
    shorter.take_back_cloud(index)
    expected = by_hand(world, others)
    expect shorter.game == expected.game and shorter.turns == expected.turns
    expect shorter.shot == turn.shot and shorter.game.sent == played.game.sent - 1
    for i, units in shorter.game.ground.drunk { expect units <= played.game.ground.drunk[i] }
  }
}
