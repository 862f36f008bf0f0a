import ./worlds { trough }

type Step = aim(Shot) | send | tick | skip_ahead | take_back | start_over
type Steps = List<Step> where it.size <= 16

// A cloud that hasn't been taken back, and how many ticks have followed it.
data Flight { shot: Shot, ticks: Int = 0 }

fn replayed(world: World, flights: [Flight]) -> Game {
  var fresh = Game(world)
  for flight in flights {
    fresh.send(flight.shot)
    for _ in 0..flight.ticks { _ = fresh.tick() }
  }

  fresh
}

test "a game is always as if the clouds that were taken back had never been sent" (steps: Steps) {
  set_time_limit(120s)
  world = trough(500, 552)
  var shot = Shot { heading: 90, push: 50, height: 1000 }
  var played = Attempt(world, shot), flights = List<Flight>()

  // Few generated lists would get as far as a second cloud, so each begins with one in the air.
  opening: List<Step> = [:send, :skip_ahead, :aim(Shot { ..shot, push: 60 }), :send, :tick]
  for step in opening + steps {
    is_aiming = played.game.phase() == :aiming
    match step {
      :aim(wanted) => {
        played.aim(wanted)
        if is_aiming { shot = wanted }
      }
      :send => {
        played.send()
        if is_aiming { flights.push(Flight { shot }) }
      }
      :tick | :skip_ahead => {
        ticks = if step == :tick { 1 } else { 150 }
        for _ in 0..ticks { _ = played.tick() }
        if not flights.is_empty() { flights[flights.size - 1].ticks += ticks }
      }
      :take_back => {
        played.take_back()
        shot = flights.pop()?.shot else shot
      }
      :start_over => {
        played.start_over()
        shot = flights.first()?.shot else shot
        flights.clear()
      }
    }

    expect played.game == replayed(world, flights) and played.shot == shot
  }
}
