// A level as it stands during one visit to the page: the attempt at it, and the log of every try.
import ./attempt { Attempt, after_sending, after_tick, has_taken_back }
import ./cloud { Shot }
import ./flight { Flight, Report, has_followed }
import ./game { World }
import ./log { Entry, FlightLog, is_unaltered }

pub type Visit {
  pub readonly attempt: Attempt,
  // The latest cloud's flight, as far as it has got.
  pub readonly flight: Flight,
  pub readonly log: FlightLog,
}
  // Each cloud of the game has its entry, except one whose water is still moving.
  claim @log.in_game.size == @attempt.game.sent - if @attempt.game.is_moving() { 1 } else { 0 }
  claim if @attempt.game.is_moving() {
    @attempt.turns.last() is some(turn) and @flight.accounts_for(turn.before, @attempt.game)
  }
  claim every method { is_unaltered(old @log, @log) }
  claim every method except [tick] { identical(@log.entries, old @log.entries) }

pub fn Visit.new(take world: World, shot: Shot) -> Visit {
  Visit { flight: Flight(world), attempt: Attempt(world, shot), log: FlightLog() }
}

// An entry as things now stand. Its report gives its cloud's place, its water and the totals that
// its standings go by. Those can differ from what was logged, once an earlier cloud is taken back.
pub data Present { is_in_game: Bool, report: Report }

pub fn Visit.present(self, entry: Entry) -> Present {
  claim result.is_in_game == @log.in_game.has(entry.number)
  claim if not result.is_in_game { identical(result.report, entry.report) }

  // An entry in the game counts its own cloud and the ones before it, in the game as it now is.
  claim every index, number in @log.in_game {
    if number == entry.number {
      result.report.cloud == index + 1
        and result.report.matches(@attempt.turns[index], @attempt.game_after(index))
    }
  }

  // Once the water is still, the latest cloud's entry never contradicts a gauge.
  claim if not @attempt.game.is_moving() and @log.in_game.last() == some(entry.number) {
    result.report.shares.map(share => share.total) == @attempt.game.ground.drunk
  }

  index = @log.in_game.find(entry.number)
    else return Present { is_in_game: false, report: entry.report }
  report = entry.report.restated(@attempt.turns[index], @attempt.game_after(index))
  Present { is_in_game: true, report }
}

pub fn Visit.aim(edit self, wanted: Shot) { @attempt.aim(wanted) }

pub fn Visit.send(edit self) {
  claim identical(@attempt.game, after_sending(old @attempt.game, old @attempt.shot))
  claim if old @attempt.game.phase() == :aiming {
    @flight.track.is_empty() and every units in @flight.landed { units == 0 }
  } else {
    identical(self, old self)
  }

  if @attempt.game.phase() != :aiming { return }
  @attempt.send()
  @flight = Flight(@attempt.game.world)
}

// The tick that stops a cloud's water writes its entry.
pub fn Visit.tick(edit self) {
  claim identical(@attempt.turns, old @attempt.turns) and @attempt.shot == old @attempt.shot
  claim if old @attempt.game.is_moving() {
    identical(@attempt.game, after_tick(old @attempt.game).0)
  } else {
    identical(self, old self)
  }

  claim if old @attempt.game.is_moving() and not @attempt.game.is_moving() {
    @log.last_number == old @log.last_number + 1
      and @log.entries.last() is some(entry)
      and entry.number == @log.last_number
      and @attempt.turns.last() is some(turn)
      and entry.report.matches(turn, @attempt.game)
      and entry.report.comes_from(@flight)
  } else {
    identical(@log, old @log)
  }

  // The flight counts this tick's rain, and nothing else.
  claim if old @attempt.game.is_moving() and after_tick(old @attempt.game).1 is some(waypoint) {
    has_followed(old @flight, @flight, @attempt.game, waypoint)
  } else {
    identical(@flight, old @flight)
  }

  if not @attempt.game.is_moving() { return }
  if @attempt.tick() is some(waypoint) { @flight.follow(@attempt.game, waypoint) }
  if @attempt.game.is_moving() { return }
  @log.add(@flight.report(@attempt.turns[@attempt.game.sent - 1], @attempt.game))
}

pub fn Visit.take_back(edit self) {
  claim if (old @attempt.turns).last() is some(turn) {
    identical(@attempt.game, turn.before) and @attempt.shot == turn.shot
  }

  @attempt.take_back()
  @log.rewind(@attempt.game.sent)
}

// Does nothing while water is moving, or if the entry's cloud isn't in the game.
pub fn Visit.take_back_cloud(edit self, number: Int) {
  claim if old @attempt.game.is_moving() or not (old @log.in_game).has(number) {
    identical(self, old self)
  }

  claim every index, each in old @log.in_game {
    if each == number and not old @attempt.game.is_moving() {
      has_taken_back(old @attempt, @attempt, index)
        and @log.in_game == (old @log.in_game)[..index] + (old @log.in_game)[index + 1..]
    }
  }

  claim @log.selected == old @log.selected

  if @attempt.game.is_moving() { return }
  index = @log.in_game.find(number) else return
  @attempt.take_back_cloud(index)
  @log.withdraw(index)
}

pub fn Visit.start_over(edit self) {
  claim if (old @attempt.turns).first() is some(turn) {
    identical(@attempt.game, turn.before) and @attempt.shot == turn.shot
  }

  @attempt.start_over()
  @log.rewind(0)
}

pub fn Visit.select(edit self, number: Int) {
  claim identical(@attempt, old @attempt)

  @log.select(number)
}

pub fn Visit.use_aim(edit self, number: Int) {
  claim identical(@attempt.game, old @attempt.game)
    and identical(@attempt.turns, old @attempt.turns)
  claim every entry in @log.entries {
    if entry.number == number {
      @attempt.shot
        == if @attempt.game.phase() == :aiming { entry.report.shot } else { old @attempt.shot }
    }
  }

  entry = @log.entry(number) else return
  @attempt.aim(entry.report.shot)
}

// This is only for a proof. Taking a cloud back undoes it entirely, however long it flew,
// wherever the player aimed next and whatever was done in the log.
pub fn is_undone(
  start: Visit,
  ticks: Size,
  next_aim: Shot,
  selected: Int,
  reused: Int,
) -> ProofOnly<Bool> {
  claim if start.attempt.game.phase() == :aiming { result }

  var played = copy start
  played.send()
  for _ in 0..ticks { played.tick() }
  played.aim(next_aim)
  played.select(selected)
  played.use_aim(reused)
  played.take_back()
  proof_only(identical(played.attempt, start.attempt))
}

// This is only for a proof. On the game's latest cloud, the log's button does just what Take back
// does.
pub fn is_like_take_back(start: Visit, number: Int) -> ProofOnly<Bool> {
  claim if not start.attempt.game.is_moving() and start.log.in_game.last() == some(number) {
    result
  }

  var from_log = copy start, plain = copy start
  from_log.take_back_cloud(number)
  plain.take_back()
  proof_only(identical(from_log, plain))
}
