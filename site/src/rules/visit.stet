// A level as it stands during one visit to the page: the attempt at it, and the log of every try.
import ./attempt { Attempt }
import ./cloud { Shot }
import ./flight { Flight }
import ./game { World }
import ./log { FlightLog }

pub type Visit {
  pub readonly attempt: Attempt,
  // The latest cloud's flight, as far as it has got.
  pub readonly flight: Flight,
  pub readonly log: FlightLog,
}

pub fn Visit.new(take world: World, shot: Shot) -> Visit {
  Visit { flight: Flight(world), attempt: Attempt(world, shot), log: FlightLog() }
}

pub fn Visit.aim(edit self, wanted: Shot) { @attempt.aim(wanted) }

pub fn Visit.send(edit self) {
  if @attempt.game.phase() != :aiming { return }
  @attempt.send()
  @flight = Flight(@attempt.game.world)
}

// The tick that stops a cloud's water writes its entry.
pub fn Visit.tick(edit self) {
  if not @attempt.game.is_moving() { return }
  if @attempt.tick() is some(waypoint) { @flight.follow(@attempt.game, waypoint) }
  if @attempt.game.is_moving() { return }
  @log.add(@flight.report(@attempt.turns[@attempt.game.sent - 1], @attempt.game))
}

pub fn Visit.take_back(edit self) {
  @attempt.take_back()
  @log.rewind(@attempt.game.sent)
}

pub fn Visit.start_over(edit self) {
  @attempt.start_over()
  @log.rewind(0)
}

pub fn Visit.select(edit self, number: Int) { @log.select(number) }

pub fn Visit.use_aim(edit self, number: Int) {
  entry = @log.entry(number) else return
  @attempt.aim(entry.report.shot)
}
