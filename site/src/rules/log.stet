// A level's flight log: which entries it keeps, and which one is selected.
import ./flight { Report }
import ./game { Waypoint }

pub const capacity = 20

pub data Entry { key number: Int, report: Report }

pub type FlightLog {
  // The oldest is first.
  pub readonly entries: List<Entry> = [],
  // The numbers of the entries whose clouds are in the present game, in the order of the clouds.
  pub readonly in_game: List<Int> = [],
  pub readonly selected: Int? = none,
  pub readonly last_number: Int = 0,
}

pub fn FlightLog.new() -> FlightLog { FlightLog {} }

pub fn FlightLog.entry(self, number: Int) -> read Entry? {
  @entries.first_where(entry => entry.number == number)
}

pub fn FlightLog.latest_in_game(self) -> Report? { @entry(try @in_game.last())?.report }

pub fn FlightLog.selected_track(self) -> List<Waypoint> {
  number = @selected else return []
  entry = @entry(number) else panic("the selected entry is always in the log")
  entry.report.track
}

// Adds and selects an entry for the game's latest cloud.
pub fn FlightLog.add(edit self, take report: Report) {
  if @entries.size == capacity {
    oldest = @entries.find_where(entry => not @in_game.has(entry.number))
      else panic("a game has fewer clouds than its log has room for")
    _ = @entries.remove(oldest)
  }

  @last_number += 1
  @entries.push(Entry { number: @last_number, report })
  @in_game.push(@last_number)
  @selected = @last_number
}

// The game has gone back to when this many clouds had been sent.
pub fn FlightLog.rewind(edit self, clouds: Size) { @in_game.truncate(clouds) }

// Does nothing unless there's such an entry.
pub fn FlightLog.select(edit self, number: Int) {
  if @entry(number) is not none { @selected = number }
}
