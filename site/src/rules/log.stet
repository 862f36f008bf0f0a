// A level's flight log: which entries it keeps, and which one is selected.
import ./flight { Report }
import ./game { Waypoint }

pub const capacity = 20

pub data Entry { key number: Int, report: Report }

pub type FlightLog {
  // The oldest is first.
  pub readonly entries: List<Entry> = [],
  // The numbers of the entries whose clouds are in the present game, in the order of the clouds.
  pub readonly in_game: List<Int> = [],
  pub readonly selected: Int? = none,
  pub readonly last_number: Int = 0,
}
  // The 20 is written out, here and in `with_room`, so that a slip in `capacity` fails a proof.
  claim @entries.size <= 20 and @last_number >= 0
  claim every i, entry in @entries {
    1 <= entry.number <= @last_number
      and every earlier in @entries[..i] { earlier.number < entry.number }
  }
  claim every entry in @entries { entry.report.adds_up() }
  // The game's clouds are in the order that they were sent.
  claim every i, number in @in_game {
    every earlier in @in_game[..i] { earlier < number }
  }
  // Each still has its entry, and so does the selection. A cloud can move up, but never down.
  claim every i, number in @in_game {
    any entry in @entries { entry.number == number and entry.report.cloud >= i + 1 }
  }
  claim if @selected is some(number) {
    any entry in @entries { entry.number == number }
  }
  claim every method { is_unaltered(old self, self) }

// No entry has changed, and no number has been used again.
pub spec fn is_unaltered(before: FlightLog, after: FlightLog) -> Bool {
  after.last_number >= before.last_number and every entry in after.entries {
    entry.number > before.last_number or any kept in before.entries { identical(kept, entry) }
  }
}

// The entries, less the oldest whose cloud isn't in the game if there's no room for another.
spec fn with_room(log: FlightLog) -> [Entry] {
  if log.entries.size < 20 { return log.entries }
  oldest =
    log.entries.find_where(entry => not log.in_game.has(entry.number)) else return log.entries
  log.entries[..oldest] + log.entries[oldest + 1..]
}

pub fn FlightLog.new() -> FlightLog { FlightLog {} }

pub fn FlightLog.entry(self, number: Int) -> read Entry? {
  @entries.first_where(entry => entry.number == number)
}

// The entry of the game's last cloud whose water has stopped.
pub fn FlightLog.latest_in_game(self) -> read Entry? { @entry(try @in_game.last()) }

pub fn FlightLog.selected_track(self) -> List<Waypoint> {
  number = @selected else return []
  entry = @entry(number) else panic("the selected entry is always in the log")
  entry.report.track
}

// Adds and selects an entry for the game's latest cloud.
pub fn FlightLog.add(edit self, take report: Report) {
  proved require report.adds_up() and report.cloud == @in_game.size + 1
  claim @last_number == old @last_number + 1 and @selected == some(@last_number)
  claim identical(
    @entries,
    with_room(old self) + [Entry { number: @last_number, report: old report }],
  )
  claim @in_game == old @in_game + [@last_number]

  if @entries.size == capacity {
    oldest = @entries.find_where(entry => not @in_game.has(entry.number))
      else panic("a game has fewer clouds than its log has room for")
    _ = @entries.remove(oldest)
  }

  @last_number += 1
  @entries.push(Entry { number: @last_number, report })
  @in_game.push(@last_number)
  @selected = @last_number
}

// The game has gone back to when this many clouds had been sent.
pub fn FlightLog.rewind(edit self, clouds: Size) {
  claim identical(self, FlightLog { ..old self, in_game: @in_game })
  claim @in_game == (old @in_game)[..min(clouds, old @in_game.size)]

  @in_game.truncate(clouds)
}

// The cloud at this index has left the game, and the later ones have moved up.
pub fn FlightLog.withdraw(edit self, index: Size) {
  proved require index < @in_game.size
  claim identical(self, FlightLog { ..old self, in_game: @in_game })
  claim @in_game == (old @in_game)[..index] + (old @in_game)[index + 1..]

  _ = @in_game.remove(index)
}

// Does nothing unless there's such an entry.
pub fn FlightLog.select(edit self, number: Int) {
  claim identical(self, FlightLog { ..old self, selected: @selected })
  claim @selected
    == if @entries.any(entry => entry.number == number) { some(number) } else { old @selected }

  if @entry(number) is not none { @selected = number }
}
