// The player's best results, which the browser keeps between visits.
import json { Json }
import storage
import ./levels { Level }
import ./rules/game { Game }

const storage_key = "results"

// The fewest clouds that each level has been won with, by its title.
type Results { fewest_clouds: Map<Text, Int> = Map() }
  claim every method { is_no_worse(old self, self) }

Results is Json

spec fn is_no_worse(before: Results, after: Results) -> Bool {
  every title, clouds in before.fewest_clouds {
    after.fewest_clouds.get(title) is some(kept) and kept <= clouds
  }
}

// Keeps a game's result, if it's a win and the level's best so far.
fn Results.record(edit self, played: Game) {
  spec title = played.world.title
  spec best = (old @fewest_clouds).get(title) else played.sent
  claim if played.phase() == :won {
    @fewest_clouds.get(title) == min(best, played.sent)
  } else {
    identical(self, old self)
  }

  claim every other: Text {
    other == title or @fewest_clouds.get(other) == (old @fewest_clouds).get(other)
  }

  // No level ever loses a star.
  claim every level: Level { @stars(level) >= (old self).stars(level) }

  if played.phase() != :won { return }
  edit fewest = @fewest_clouds.get_or_insert(played.world.title, played.sent)
  fewest = min(fewest, played.sent)
}

fn Results.stars(self, level: Level) -> Int {
  claim (result > 0) == @fewest_clouds.has(level.title)
  claim if @fewest_clouds.get(level.title) is some(best) { result == level.stars(best) }

  clouds = @fewest_clouds.get(level.title) else return 0
  level.stars(clouds)
}

fn Results.record_all(edit self, games: [Game]) {
  // Every win counts, and every result that's new comes from one.
  claim every played in games {
    if played.phase() == :won {
      @fewest_clouds.get(played.world.title) is some(best) and best <= played.sent
    }
  }

  claim every title, clouds in @fewest_clouds {
    (old @fewest_clouds).get(title) == clouds or any played in games {
      played.phase() == :won and played.world.title == title and played.sent == clouds
    }
  }

  for played in games { @record(played) }
}

// A browser has no lock on its storage, so another tab can save over this one's wins. They're kept
// here too, to be put back.
var wins = List<Game>()
live results = storage.slot(storage_key, Results {}, on.outside_change: put_back_lost_wins())

pub fn record_win(won: Game) {
  @wins.push(won)
  save_wins()
}

fn save_wins() {
  // No save makes a result worse than the one that it found in storage.
  claim before save(now) { last load returned was and is_no_worse(was, now) }

  var whole = load()
  whole.record_all(@wins)
  save(whole)
}

// This reads the storage itself, since a slot whose save has failed stops following other tabs, and
// its `change` saves nothing once they've written.
fn load() -> Results {
  text = Storage.get(:local, storage_key) else return Results {}
  json.try_decode<Results>(text) else Results {}
}

fn save(whole: Results) { @results.set(whole) }

// Text that can't be read may be a newer page's, and the two would keep saving over each other.
fn put_back_lost_wins() {
  var whole = copy @results.value
  whole.record_all(@wins)
  if whole != @results.value and not @results.is_unreadable { save_wins() }
}

pub fn stars(level: Level) -> Int { @results.value.stars(level) }

pub fn first_unfinished() -> Int? { levels.all.find_where(level => stars(level) == 0) }
