// The player's best results, which the browser keeps between visits.
import json { Json }
import storage
import ./levels { Level }
import ./rules/game { Game }

// The fewest clouds that each level has been won with, by its title.
type Results { fewest_clouds: Map<Text, Int> = Map() }
  claim every method { is_no_worse(old self, self) }

Results is Json

spec fn is_no_worse(before: Results, after: Results) -> Bool {
  every title, clouds in before.fewest_clouds {
    after.fewest_clouds.get(title) is some(kept) and kept <= clouds
  }
}

// Keeps a game's result, if it's a win and the level's best so far.
fn Results.record(edit self, played: Game) {
  spec title = played.world.title
  spec best = (old @fewest_clouds).get(title) else played.sent
  claim if played.phase() == :won {
    @fewest_clouds.get(title) == min(best, played.sent)
  } else {
    identical(self, old self)
  }

  claim every other: Text {
    other == title or @fewest_clouds.get(other) == (old @fewest_clouds).get(other)
  }

  // No level ever loses a star.
  claim every level: Level { @stars(level) >= (old self).stars(level) }

  if played.phase() != :won { return }
  edit fewest = @fewest_clouds.get_or_insert(played.world.title, played.sent)
  fewest = min(fewest, played.sent)
}

fn Results.stars(self, level: Level) -> Int {
  claim (result > 0) == @fewest_clouds.has(level.title)
  claim if @fewest_clouds.get(level.title) is some(best) { result == level.stars(best) }

  clouds = @fewest_clouds.get(level.title) else return 0
  level.stars(clouds)
}

live results = storage.slot("results", Results {})

pub fn record_win(won: Game) { @results.change(it => it.record(won)) }

pub fn stars(level: Level) -> Int { @results.value.stars(level) }

pub fn first_unfinished() -> Int? { levels.all.find_where(level => stars(level) == 0) }
