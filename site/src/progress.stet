// The player's best results, which the browser keeps between visits.
import json { Json }
import storage
import ./levels { Level }

// The fewest clouds that each level has been won with, by its title.
data Results { fewest_clouds: Map<Text, Int> = Map() }
Results is Json

live results = storage.slot("results", Results {})

pub fn record_win(level: Level, clouds: Int) {
  @results.change(it => {
    best = it.fewest_clouds.get(level.title) else clouds
    it.fewest_clouds[level.title] = min(clouds, best)
  })
}

pub fn stars(level: Level) -> Int {
  clouds = @results.value.fewest_clouds.get(level.title) else return 0
  level.stars(clouds)
}

pub fn first_unfinished() -> Int? { levels.all.find_where(level => stars(level) == 0) }
