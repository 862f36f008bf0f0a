// The player's best results, which the browser keeps between visits.
import storage
import ./levels { Level }

// The fewest clouds that each level has been won with, by its title.
live fewest_clouds = storage.slot("fewest-clouds", Map<Text, Int>())

pub fn record_win(level: Level, clouds: Int) {
  @fewest_clouds.change(it => it[level.title] = min(clouds, it.get(level.title) else clouds))
}

pub fn stars(level: Level) -> Int {
  clouds = @fewest_clouds.value.get(level.title) else return 0
  level.stars(clouds)
}

pub fn first_unfinished() -> Int? { levels.all.find_where(level => stars(level) == 0) }
