import widgets/tabs
import ../levels
import ../progress
import ../session

const indexes = List.filled_by(levels.all.size, index => Int(index))

pub view LevelPicker() {
  <tabs.Tabs
    id="levels"
    class="picker"
    aria-label="Landscapes"
    items={indexes}
    selected={session.level_index}
    on.select={session.open_level(value)}
  >
    view label(index) {
      <span class="level-number">"{index + 1}"</span>
      <span class="sr-only">{levels.all[index].title}</span>
      <Stars count={progress.stars(levels.all[index])}/>
    }
  </tabs.Tabs>
}

pub view Stars(count: Int) {
  <span class="stars" role="img" aria-label="{count} of 3 stars">
    <span class="earned">{"★".repeat(count)}</span>
    {"☆".repeat(3 - count)}
  </span>
}
