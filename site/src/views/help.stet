import widgets/dialog
import widgets/shortcuts
import ../commands
import ../rules/cloud { full_load }
import ../rules/log
import ../session
import ./shield

// Any click may close a dialog, whether it's on a button or outside.
view Dialog(label: Str, on.close, children: view()) {
  <dialog.Dialog aria-label={label} on.close={on.close()} on.click={shield.raise(event)}>
    children()
  </dialog.Dialog>
}

pub view Help(on.close) {
  <Dialog label="Instructions" on.close={on.close()}>
    <h2 tabindex="-1" autofocus>"Make the desert flower"</h2>
    <ol>
      <li>
        <b>"Aim. "</b>
        "Drag on the map or use the sliders. Your push fades, the wind takes over, and the cloud slowly sinks."
      </li>
      <li>
        <b>"Keep the water. "</b>
        "A cloud holds {full_load.with_commas()} units, and every meter that the ground lifts it wrings out one. "
        "Too low, and the ridges take it all. Too high, and it never rains."
      </li>
      <li>
        <b>"Rain uphill. "</b>
        "Each cactus drinks from the slopes in its own color. Dry ground takes a little on the way, but only once: "
        "it stays damp, and shows dark brown."
      </li>
      <li>
        <b>"Don't overdo it. "</b>
        "A cactus flowers while its total is inside the box on its gauge. Any more floods it."
      </li>
      <li>
        <b>"Learn from the log. "</b>
        "When a cloud's water stops, the flight log notes where it went, and how much landed on each cactus's slopes. "
        "A level keeps {log.capacity} entries until you reload, even for clouds that you take back. "
        "Select one to see its track in white, or choose “Use this aim” to set the sliders from it."
      </li>
      <li>
        <b>"Change your mind. "</b>
        "“Take this cloud back”, in the log, removes any one cloud from the game, and the others stay. "
        "The ground that it dampened dries out, so less of their water may get through."
      </li>
    </ol>
    <shortcuts.Sheet class="wide-only" commands={commands.all}/>
    <footer><button class="primary" on.click={on.close()}>"Close"</button></footer>
  </Dialog>
}

pub view Solution(on.close) {
  <Dialog label="One way to win" on.close={on.close()}>
    <h2>"One way to win"</h2>
    <p>"Begin on dry ground, with no clouds sent."</p>
    <ul class="list">
      for index, shot in session.level.solution key index {
        <li>
          <div class="recipe">
            "Heading {shot.heading}°, push {shot.push}%, height {shot.height.with_commas()} m"
          </div>
          <button
            class="small"
            disabled={index > 0 and not session.is_aiming}
            on.click={
              if index == 0 { session.start_over() }
              session.aim(shot)
              on.close()
            }
          >
            if index == 0 { "Start over with this aim" } else { "Aim cloud {index + 1}" }
          </button>
        </li>
      }
    </ul>
    <footer><button autofocus on.click={on.close()}>"Close"</button></footer>
  </Dialog>
}
