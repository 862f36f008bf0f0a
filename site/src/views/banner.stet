// The words in the sky above the map.
import icons { Icon }
import ../commentary
import ../rules/grid { Vector }
import ../session
import ./level_picker { Stars }
import ./shield

live latest = session.log.latest_in_game().map(entry => session.present(entry).report)
live message = commentary.describe(session.game, @latest) else session.level.advice

pub view Banner() {
  <div class="banner {session.phase.name}">
    <h2>{session.level.title}</h2>
    <p class="message" role="status">{@message}</p>
    if session.phase == :won { <Reward/> } else { <WindVanes/> }
  </div>
}

view Reward() {
  <div class="reward">
    <Stars count={session.level.stars(session.game.sent)}/>
    if session.next_level is some(index) {
      <button
        class="primary"
        autofocus
        on.click={
          shield.raise(event)
          session.open_level(index)
        }
      >
        "Next landscape"
      </button>
    } else {
      <p>"Every saguaro has flowered!"</p>
    }
  </div>
}

view WindVanes() {
  <div class="vanes">
    <Vane label="Wind at sea" wind={session.world.wind.coast}/>
    <Vane label="Inland" wind={session.world.wind.inland}/>
  </div>
}

view Vane(label: Str, wind: Vector) {
  <span class="vane">
    "{label} {wind.bearing()}°"
    <span class="needle" style.rotate="{wind.bearing()}deg"><Icon name={icons.arrow_up}/></span>
  </span>
}
