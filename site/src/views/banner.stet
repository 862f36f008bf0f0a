// The words in the sky above the map.
import ../commentary
import ../session
import ./level_picker { Stars }

live message = match session.turns.last() {
  some(turn) => commentary.describe(turn.before, session.game)
  none => session.level.advice
}

pub view Banner() {
  <div class="banner {session.phase.name}">
    <div class="words">
      <h2>{session.level.title}</h2>
      <p class="message" role="status">{@message}</p>
    </div>
    if session.phase == :won { <Reward/> }
  </div>
}

view Reward() {
  <div class="reward">
    <Stars count={session.level.stars(session.game.sent)}/>
    if session.next_level is some(index) {
      <button class="primary" autofocus on.click={session.open_level(index)}>
        "Next landscape"
      </button>
    } else {
      <p>"Every saguaro has flowered!"</p>
    }
  </div>
}
