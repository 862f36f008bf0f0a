// The words in the sky above the map.
import ../commentary
import ../session

live message = match session.turns.last() {
  some(turn) => commentary.describe(turn.before, session.game)
  none => session.level.advice
}

pub view Banner() {
  <div class="banner {session.phase.name}">
    <div class="words">
      <h2>{session.level.title}</h2>
      <p class="message" role="status">{@message}</p>
    </div>
  </div>
}
