// How much each cactus has drunk, against what it needs and what it can take.
import ../rules/cactus { Cactus }
import ../session

pub view Gauges() {
  <section>
    <h2>"Cactuses"</h2>
    <ul>
      for index, cactus in session.world.cactuses key cactus.name {
        <Gauge cactus={cactus} index={index} drunk={session.game.ground.drunk[index]}/>
      }
    </ul>
  </section>
}

// On a phone the gauges are far from the map, so their totals are repeated just below it.
pub view Totals() {
  <div class="totals" aria-hidden="true">
    for index, cactus in session.world.cactuses key cactus.name {
      drunk = session.game.ground.drunk[index]
      <span class="total cactus-{index} {cactus.stage(drunk).name}">
        <strong>{cactus.name}</strong>" "
        <b>{drunk.with_commas()}</b>
        " of {cactus.thirst}–{cactus.limit}"
      </span>
    }
  </div>
}

view Gauge(cactus: Cactus, index: Int, drunk: Int) {
  <li class="gauge cactus-{index} {cactus.stage(drunk).name}">
    <strong>{cactus.name}</strong>
    <span class="condition">{condition(cactus, drunk)}</span>
    <span class="amount"><b>"{drunk.with_commas()}"</b>" of {cactus.thirst}–{cactus.limit}"</span>
    <div class="bar">
      <div
        class="window"
        style.left="{percent(cactus, cactus.thirst)}%"
        style.right="{100.0 - percent(cactus, cactus.limit)}%"
      ></div>
      <div class="fill" style.width="{percent(cactus, drunk)}%"></div>
    </div>
  </li>
}

// The flooding limit is four fifths of the way along the bar.
fn percent(cactus: Cactus, units: Int) -> F64 { min(80.0 * F64(units) / F64(cactus.limit), 100.0) }

fn condition(cactus: Cactus, drunk: Int) -> Text {
  match cactus.stage(drunk) {
    :waiting => "waiting"
    :swelling => "needs {cactus.thirst - drunk} more"
    :flowering => "flowering"
    :flooded => "flooded"
  }
}
