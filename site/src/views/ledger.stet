// Where every unit of the water that was sent is now.
import ../rules/cloud { full_load }
import ../rules/game { Ledger }
import ../session

// Each place's name is also the class that gives it its color.
table Place   | label: Str {
  in_cloud    | "In the cloud"
  on_ground   | "Running downhill"
  in_cactuses | "Drunk by cactuses"
  soaked_in   | "Soaked into the ground"
  off_map     | "Gone off the map"
}

fn units_in(ledger: Ledger, place: Place) -> Int {
  match place {
    :in_cloud => ledger.in_cloud
    :on_ground => ledger.on_ground
    :in_cactuses => ledger.in_cactuses
    :soaked_in => ledger.soaked_in
    :off_map => ledger.off_map
  }
}

pub view WaterLedger() {
  live ledger = session.game.ledger()
  live sent = session.game.sent * full_load

  <section class="ledger">
    <header>
      <h2>"Every drop"</h2>
      <small class="sent">"{@sent.with_commas()} sent"</small>
    </header>
    <div class="shares">
      for place in Place.all {
        <div class={place.name} style.flex-grow="{units_in(@ledger, place)}"></div>
      }
    </div>
    <dl>
      for place in Place.all {
        <dt><i class={place.name}></i>{place.label}</dt>
        <dd>{units_in(@ledger, place).with_commas()}</dd>
      }
    </dl>
  </section>
}
