// Where every unit of the water that was sent is now.
import ../rules/cloud { full_load }
import ../rules/game { Ledger }
import ../session

table Place   | label: Str               | color: Literal {
  in_cloud    | "In the cloud"           | "#f2f5ff"
  on_ground   | "Running downhill"       | "#3aaef8"
  in_cactuses | "Drunk by cactuses"      | "#5cc47c"
  soaked_in   | "Soaked into the ground" | "#e2b070"
  off_map     | "Gone off the map"       | "#6f769f"
}

fn units_in(ledger: Ledger, place: Place) -> Int {
  match place {
    :in_cloud => ledger.in_cloud
    :on_ground => ledger.on_ground
    :in_cactuses => ledger.in_cactuses
    :soaked_in => ledger.soaked_in
    :off_map => ledger.off_map
  }
}

pub view WaterLedger() {
  live ledger = session.game.ledger()
  live sent = session.game.sent * full_load

  <section class="ledger">
    <header>
      <h2>"Every drop"</h2>
      <small class="sent">"{@sent.with_commas()} sent"</small>
    </header>
    <div class="shares">
      for place in Place.all {
        <div
          style.flex-grow="{units_in(@ledger, place)}"
          style.background-color={place.color}
        ></div>
      }
    </div>
    <dl>
      for place in Place.all {
        <dt><i style.background-color={place.color}></i>{place.label}</dt>
        <dd>{units_in(@ledger, place).with_commas()}</dd>
      }
    </dl>
  </section>
}
