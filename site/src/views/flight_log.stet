// What each cloud that was sent on this level did, with the newest first.
import ../commentary
import ../rules/cactus { Cactus }
import ../rules/log { Entry }
import ../session

pub view Log() {
  // A new entry goes at the top, so bring that into view.
  task show_newest {
    restart on session.log.last_number

    await next_draw()
    Window.scroll("log-entries", 0, 0)
  }

  <section class="log">
    <h2>"Flight log"</h2>
    if session.log.entries.is_empty() {
      <p class="purpose">
        "Each cloud that you send is noted here, with where its water went. "
        "Entries stay when you take a cloud back, so you can compare your tries."
      </p>
    }
    <ol id="log-entries">
      for entry in session.log.entries.reversed() { <Card entry={entry}/> }
    </ol>
  </section>
}

view Card(entry: Entry) {
  live place = session.log.in_game.find(entry.number).map(index => index + 1)
  live change = if session.present_report(entry.number) is some(present) {
    commentary.what_changed(session.world.cactuses, entry.report, present)
  } else {
    none
  }

  live totals = session.totals_after(entry)
  live is_selected = session.log.selected == entry.number

  (report, shot) = (entry.report, entry.report.shot)

  // The tabindex keeps the focus here when the button that had it goes.
  <li class="entry" class.gone={@place is none} class.selected={@is_selected} tabindex="-1">
    <div class="line">
      <label>
        <input
          type="radio"
          name="entry"
          checked={@is_selected}
          on.change={session.select(entry.number)}
        />
        <b class="name">"Entry {entry.number}"</b>
      </label>
      <span class="aim">"{shot.heading}° / {shot.push}% / {shot.height.with_commas()} m"</span>
    </div>
    <div class="line">
      <span class="which">
        if @place is some(place) {
          "Cloud {place} of this game"
        } else {
          "Cloud {report.cloud}, no longer in the game"
        }
      </span>
      <button
        class="small"
        aria-label="Use this aim, from entry {entry.number}"
        disabled={not session.is_aiming}
        on.click={session.use_aim(entry.number)}
      >
        "Use this aim"
      </button>
    </div>
    if @place is some(place) {
      <div class="line">
        if place != report.cloud { <span class="moved">"Logged as cloud {report.cloud}"</span> }
        <button
          class="small"
          aria-label="Take this cloud back, from entry {entry.number}"
          disabled={session.game.is_moving()}
          on.click={session.take_back_cloud(entry.number)}
        >
          "Take this cloud back"
        </button>
      </div>
    }
    <ul>
      for index, share in report.shares key index {
        (cactus, total) = (session.world.cactuses[index], @totals[index])
        <li class="share cactus-{index}">
          <strong>{cactus.name}</strong>
          <span>"{share.landed.with_commas()} on slopes"</span>
          <span>"drank {share.drunk.with_commas()}"</span>
          <span class={cactus.stage(total).name}>{standing(cactus, total)}</span>
        </li>
      }
    </ul>
    <p class="places">
      "{report.soaked_in.with_commas()} soaked in, {report.ran_off.with_commas()} ran off, "
      "{report.carried_off.with_commas()} carried off"
    </p>
    if commentary.why_missed(session.world.cactuses, report) is some(reason) {
      <p class="miss">{reason}</p>
    }
    if @change is some(change) { <p class="change">{change}</p> }
  </li>
}

fn standing(cactus: Cactus, total: Int) -> Text {
  match cactus.stage(total) {
    :waiting | :swelling => "{(cactus.thirst - total).with_commas()} short"
    :flowering => "flowering"
    :flooded => "{(total - cactus.limit).with_commas()} over"
  }
}
