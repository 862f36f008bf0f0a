// What each cloud that was sent on this level did, with the newest first.
import ../commentary
import ../rules/flight { Report }
import ../rules/log { Entry }
import ../session

pub view Log() {
  // A new entry goes at the top, so bring that into view.
  task show_newest {
    restart on session.log.last_number

    await next_draw()
    Window.scroll("log-entries", 0, 0)
  }

  <section class="log">
    <h2>"Flight log"</h2>
    if session.log.entries.is_empty() {
      <p class="purpose">
        "Each cloud that you send is noted here, with where its water went. "
        "Entries stay when you take a cloud back, so you can compare your tries."
      </p>
    }
    <ol id="log-entries">
      for entry in session.log.entries.reversed() { <Card entry={entry}/> }
    </ol>
  </section>
}

view Card(entry: Entry) {
  live present = session.present(entry)
  live is_selected = session.log.selected == entry.number

  // The tabindex keeps the focus here when the button that had it goes.
  <li
    class="entry"
    class.gone={not @present.is_in_game}
    class.selected={@is_selected}
    tabindex="-1"
  >
    <Title entry={entry} is_selected={@is_selected}/>
    <div class="line">
      <span class="which">{commentary.which_cloud(@present)}</span>
      <UseAim number={entry.number}/>
    </div>
    if @present.is_in_game {
      <div class="line">
        if @present.report.cloud != entry.report.cloud {
          <span class="moved">"Logged as cloud {entry.report.cloud}"</span>
        }
        <TakeBack number={entry.number}/>
      </div>
    }
    <Water logged={entry.report} present={@present.report}/>
  </li>
}

view Title(entry: Entry, is_selected: Bool) {
  shot = entry.report.shot

  <div class="line">
    <label>
      <input
        type="radio"
        name="entry"
        checked={is_selected}
        on.change={session.select(entry.number)}
      />
      <b class="name">"Entry {entry.number}"</b>
    </label>
    <span class="aim">"{shot.heading}° / {shot.push}% / {shot.height.with_commas()} m"</span>
  </div>
}

view UseAim(number: Int) {
  <button
    class="small"
    aria-label="Use this aim, from entry {number}"
    disabled={not session.is_aiming}
    on.click={session.use_aim(number)}
  >
    "Use this aim"
  </button>
}

view TakeBack(number: Int) {
  <button
    class="small"
    aria-label="Take this cloud back, from entry {number}"
    disabled={session.game.is_moving()}
    on.click={session.take_back_cloud(number)}
  >
    "Take this cloud back"
  </button>
}

// The figures are the ones that were logged. Only the standings and the last line follow the game.
view Water(logged: Report, present: Report) {
  cactuses = session.world.cactuses

  <ul>
    for index, share in logged.shares key index {
      (cactus, total) = (cactuses[index], present.shares[index].total)
      <li class="share cactus-{index}">
        <strong>{cactus.name}</strong>
        <span>"{share.landed.with_commas()} on slopes"</span>
        <span>"drank {share.drunk.with_commas()}"</span>
        <span class={cactus.stage(total).name}>{commentary.standing(cactus, total)}</span>
      </li>
    }
  </ul>
  <p class="places">{commentary.other_places(logged)}</p>
  if commentary.why_missed(cactuses, logged) is some(reason) { <p class="miss">{reason}</p> }
  if commentary.what_changed(cactuses, logged, present) is some(change) {
    <p class="change">{change}</p>
  }
}
