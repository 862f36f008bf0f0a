import icons { Icon }
import ../rules/cloud { Shot }
import ../session

pub view Controls() {
  live shot = session.shot
  live cloud_count = session.world.cloud_count

  <section class="controls">
    <header>
      <h2>"Clouds"</h2>
      <small>"Win with {session.level.par()} for three stars"</small>
      <small class="clouds-left">"{@cloud_count - session.game.sent} of {@cloud_count} left"</small>
    </header>
    <fieldset disabled={not session.is_aiming}>
      <Setting name="Heading" reading="{@shot.heading}°">
        <input
          type="range"
          aria-label="Heading"
          min="30"
          max="150"
          value={@shot.heading}
          on.input={session.aim(Shot { ..@shot, heading: value })}
        />
      </Setting>
      <Setting name="Push" reading="{@shot.push}%">
        <input
          type="range"
          aria-label="Push"
          min="10"
          max="100"
          value={@shot.push}
          on.input={session.aim(Shot { ..@shot, push: value })}
        />
      </Setting>
      <Setting name="Height" reading="{@shot.height.with_commas()} m">
        <input
          type="range"
          aria-label="Height"
          min="400"
          max="2400"
          step="20"
          value={@shot.height}
          on.input={session.aim(Shot { ..@shot, height: value })}
        />
      </Setting>
    </fieldset>
    <button class="primary send" disabled={not session.is_aiming} on.click={session.send()}>
      <Icon name={icons.wind}/>"Send the cloud"
    </button>
    <div class="others">
      <button class="small" disabled={not session.game.is_moving()} on.click={session.skip_ahead()}>
        "Skip ahead"
      </button>
      <button class="small" disabled={session.turns.is_empty()} on.click={session.take_back()}>
        "Take back"
      </button>
      <button class="small" disabled={session.turns.is_empty()} on.click={session.start_over()}>
        "Start over"
      </button>
    </div>
  </section>
}

view Setting(name: Str, reading: Str, children: view()) {
  <label class="setting">
    <span>{name}</span>
    <span class="reading">{reading}</span>
    children()
  </label>
}
