import browser
import ../picture/aiming
import ../picture/camera
import ../rules/grid { xy }
import ../session
import ./scene

fn aim_at(event: PointerEvent) {
  point = xy(event.x, event.y) * (camera.width / event.width)
  session.aim(aiming.shot_toward(session.world.start, session.shot, point))
}

pub view Landscape() {
  var dragging_pointer: Int? = none

  fn let_go(event: PointerEvent) {
    if @dragging_pointer == event.id { @dragging_pointer = none }
  }

  <div
    class="map"
    class.aiming={session.is_aiming}
    on.pointerdown={
      if event.button != 0 or (@dragging_pointer is some(id) and id != event.id) { return }
      @dragging_pointer = event.id
      aim_at(event)
    }
    on.pointermove={if @dragging_pointer == event.id { aim_at(event) }}
    on.pointerup={let_go(event)}
    on.pointercancel={let_go(event)}
  >
    <canvas
      class="land"
      role="img"
      aria-label="The sea, three ridges and the desert"
      on.mount={scene.keep_land_drawn(element)}
    ></canvas>
    <canvas class="weather" aria-hidden="true" on.mount={await scene.animate(element)}></canvas>
    for index, cactus in session.world.cactuses key cactus.name {
      foot = session.land.point(cactus.cell)
      <span
        class="tag cactus-{index}"
        style.left="{100.0 * foot.x / camera.width}%"
        style.top="{100.0 * (foot.y + 15.0) / camera.height}%"
      >
        {cactus.name}
      </span>
    }
    <Key/>
  </div>
}

// Names each kind of mark that's on the map just now.
view Key() {
  <div class="map-key">
    if session.is_aiming { <span><i class="forecast"></i>"Forecast"</span> }
    if not session.game.is_moving() and session.log.selected is some(number) {
      <span><i class="flown"></i>"Entry {number}"</span>
    }
    if session.trail.any(waypoint => waypoint.rain > 0) {
      <span><i class="rained"></i>"Rain"</span>
    }
    if not session.game.ground.damp.is_empty() {
      <span><i class="damp"></i>"Damp ground, which takes no more"</span>
    }
  </div>
}
