import browser
import ../picture/aiming
import ../picture/camera
import ../rules/cloud { Shot }
import ../rules/grid { xy }
import ../session
import ./gesture { Gesture, Pointer }
import ./scene

fn shot_at(event: PointerEvent) -> Shot {
  point = xy(event.x, event.y) * (camera.width / event.width)
  aiming.shot_toward(session.world.start, session.shot, point)
}

// A browser can make a pinch of a pen and a finger, so a pen counts as one.
fn pointer_of(event: PointerEvent) -> Pointer {
  zoom = window.visual_viewport?.scale else 1.0
  Pointer {
    id: event.id,
    is_finger: event.touch or event.pen,
    place: xy(event.client_x, event.client_y) * zoom,
  }
}

fn set_aim(wanted: Shot?) {
  if wanted is some(shot) { session.aim(shot) }
}

pub view Landscape() {
  var gesture = Gesture()

  fn count_fingers() {
    document.on_touchstart(touch => @gesture.count_fingers(touch.touches.size), passive: true)
    document.on_touchend(touch => @gesture.count_fingers(touch.touches.size), passive: true)
  }

  <div
    class="map"
    class.aiming={session.is_aiming}
    class.dragged={@gesture.is_finger_dragging()}
    on.mount={count_fingers()}
    on.pointerdown={
      if event.button != 0 { return }
      set_aim(@gesture.press(pointer_of(event), session.shot, shot_at(event)))
    }
    on.pointermove={set_aim(@gesture.move(pointer_of(event), shot_at(event)))}
    on.pointerup={@gesture.lift(event.id)}
    on.pointercancel={set_aim(@gesture.cancel(event.id))}
  >
    <canvas
      class="land"
      role="img"
      aria-label="The sea, three ridges and the desert"
      on.mount={scene.keep_land_drawn(element)}
    ></canvas>
    <canvas class="weather" aria-hidden="true" on.mount={await scene.animate(element)}></canvas>
    for index, cactus in session.world.cactuses key cactus.name {
      foot = session.land.point(cactus.cell)
      <span
        class="tag cactus-{index}"
        style.left="{100.0 * foot.x / camera.width}%"
        style.top="{100.0 * (foot.y + 15.0) / camera.height}%"
      >
        {cactus.name}
      </span>
    }
    <Key/>
  </div>
}

// Names each kind of mark that's on the map just now.
view Key() {
  <div class="map-key">
    if session.is_aiming { <span><i class="forecast"></i>"Forecast"</span> }
    if session.on_show is :entry(number) {
      <span><i class="logged"></i>"Entry {number}"</span>
    }
    if session.track.any(waypoint => waypoint.rain > 0) {
      <span><i class="rained"></i>"Rain"</span>
    }
    if not session.game.ground.damp.is_empty() {
      <span><i class="damp"></i>"Damp ground, which takes no more"</span>
    }
  </div>
}
