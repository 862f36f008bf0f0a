// Takes the rest of a double click or tap, when its first half has removed what was pressed. Stet
// does that for a button that's uncovered, but the map and the sliders aim before there's a click.

// This is a little longer than a system waits for the second click.
const double_press_time = 600ms

// Where in the window the press was.
var spot: (F64, F64)? = none

pub action raise(press: PointerEvent) {
  restart if running

  @spot = (press.client_x, press.client_y)
  await sleep(double_press_time)
  @spot = none
}

// A press on it keeps it up, so that it's still there when the finger lifts, and moves no focus.
pub view Shield() {
  (x, y) = @spot else return

  <div
    class="shield"
    style.left="{x}px"
    style.top="{y}px"
    on.pointerdown={raise(event)}
    on.mousedown={event.prevent_default()}
  ></div>
}
