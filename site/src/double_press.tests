// A double click or tap on a button that's gone by the second half.
import test_tabs { BrowserTab, css, wait }
import ./player { open_level, readings }
import ./rules/grid { Vector, xy }

with test_tabs

type Pointer = mouse | finger

fn open_with(pointer: Pointer) -> BrowserTab {
  if pointer == :mouse { player.open_game() } else { player.open_touch_screen(390, 800) }
}

fn middle(tab: BrowserTab, target: Str) -> Vector {
  box = tab.bounding_box(target)
  xy(box.x + box.width / 2.0, box.y + box.height / 2.0)
}

// Presses whatever is at a point of the window.
fn press_at(tab: BrowserTab, pointer: Pointer, point: Vector) {
  front = css(if tab.count(css("dialog")) > 0 { "dialog" } else { ".game" })
  box = tab.bounding_box(front)
  if pointer == :mouse {
    tab.point_at(front, point.x - box.x, point.y - box.y)
    tab.pointer_down()
    tab.pointer_up()
  } else {
    tab.finger_down(front, point.x - box.x, point.y - box.y)
    tab.finger_up()
  }
}

// A hand is never quite still, so the second press is a little off.
fn press_twice(tab: BrowserTab, pointer: Pointer, point: Vector, gap: Duration = 150ms) {
  press_at(tab, pointer, point)
  wait(gap)
  press_at(tab, pointer, point + if pointer == :mouse { xy(2.0, 1.0) } else { xy(12.0, 4.0) })
}

fn open_solution(tab: BrowserTab) {
  tab.click("Solution")
  wait(1s)
}

test "a double press in Solution sets the aim that it gives" {
  set_time_limit(240s)
  pointer = each(Pointer.mouse, Pointer.finger)
  tab = open_with(pointer)
  open_solution(tab)
  press_twice(tab, pointer, middle(tab, "Start over with this aim"))
  expect readings(tab) == ["64°", "30%", "1,500 m"]
  for button in ["Send the cloud", "Skip ahead"] { tab.click(button) }
  expect player.message(tab) == "The desert is in flower, with 1 cloud."

  open_level(tab, 4)
  open_solution(tab)
  press_twice(tab, pointer, middle(tab, "Aim cloud 2"))
  expect readings(tab) == ["138°", "90%", "1,200 m"]
}

test "a double click on Close leaves the aim, and a click there a second later sets it" {
  set_time_limit(120s)
  tab = player.open_game()
  open_solution(tab)
  spot = middle(tab, "Close")
  tab.double_click("Close")
  expect readings(tab) == ["90°", "50%", "1,200 m"] and tab.count(css("dialog")) == 0
  wait(1s)
  press_at(tab, :mouse, spot)
  expect readings(tab)[1] == "100%"
}
