// Double clicks and taps, whether it's the shield or Stet that takes their second half.
import test_tabs { BrowserTab, css, wait }
import ../player {
  add_entries, after_playing, aim, message, open_game, open_level, open_touch_screen, play,
  readings, take_back_button, tally,
}
import ../rules/cloud { Shot }
import ../rules/grid { Vector, xy }
import ../samples { crosswind, first_rain, straight, to_alma, too_high }

with test_tabs

type Pointer = mouse | finger

fn open_with(pointer: Pointer) -> BrowserTab {
  if pointer == :mouse { open_game() } else { open_touch_screen(390, 800) }
}

fn middle(tab: BrowserTab, target: Str) -> Vector {
  box = tab.bounding_box(target)
  xy(box.x + box.width / 2.0, box.y + box.height / 2.0)
}

// Presses whatever is at a point of the window.
fn press_at(tab: BrowserTab, pointer: Pointer, point: Vector) {
  front = css(if tab.count(css("dialog")) > 0 { "dialog" } else { ".game" })
  box = tab.bounding_box(front)
  if pointer == :mouse {
    tab.point_at(front, point.x - box.x, point.y - box.y)
    tab.pointer_down()
    tab.pointer_up()
  } else {
    tab.finger_down(front, point.x - box.x, point.y - box.y)
    tab.finger_up()
  }
}

// A hand is never quite still, so the second press is this far off.
fn wobble(pointer: Pointer) -> Vector {
  if pointer == :mouse { xy(2.0, 1.0) } else { xy(12.0, 8.0) }
}

fn press_twice(tab: BrowserTab, pointer: Pointer, point: Vector, gap: Duration = 150ms) {
  press_at(tab, pointer, point)
  wait(gap)
  press_at(tab, pointer, point + wobble(pointer))
}

fn open_solution(tab: BrowserTab) {
  tab.click("Solution")
  wait(1s)
}

test "a double press in Solution sets the aim that it gives" {
  set_time_limit(240s)
  pointer = each(Pointer.mouse, Pointer.finger)
  tab = open_with(pointer)
  open_solution(tab)
  press_twice(tab, pointer, middle(tab, "Start over with this aim"))
  expect readings(tab) == ["64°", "30%", "1,500 m"]
  for button in ["Send the cloud", "Skip ahead"] { tab.click(button) }
  expect message(tab) == "The desert is in flower, with 1 cloud."

  open_level(tab, crosswind)
  open_solution(tab)
  press_twice(tab, pointer, middle(tab, "Aim cloud 2"))
  expect readings(tab) == ["138°", "90%", "1,200 m"]
}

test "a double click on Close leaves the aim, and a click there a second later sets it" {
  set_time_limit(120s)
  tab = open_game()
  open_solution(tab)
  point = middle(tab, "Close")
  tab.double_click("Close")
  expect readings(tab) == ["90°", "50%", "1,200 m"] and tab.count(css("dialog")) == 0
  wait(1s)
  press_at(tab, :mouse, point)
  expect readings(tab)[1] == "100%"
}

const dialog_buttons: List<(Text, Text)> = [
  ("Solution", "Start over with this aim"),
  ("Solution", "Aim cloud 2"),
  ("Solution", "Close"),
  ("How to play", "Close"),
]

// Opens a dialog from the button that has the focus, and returns where one of its own is.
fn reveal_button(tab: BrowserTab, button: Str) -> Vector {
  tab.press("enter")
  wait(1s)
  tab.hover(button)
  middle(tab, button)
}

// Opens a dialog with the page scrolled so that something is beneath one of its buttons. Returns a
// point that's on both.
fn line_up(tab: BrowserTab, opener: Str, button: Str, beneath: Str) -> Vector {
  aim(tab, Shot { heading: 30, push: 10, height: 400 })
  tab.focus(opener)
  point = reveal_button(tab, button)
  tab.press("escape")
  tab.scroll_by(opener, 0.0, middle(tab, beneath).y - point.y)
  expect reveal_button(tab, button) == point
  box = tab.bounding_box(beneath)
  expect box.x < point.x < box.x + box.width and box.y < point.y < box.y + box.height
  point
}

// All that the page shows, and whether the focus is back on the button that opened the dialog.
fn outcome(tab: BrowserTab, opener: Str) -> (Text, Bool) {
  wait(1s)
  (tab.screen(), tab.is_focused(opener))
}

test "a double press on any dialog's button is a single one, whatever lies beneath it" {
  set_time_limit(400s)
  pointer = each(Pointer.mouse, Pointer.finger)
  tab = open_with(pointer)
  tab.resize(640, 480)
  open_level(tab, crosswind)
  add_entries(tab, 3)
  for (opener, button) in dialog_buttons {
    press_at(tab, pointer, line_up(tab, opener, button, css(".map")))
    single = outcome(tab, opener)
    expect tab.count(css("dialog")) == 0
    for beneath in [css(".map"), "Push", "Send the cloud", css(".entry:nth-child(2)")] {
      press_twice(tab, pointer, line_up(tab, opener, button, beneath), gap: 450ms)
      expect outcome(tab, opener) == single
    }
  }
}

test "a double press on Next landscape, or outside a dialog, leaves the aim alone" {
  set_time_limit(240s)
  pointer = each(Pointer.mouse, Pointer.finger)
  tab = open_with(pointer)
  play(tab, to_alma)
  wait(1s)
  (button, map) = (tab.bounding_box("Next landscape"), tab.bounding_box(css(".map")))
  point = xy(button.x + button.width / 2.0, button.y + button.height - 4.0)
  expect (point + wobble(pointer)).y > map.y
  press_twice(tab, pointer, point)
  expect tab.is_visible("Three Passes") and readings(tab) == ["90°", "50%", "1,200 m"]

  open_solution(tab)
  press_twice(tab, pointer, xy(map.x + 100.0, tab.bounding_box(css("dialog")).y - 30.0))
  expect tab.count(css("dialog")) == 0 and readings(tab) == ["90°", "50%", "1,200 m"]
}

test "a double click sends one cloud" {
  set_time_limit(120s)
  tab = open_game()
  tab.double_click("Send the cloud")
  expect tally(tab) == "2 of 3 left, 1,000 sent: 0 drunk, 0 soaked in, 0 off the map"
  expect tab.is_disabled("Heading")
}

test "a double click takes back one cloud" {
  set_time_limit(120s)
  tab = after_playing(first_rain, [straight, too_high, too_high])
  tab.resize(1366, 625)
  tab.double_click(take_back_button(2))
  expect tab.texts(css(".gone .name")) == ["Entry 2"]
}
