// What fingers on the map do to the aim. The scripts in test/ check what they do to the zoom.
import test_tabs { BrowserTab, css }
import ../player { aim, open_game, open_touch_screen, readings }
import ../rules/grid { xy }
import ../samples { to_hugo_and_ines }

with test_tabs

// Where fingers 1 and 2 land on the map.
const landings = [xy(120.0, 110.0), xy(270.0, 130.0)]

fn land(tab: BrowserTab, finger: Int) {
  tab.finger_down(css(".map"), landings[finger - 1].x, landings[finger - 1].y, finger: finger)
}

fn slide(tab: BrowserTab, finger: Int, offset: Vector) {
  end = landings[finger - 1] + offset
  tab.finger_move(css(".map"), end.x, end.y, finger: finger)
}

// The shortest slide is too short for the browser to zoom.
test "a pinch leaves the aim as it was, whichever finger moves, however far, and however it ends" {
  set_time_limit(300s)
  tab = open_touch_screen(390, 800)
  aim(tab, to_hugo_and_ines)
  wobble = each(0.0, 4.0)
  for moving in [1, 2] {
    for offset in [xy(10.0, 0.0), xy(-90.0, 0.0), xy(60.0, 60.0)] {
      for lifted in [some(1), some(2), none] {
        land(tab, 1)
        if wobble > 0.0 { slide(tab, 1, xy(0.0, wobble)) }
        land(tab, 2)
        slide(tab, moving, offset)
        if lifted is some(finger) {
          // The finger that's left goes on moving.
          tab.finger_up(finger: finger)
          slide(tab, 3 - finger, xy(-30.0, 50.0))
          tab.finger_up(finger: 3 - finger)
        } else {
          tab.cancel_touch()
        }

        expect readings(tab) == ["48°", "80%", "1,400 m"]
      }
    }
  }

  land(tab, 1)
  tab.finger_move(css(".map"), 4.0, 220.0)
  expect readings(tab) == ["150°", "100%", "1,400 m"]
}

test "a second finger that brushes the map doesn't spoil a drag" {
  set_time_limit(120s)
  tab = open_game()
  tab.finger_down(css(".map"), 300.0, 300.0)
  tab.finger_down(css(".map"), 600.0, 400.0, finger: 2)
  tab.finger_up(finger: 2)
  tab.finger_move(css(".map"), 100.0, 530.0)
  expect readings(tab)[0] == "150°"
}

test "the finger that began a drag has the aim until it lifts, and then another can take it" {
  set_time_limit(120s)
  tab = open_game()
  tab.finger_down(css(".map"), 300.0, 300.0)
  tab.finger_move(css(".map"), 100.0, 530.0)
  aimed = readings(tab)
  tab.finger_down(css(".map"), 600.0, 300.0, finger: 2)
  tab.finger_move(css(".map"), 500.0, 200.0, finger: 2)
  expect aimed[0] == "150°" and readings(tab) == aimed

  match each("first", "second", "interrupted") {
    "first" => for finger in [1, 2] { tab.finger_up(finger: finger) }
    "second" => for finger in [2, 1] { tab.finger_up(finger: finger) }
    else => tab.cancel_touch()
  }

  expect readings(tab) == aimed
  tab.finger_down(css(".map"), 100.0, 20.0)
  expect readings(tab)[0] == "30°"
}

test "a finger that taps the map keeps its aim, even if it's brushed or interrupted" {
  set_time_limit(120s)
  tab = open_game()
  tab.finger_down(css(".map"), 100.0, 530.0)
  if each(false, true) {
    tab.finger_down(css(".map"), 600.0, 300.0, finger: 2)
    tab.finger_move(css(".map"), 603.0, 302.0, finger: 2)
    tab.finger_up(finger: 2)
  }

  if each(false, true) { tab.cancel_touch() } else { tab.finger_up() }
  expect readings(tab) == ["150°", "100%", "1,200 m"]
}
