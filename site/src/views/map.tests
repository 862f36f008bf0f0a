import test_tabs { BrowserTab, css, wait }
import ../player { open_game, play, readings }
import ../samples { too_high }

with test_tabs

// Points at the place that's so many cells east and south of the waiting cloud, and level with it.
fn point_beside_cloud(tab: BrowserTab, east: F64, south: F64) {
  scale = tab.bounding_box(css(".map")).width / camera.width
  point = camera.project(xy(5.0 + east, 38.0 + south), 1800) * scale
  tab.point_at(css(".map"), point.x, point.y)
}

test "dragging on the map aims, and stops when the pointer is let go" {
  tab = open_game()
  point_beside_cloud(tab, 13.0, 0.0)
  expect readings(tab) == ["90°", "50%", "1,200 m"]
  tab.pointer_down()
  expect readings(tab) == ["90°", "25%", "1,200 m"]
  point_beside_cloud(tab, 20.0, -20.0)
  tab.pointer_up()
  point_beside_cloud(tab, 30.0, 10.0)
  expect readings(tab) == ["45°", "73%", "1,200 m"] and tab.value("Heading") == "45"
}

test "a drag out to sea stops at the nearest heading that's allowed" {
  tab = open_game()
  point_beside_cloud(tab, -4.0, 40.0)
  tab.pointer_down()
  expect readings(tab) == ["150°", "100%", "1,200 m"]
}

test "a cloud can't be steered once it has gone" {
  tab = open_game()
  tab.click("Send the cloud")
  point_beside_cloud(tab, 20.0, -20.0)
  tab.pointer_down()
  expect readings(tab) == ["90°", "50%", "1,200 m"]
}

test "the key names an entry only while its track is on show" {
  set_time_limit(120s)
  tab = open_game()
  key = css(".map-key span")

  // This cloud has rained, and leaves no entry.
  tab.click("Send the cloud")
  wait(4s)
  expect tab.texts(key).has("Rain")
  tab.click("Take back")
  expect tab.texts(key) == ["Forecast"]

  play(tab, too_high)
  expect tab.texts(key) == ["Forecast", "Entry 1"]
  tab.click("Send the cloud")
  expect tab.texts(key).is_empty()
}
