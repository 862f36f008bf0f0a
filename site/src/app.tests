import test_tabs { BrowserTab, css, open_tab, wait }
import ./player {
  add_entries, aim, message, open_game, open_level, open_touch_screen, play, play_by_keys, readings,
  totals,
}
import ./rules/cloud { Shot }
import ./samples { monsoon, the_divide, to_hugo_and_ines, to_juana }

with test_tabs

test "the sea is on the left of the map, and the desert is on the right" {
  set_time_limit(120s)
  tab = open_tab("/")
  map = tab.bounding_box(css(".land"))
  sea = tab.color_at(css(".land"), map.width * 0.08, map.height * 0.8)
  sand = tab.color_at(css(".land"), map.width * 0.9, map.height * 0.8)
  expect sea.b > 150 and sea.r < 100
  expect sand.r > 200 and sand.b < 170
}

test "the sand that drains to a cactus is pinker than the sand that doesn't" {
  set_time_limit(120s)
  tab = open_tab("/")
  map = tab.bounding_box(css(".land"))
  upstream = tab.color_at(css(".land"), map.width * 0.7, map.height * 0.7)
  downstream = tab.color_at(css(".land"), map.width * 0.86, map.height * 0.7)
  expect Int(upstream.g) - Int(upstream.b) < 35 and Int(downstream.g) - Int(downstream.b) > 45
}

test "the vanes show how the wind turns" {
  set_time_limit(120s)
  tab = open_game()
  open_level(tab, monsoon)
  expect tab.texts(css(".vane")) == ["Wind at sea 58°", "Inland 127°"]
}

test "a phone shows the map and the button together, and a finger can aim" {
  set_time_limit(120s)
  tab = open_touch_screen(375, 780)
  button = tab.bounding_box("Send the cloud")
  expect button.y + button.height <= 780.0 and not tab.overflows_horizontally(css("html"))

  tab.finger_down(css(".map"), 100.0, 100.0)
  tab.finger_move(css(".map"), 60.0, 205.0)
  tab.finger_up()
  expect readings(tab) == ["150°", "100%", "1,200 m"]

  tab.tap("Send the cloud")
  expect tab.bounding_box("Send the cloud").y.is_near(button.y, 1.5)
}

test "another level has its own land, with a green catchment where the first had a pink one" {
  set_time_limit(120s)
  tab = open_game()
  map = tab.bounding_box(css(".land"))
  first = tab.color_at(css(".land"), map.width * 0.68, map.height * 0.8)
  open_level(tab, monsoon)
  last = tab.color_at(css(".land"), map.width * 0.68, map.height * 0.8)
  expect first.r > first.g and last.g > last.r
}

// The top of the highest cloud that can wait on The Divide, which starts the furthest north.
fn cloud_top(tab: BrowserTab) -> F64 {
  map = tab.bounding_box(css(".map"))
  var y = 0.0
  while tab.color_at(css(".weather"), map.width * 0.115, y).a < 255 { y += 2.0 }
  expect y < map.height * 0.15
  map.y + y - 2.0
}

test "neither the advice nor a miss overlaps the highest cloud" {
  set_time_limit(240s)
  tab = open_game()
  open_level(tab, the_divide)
  for has_missed in [false, true] {
    if has_missed { play(tab, Shot { heading: 90, push: 50, height: 800 }) }

    expect message(tab).contains("Dry ground took") == has_missed
    tab.type("Height", "2400")
    for (width, height) in [(1366, 625), (1280, 625), (1280, 800), (390, 800)] {
      tab.resize(width, height)
      wait(500ms)
      words = tab.bounding_box(css(".message"))
      expect words.y + words.height <= cloud_top(tab)
    }
  }
}

fn is_in_view(tab: BrowserTab, selector: Str) -> Bool {
  box = tab.bounding_box(css(selector))
  box.x >= 0.0 and box.x + box.width <= 390.0 and box.y >= -1.0 and box.y + box.height <= 800.0
}

fn open_monsoon_on_phone() -> BrowserTab {
  tab = open_touch_screen(390, 800)
  open_level(tab, monsoon)
  aim(tab, to_hugo_and_ines)
  tab
}

test "a phone shows the cactuses' totals and the map while a cloud flies" {
  set_time_limit(120s)
  tab = open_monsoon_on_phone()
  tab.tap("Send the cloud")
  wait(6s)
  expect tab.is_enabled("Skip ahead") and tab.texts(css(".total b")) != ["0", "0", "0"]
  expect tab.texts(css(".total b")) == totals(tab)
  for part in [".map", ".total:first-child", ".total:last-child", ".others"] {
    expect is_in_view(tab, part)
  }

  tab.tap("Skip ahead")
  expect tab.texts(css(".total"))
    == ["Hugo 289 of 200–320", "Inés 335 of 250–380", "Juana 0 of 440–560"]
}

test "on a phone the map stays in view while the log is used" {
  set_time_limit(240s)
  tab = open_monsoon_on_phone()
  for heading in [48, 60, 70, 80, 90] {
    tab.type("Heading", "{heading}")
    add_entries(tab, 1)
  }

  tab.tap("Entry 1")
  tab.tap("Use this aim, from entry 1")
  expect tab.is_checked("Entry 1") and tab.value("Heading") == "48"
  expect not tab.overflows_horizontally(css("html"))

  // The keys bring each entry out from under the map.
  tab.focus("Entry 1")
  for _ in 0..5 {
    (side, chosen) = (tab.bounding_box(css(".side-view")), tab.bounding_box(css(":checked")))
    expect is_in_view(tab, ".map")
      and is_in_view(tab, ":checked")
      and chosen.y > side.y + side.height
    tab.press("up")
  }

  // A win shows, however far down the page has been scrolled.
  play_by_keys(tab)
  aim(tab, to_juana)
  tab.focus("Entry 1")
  play_by_keys(tab)
  expect is_in_view(tab, ".reward button")
}
