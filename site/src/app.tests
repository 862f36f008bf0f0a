import test_tabs { css, open_tab }
import ./player { open_game, open_level }
import ./samples { monsoon }

with test_tabs

test "the sea is on the left of the map, and the desert is on the right" {
  set_time_limit(120s)
  tab = open_tab("/")
  map = tab.bounding_box(css(".land"))
  sea = tab.color_at(css(".land"), map.width * 0.08, map.height * 0.8)
  sand = tab.color_at(css(".land"), map.width * 0.9, map.height * 0.8)
  expect sea.b > 150 and sea.r < 100
  expect sand.r > 200 and sand.b < 170
}

test "the sand that drains to a cactus is pinker than the sand that doesn't" {
  set_time_limit(120s)
  tab = open_tab("/")
  map = tab.bounding_box(css(".land"))
  upstream = tab.color_at(css(".land"), map.width * 0.7, map.height * 0.7)
  downstream = tab.color_at(css(".land"), map.width * 0.86, map.height * 0.7)
  expect Int(upstream.g) - Int(upstream.b) < 35 and Int(downstream.g) - Int(downstream.b) > 45
}

test "the vanes show how the wind turns" {
  set_time_limit(120s)
  tab = open_game()
  open_level(tab, monsoon)
  expect tab.texts(css(".vane")) == ["Wind at sea 58°", "Inland 127°"]
}

test "another level has its own land, with a green catchment where the first had a pink one" {
  set_time_limit(120s)
  tab = open_game()
  map = tab.bounding_box(css(".land"))
  first = tab.color_at(css(".land"), map.width * 0.68, map.height * 0.8)
  open_level(tab, monsoon)
  last = tab.color_at(css(".land"), map.width * 0.68, map.height * 0.8)
  expect first.r > first.g and last.g > last.r
}

test "random play doesn't break the page, or mix up its levels" {
  set_time_limit(240s)
  tab = open_game()
  tab.run_random_steps(40)
}
