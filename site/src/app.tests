import test_tabs { css, open_tab }

with test_tabs

test "the sea is on the left of the map, and the desert is on the right" {
  tab = open_tab("/")
  map = tab.bounding_box(css(".land"))
  sea = tab.color_at(css(".land"), map.width * 0.08, map.height * 0.8)
  sand = tab.color_at(css(".land"), map.width * 0.9, map.height * 0.8)
  expect sea.b > 150 and sea.r < 100
  expect sand.r > 200 and sand.b < 170
}
