import test_tabs { BrowserTab, css, wait }
import ../levels { Level }
import ../picture/camera
import ../player {
  after_playing, message, open_game, open_level, play, standings, totals, weather_at,
}
import ../rules/grid { xy }
import ../samples { downpour, farthest, first_rain, monsoon, straight, to_hugo_and_ines, to_juana }

with test_tabs

// Looks for the yellow heart of the flower on top of a cactus's trunk.
fn has_flower(tab: BrowserTab, level: Level, name: Str) -> Bool {
  world = level.world()
  cell = world.cactuses.first_where(cactus => cactus.name == name)?.cell else panic("no such name")
  top = camera.ground_point(world.terrain.value, cell)
    - xy(0.0, 64.0 * 1.2 * camera.scale(cell.center()))
  wait(2s)
  color = weather_at(tab, top)
  (color.r, color.g, color.b) == (255, 197, 49)
}

fn gauge(tab: BrowserTab) -> List<Text> { tab.texts(css(".condition, .amount")) }

test "a cactus waits, swells and then flowers" {
  set_time_limit(120s)
  tab = open_game()
  expect gauge(tab) == ["waiting", "0 of 300–600"]
  play(tab, straight)
  expect gauge(tab) == ["needs 73 more", "227 of 300–600"]
  expect not has_flower(tab, first_rain, "Alma")

  (bar, window) = (tab.bounding_box(css(".bar")), tab.bounding_box(css(".window")))
  expect tab.bounding_box(css(".fill")).width.is_near(bar.width * 227.0 / 750.0, 1.0)
  expect (window.x - bar.x).is_near(bar.width * 0.4, 1.0)
  expect window.width.is_near(bar.width * 0.4, 1.0)

  play(tab, straight)
  expect gauge(tab)[0] == "flowering"
  expect has_flower(tab, first_rain, "Alma")
}

test "a flooded cactus has no flowers" {
  set_time_limit(120s)
  tab = open_game()
  play(tab, straight)
  play(tab, downpour)
  expect gauge(tab)[0] == "flooded"
  expect not has_flower(tab, first_rain, "Alma")
}

test "each cactus has its own gauge, flowers and report" {
  set_time_limit(120s)
  tab = open_game()
  open_level(tab, monsoon)
  play(tab, to_hugo_and_ines)
  expect gauge(tab)
    == ["flowering", "289 of 200–320", "flowering", "335 of 250–380", "waiting", "0 of 440–560"]
  expect message(tab) == "Hugo drank 289 and Inés drank 335 from that cloud."
  expect has_flower(tab, monsoon, "Inés") and not has_flower(tab, monsoon, "Juana")

  play(tab, farthest)
  expect message(tab).starts_with("No water reached a cactus.")
  play(tab, to_juana)
  expect has_flower(tab, monsoon, "Juana")
}

test "a gauge that's far over its limit is filled to its end, and no further" {
  set_time_limit(120s)
  tab = after_playing(monsoon, [to_hugo_and_ines, to_hugo_and_ines])
  expect message(tab) == "That was too much for Hugo and Inés. Take the cloud back, or start over."
  expect totals(tab) == ["603", "716", "35"]
  expect tab.bounding_boxes(css(".fill"))[..2] == tab.bounding_boxes(css(".bar"))[..2]
  expect standings(tab, 2) == ["283 over", "336 over", "405 short"]
}
