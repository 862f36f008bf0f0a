import test_tabs { css, open_tab, wait }
import ../player { aim, open_game, open_level, play, weather_at }
import ../rules/cloud { Shot }
import ../rules/game { Game }
import ../rules/grid { Cell, xy }
import ../samples { first_rain, monsoon, straight, to_alma }

with test_tabs

const across = Shot { heading: 80, push: 70, height: 1400 }

// From a cloud's position to the middle of its puffs.
const to_middle = xy(0.0, -34.0)

test "the sea is on the left of the map, and the desert is on the right" {
  set_time_limit(120s)
  tab = open_tab("/")
  map = tab.bounding_box(css(".land"))
  sea = tab.color_at(css(".land"), map.width * 0.08, map.height * 0.8)
  sand = tab.color_at(css(".land"), map.width * 0.9, map.height * 0.8)
  expect sea.b > 150 and sea.r < 100
  expect sand.r > 200 and sand.b < 170
}

test "the sand that drains to a cactus is pinker than the sand that doesn't" {
  set_time_limit(120s)
  tab = open_tab("/")
  map = tab.bounding_box(css(".land"))
  upstream = tab.color_at(css(".land"), map.width * 0.7, map.height * 0.7)
  downstream = tab.color_at(css(".land"), map.width * 0.86, map.height * 0.7)
  expect Int(upstream.g) - Int(upstream.b) < 35 and Int(downstream.g) - Int(downstream.b) > 45
}

test "another level has its own land, with green slopes where the first had pink ones" {
  set_time_limit(120s)
  tab = open_game()
  map = tab.bounding_box(css(".land"))
  first = tab.color_at(css(".land"), map.width * 0.68, map.height * 0.8)
  open_level(tab, monsoon)
  last = tab.color_at(css(".land"), map.width * 0.68, map.height * 0.8)
  expect first.r > first.g and last.g > last.r
}

test "the cloud waits at the height that's set, and then flies where the rules take it" {
  tab = open_game()
  aim(tab, across)
  wait(500ms)
  start = camera.project(xy(5.0, 38.0), 1400) + to_middle
  expect weather_at(tab, start).a == 255

  tab.click("Send the cloud")
  wait(1250ms)
  later = first_rain.world().forecast(across, 70.0)[23]
  expect weather_at(tab, start).a < 200
  expect weather_at(tab, camera.project(later.position, later.altitude) + to_middle).a == 255
}

test "a wash turns blue while water runs down it, and is left a dark brown that the key explains" {
  var game = Game(first_rain.world())
  game.send(across)
  for _ in 0..80 { _ = game.tick() }
  busiest = game.ground.drops.max_by(drop => game.ground.drops.count(other => other == drop))
  point = camera.ground_point(game.world.terrain.value, (busiest else panic("no runoff")).at)

  tab = open_game()
  aim(tab, across)
  expect tab.texts(css(".map-key span")) == ["Forecast"]
  tab.click("Send the cloud")
  wait(4030ms)
  expect weather_at(tab, point).b >= 240
  tab.click("Skip ahead")
  wait(500ms)
  damp = weather_at(tab, point)
  expect damp.a > 100 and 80 > damp.r > damp.g > damp.b

  // This shot wins, so there's no forecast.
  expect tab.texts(css(".map-key span")) == ["Entry 1", "Rain", "Damp ground, which takes no more"]
}

test "wildflowers cover the sand after a win, and go if it's taken back" {
  terrain = first_rain.landform.build()
  spots = List.filled_by(
    9,
    i => camera.ground_point(terrain, Cell { column: 97 + i, row: 50 }) - xy(0.0, 6.0),
  )
  tab = open_game()
  play(tab, to_alma)
  wait(3s)
  expect spots.any(spot => weather_at(tab, spot).a == 255)
  tab.click("Take back")
  wait(500ms)
  expect not spots.any(spot => weather_at(tab, spot).a == 255)
}

test "the gold dots lie under the coming flight, and end at the third ridge" {
  tab = open_game()
  shot = Shot { heading: 110, push: 60, height: 2400 }
  aim(tab, shot)
  wait(500ms)
  world = first_rain.world()
  track = world.forecast(shot, 100.0)
  for i in [10, 30, 50, 70] {
    color = weather_at(tab, camera.surface_point(world.terrain.value, track[i].position))
    expect ((color.r, color.g, color.b) == (255, 224, 138)) == (i < 70)
  }
}

test "a flight leaves a white track, which is blue where it rained" {
  tab = open_game()
  shot = straight
  play(tab, shot)
  tab.type("Heading", "150")
  wait(500ms)
  world = first_rain.world()
  track = world.forecast(shot, 100.0)
  for (i, red) in [(4, 255), (20, 85), (40, 85)] {
    expect weather_at(tab, camera.surface_point(world.terrain.value, track[i].position)).r == red
  }
}

test "the map shows the selected entry's track to its end, and no other" {
  set_time_limit(120s)
  tab = open_game()
  shots = [80, 100].map(heading => Shot { heading, push: 50, height: 2400 })
  for shot in shots {
    play(tab, shot)
    tab.click("Take back")
  }

  world = first_rain.world()
  ends = shots.map(shot => {
    track = world.forecast(shot, 120.0)
    camera.surface_point(world.terrain.value, track[track.size - 3].position)
  })

  for chosen in [0, 1] {
    tab.click("Entry {chosen + 1}")
    wait(500ms)
    expect weather_at(tab, ends[chosen]).a == 255 and weather_at(tab, ends[1 - chosen]).a < 200
  }
}
