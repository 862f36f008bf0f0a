import test_tabs { css, wait }
import ../player { aim, open_game, play, weather_at }
import ../rules/cloud { Shot }
import ../rules/game { Game }
import ../rules/grid { Cell, xy }
import ../samples { first_rain, to_alma }

with test_tabs

const shot = Shot { heading: 80, push: 70, height: 1400 }

// From a cloud's position to the middle of its puffs.
const to_middle = xy(0.0, -34.0)

test "the cloud waits at the height that's set, and then flies where the rules take it" {
  tab = open_game()
  aim(tab, shot)
  wait(500ms)
  start = camera.project(xy(5.0, 38.0), 1400) + to_middle
  expect weather_at(tab, start).a == 255

  tab.click("Send the cloud")
  wait(1250ms)
  later = first_rain.world().forecast(shot, 70.0)[23]
  expect weather_at(tab, start).a < 200
  expect weather_at(tab, camera.project(later.position, later.altitude) + to_middle).a == 255
}

test "a wash turns blue while water runs down it, and is left a dark brown that the key explains" {
  var game = Game(first_rain.world())
  game.send(shot)
  for _ in 0..80 { _ = game.tick() }
  busiest = game.ground.drops.max_by(drop => game.ground.drops.count(other => other == drop))
  point = camera.ground_point(game.world.terrain.value, (busiest else panic("no runoff")).at)

  tab = open_game()
  aim(tab, shot)
  expect tab.texts(css(".map-key span")) == ["Forecast"]
  tab.click("Send the cloud")
  wait(4030ms)
  expect weather_at(tab, point).b >= 240
  tab.click("Skip ahead")
  wait(500ms)
  damp = weather_at(tab, point)
  expect damp.a > 100 and 80 > damp.r > damp.g > damp.b

  // This shot wins, so there's no forecast.
  expect tab.texts(css(".map-key span")) == ["Entry 1", "Rain", "Damp ground, which takes no more"]
}

test "wildflowers cover the sand after a win, and go if it's taken back" {
  terrain = first_rain.landform.build()
  spots = List.filled_by(
    9,
    i => camera.ground_point(terrain, Cell { column: 97 + i, row: 50 }) - xy(0.0, 6.0),
  )
  tab = open_game()
  play(tab, to_alma)
  wait(3s)
  expect spots.any(spot => weather_at(tab, spot).a == 255)
  tab.click("Take back")
  wait(500ms)
  expect not spots.any(spot => weather_at(tab, spot).a == 255)
}
