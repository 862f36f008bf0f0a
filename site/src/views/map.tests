import test_tabs { BrowserTab, css, wait }
import ../player { aim, open_game, play, readings, weather_at }
import ../rules/cloud { Shot }
import ../samples { first_rain, straight }

with test_tabs

// Points at the place that's so many cells east and south of the waiting cloud, and level with it.
fn point_beside_cloud(tab: BrowserTab, east: F64, south: F64) {
  scale = tab.bounding_box(css(".map")).width / camera.width
  point = camera.project(xy(5.0 + east, 38.0 + south), 1800) * scale
  tab.point_at(css(".map"), point.x, point.y)
}

test "dragging on the map aims, and stops when the pointer is let go" {
  tab = open_game()
  point_beside_cloud(tab, 13.0, 0.0)
  expect readings(tab) == ["90°", "50%", "1,200 m"]
  tab.pointer_down()
  expect readings(tab) == ["90°", "25%", "1,200 m"]
  point_beside_cloud(tab, 20.0, -20.0)
  tab.pointer_up()
  point_beside_cloud(tab, 30.0, 10.0)
  expect readings(tab) == ["45°", "73%", "1,200 m"] and tab.value("Heading") == "45"
}

test "a drag out to sea stops at the nearest heading that's allowed" {
  tab = open_game()
  point_beside_cloud(tab, -4.0, 40.0)
  tab.pointer_down()
  expect readings(tab) == ["150°", "100%", "1,200 m"]
}

test "a cloud can't be steered once it has gone" {
  tab = open_game()
  tab.click("Send the cloud")
  point_beside_cloud(tab, 20.0, -20.0)
  tab.pointer_down()
  expect readings(tab) == ["90°", "50%", "1,200 m"]
}

test "the gold dots lie under the coming flight, and end at the third ridge" {
  tab = open_game()
  shot = Shot { heading: 110, push: 60, height: 2400 }
  aim(tab, shot)
  wait(500ms)
  world = first_rain.world()
  route = world.forecast(shot, 100.0)
  for i in [10, 30, 50, 70] {
    color = weather_at(tab, camera.surface_point(world.terrain.value, route[i].position))
    expect ((color.r, color.g, color.b) == (255, 224, 138)) == (i < 70)
  }
}

test "a flight leaves a white track, which is blue where it rained" {
  tab = open_game()
  shot = straight
  play(tab, shot)
  tab.type("Heading", "150")
  wait(500ms)
  world = first_rain.world()
  route = world.forecast(shot, 100.0)
  for (i, red) in [(4, 255), (20, 85), (40, 85)] {
    expect weather_at(tab, camera.surface_point(world.terrain.value, route[i].position)).r == red
  }
}

test "the map shows the selected entry's track to its end, and no other" {
  set_time_limit(120s)
  tab = open_game()
  shots = [80, 100].map(heading => Shot { heading, push: 50, height: 2400 })
  for shot in shots {
    play(tab, shot)
    tab.click("Take back")
  }

  world = first_rain.world()
  ends = shots.map(shot => {
    route = world.forecast(shot, 120.0)
    camera.surface_point(world.terrain.value, route[route.size - 3].position)
  })

  for chosen in [0, 1] {
    tab.click("Entry {chosen + 1}")
    wait(500ms)
    expect weather_at(tab, ends[chosen]).a == 255 and weather_at(tab, ends[1 - chosen]).a < 200
  }
}
