import test_tabs { BrowserTab, css, wait }
import ../picture/survey { Survey }
import ../player { aim, open_game, open_level, play }
import ../rules/cloud { Shot }
import ../rules/grid { Vector, xy }
import ../samples { first_rain, monsoon, straight, to_hugo_and_ines, to_juana, too_high }

with test_tabs

// The corners of a shape, each as a column and a height in meters.
fn corners(tab: BrowserTab, selector: Str) -> List<Vector> {
  points = tab.attribute(css(selector), "points") else panic("the shape has no points")
  points.words().list().map(pair => {
    numbers = pair.split(',').list().map(part => part.to_float() else panic("not a number"))
    xy(numbers[0], 3200.0 - numbers[1])
  })
}

test "a high cloud glides dry over the ground that's under its track" {
  tab = open_game()
  aim(tab, too_high)
  for tick, corner in corners(tab, ".current .track") { expect corner.y == F64(2396 - 4 * tick) }
  expect tab.count(css(".rain")) == 0 and tab.is_visible("Forecast ends with 1,000 aboard")

  terrain = first_rain.world().terrain
  ground = corners(tab, ".current .ground")
  expect ground.size > 50
  for corner in ground[1..ground.size - 1] {
    expect corner.y == F64(terrain.height(xy(corner.x, 38.0).cell() else panic("off the map")))
  }

  tab.type("Height", "1000")
  expect tab.count(css(".rain")) > 10

  // The forecast's figure is what the real cloud holds after as many ticks.
  (promised, ticks) = (tab.texts(css(".kept")), corners(tab, ".current .track").size)
  tab.click("Send the cloud")
  wait(50ms * ticks + 30ms)
  expect promised == ["Forecast ends with {tab.texts(css(".ledger dd"))[0]} aboard"]
}

test "the selected entry's whole track and rain show beside the forecast, even once it's taken back" {
  set_time_limit(120s)
  tab = open_game()
  expect tab.count(css(".plot.logged .track")) == 0
  shots = [2400, 1200].map(height => Shot { heading: 90, push: 50, height })
  for shot in shots {
    play(tab, shot)
    tab.click("Take back")
  }

  tab.type("Heading", "100")
  forecast = corners(tab, ".current .track")
  expect 69.0 < forecast[forecast.size - 1].x <= 70.0
  for i, shot in shots {
    tab.click("Entry {i + 1}")
    track = first_rain.world().forecast(shot, 120.0)
    drawn = corners(tab, ".plot.logged .track")
    expect drawn.map(corner => corner.y) == track.map(waypoint => F64(waypoint.altitude))
    expect drawn[0].x < 7.0 and drawn[drawn.size - 1].x > 118.0
    expect tab.count(css(".plot.logged .rain")) == track.count(waypoint => waypoint.rain > 0)
    expect corners(tab, ".current .track") == forecast
  }

  // A cloud in the air has the view to itself, and leaves no track if it's taken back there.
  selected = corners(tab, ".plot.logged .track")
  tab.click("Send the cloud")
  wait(1s)
  expect tab.count(css(".plot.logged .track")) == 0
  tab.click("Take back")
  expect corners(tab, ".plot.logged .track") == selected
}

// The cactus whose color the ground has at a column.
fn color_at_column(tab: BrowserTab, group: Str, column: F64) -> Int? {
  for index in 0..3 {
    slopes = "{group} .slopes.cactus-{index}"
    for place in 1..=tab.count(css(slopes)) {
      shape = corners(tab, ":nth-child({place} of {slopes})")
      if shape[0].x <= column <= shape[shape.size - 1].x { return index }
    }
  }

  none
}

test "the ground has the color of the cactus that it drains to" {
  set_time_limit(240s)
  tab = open_game()
  open_level(tab, monsoon)
  shot = to_hugo_and_ines
  play(tab, shot)
  world = monsoon.world()
  (land, track) = (Survey(world), world.forecast(shot, 120.0))
  var seen = Set<Int?>()
  for i in 0..track.size by 3 {
    (column, owner) = (track[i].position.x, land.owner(track[i].below()))
    seen.add(owner)
    expect color_at_column(tab, ".plot.logged", column) == owner
    expect color_at_column(tab, ".current", column) == if column <= 70.0 { owner } else { none }
  }

  expect seen.size == 4
}

test "no track can cross a label" {
  set_time_limit(120s)
  tab = open_game()
  play(tab, straight)
  for (width, height) in [(1280, 800), (900, 625), (390, 800)] {
    tab.resize(width, height)
    plot = tab.bounding_box(css(".current svg"))
    for text in ["1,000 m", "2,000 m"] {
      mark = tab.bounding_box(css(".mark", text: text))
      expect plot.x + plot.width < mark.x and mark.x + mark.width < F64(width)
    }

    kept = tab.bounding_box(css(".kept"))
    expect kept.y + kept.height <= plot.y
  }
}

test "an entry and the forecast have separate plots, which say whose they are" {
  set_time_limit(120s)
  tab = open_game()
  open_level(tab, monsoon)
  expect tab.texts(css(".whose")) == ["Forecast"]
  play(tab, to_hugo_and_ines)
  tab.type("Heading", "100")
  expect tab.texts(css(".plot.logged .whose, .forecast .whose")) == ["Entry 1", "Forecast"]
  for (width, height) in [(1280, 800), (1366, 625), (390, 800)] {
    tab.resize(width, height)
    (logged, coming) = (tab.bounding_box(css(".plot.logged")), tab.bounding_box(css(".current")))
    expect logged.x + logged.width < coming.x
      and logged.y == coming.y
      and logged.height == coming.height
    expect (logged.width / 119.0).is_near(coming.width / 72.0, 0.01)
  }

  // The highest track passes under the label.
  tab.type("Height", "2400")
  tab.resize(1366, 625)
  label = tab.bounding_box(css(".current .whose"))
  expect label.y + label.height < tab.bounding_box(css(".current .track")).y

  aim(tab, to_juana)
  tab.click("Send the cloud")
  expect tab.texts(css(".whose")) == ["This cloud"]
  tab.click("Skip ahead")
  expect tab.texts(css(".whose")) == ["Entry 2"] and tab.count(css(".track")) == 1
}
