const calm = Wind { coast: Vector {}, inland: Vector {} }

fn after_drifting(shot: Shot, wind: Wind, ticks: Int) -> Vector {
  var cloud = Cloud(Vector {}, shot)
  for _ in 0..ticks { cloud.drift(wind) }
  cloud.position
}

test "a heading is a compass bearing, and the push adds to the wind" {
  wind = Wind { coast: Vector { x: 0.5 }, inland: Vector { y: 9.0 } }
  position = after_drifting(Shot { heading: 30, push: 100, height: 1000 }, wind, 1)
  expect position.x.is_near(1.25, 0.001) and position.y.is_near(-1.299, 0.001)
}

test "a push dies away" {
  // The whole of it is 0.75 / (1 - 0.978) cells.
  expect after_drifting(Shot { heading: 90, push: 50, height: 1000 }, calm, 900).x
    .is_near(34.09, 0.01)
}

test "the wind is half turned in the middle of the map" {
  wind = Wind { coast: Vector { x: 1.0 }, inland: Vector { y: 1.0 } }
  expect wind.at(Vector { x: 60.0, y: 3.0 }) == Vector { x: 0.5, y: 0.5 }
}

test "a cloud sinks slowly over low ground, and keeps its water" {
  var cloud = Cloud(Vector {}, Shot { heading: 90, push: 50, height: 1000 })
  cloud.pass_over(500)
  expect cloud.altitude == 996
  expect cloud.shed() == 0
}

test "a ridge wrings out a unit for every meter of lift, and its far side wrings out none" {
  var cloud = Cloud(Vector {}, Shot { heading: 90, push: 50, height: 1000 })
  cloud.pass_over(1110)
  expect (cloud.altitude, cloud.droplets, cloud.vapor) == (1210, 210, 790)
  cloud.pass_over(600)
  expect (cloud.altitude, cloud.droplets) == (1188, 210)
  expect cloud.shed() == 30
  expect cloud.shed() == 26
}
