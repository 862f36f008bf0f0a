// Taking a cloud back from the flight log, as a player does it.
import test_tabs { BrowserTab, css, wait }
import ./player {
  after_playing, aim, message, open_game, open_touch_screen, play, readings, standings, stars,
  take_back_button, tally, totals,
}
import ./rules/cloud { Shot }
import ./samples {
  crosswind, first_rain, monsoon, straight, to_alma, to_dalia, to_elio, to_juana, too_high,
}

with test_tabs

test "taking back a wasted cloud earns and saves another star" {
  set_time_limit(120s)
  tab = after_playing(first_rain, [too_high, to_alma])
  expect stars(tab, first_rain) == "★★"
  tab.click(take_back_button(1))
  expect message(tab) == "The desert is in flower, with 1 cloud."
  expect tab.texts(css(".reward .earned")) == ["★★★"] and stars(tab, first_rain) == "★★★"
  expect tally(tab) == "2 of 3 left, 1,000 sent: 368 drunk, 284 soaked in, 348 off the map"
  tab.reload()
  expect stars(tab, first_rain) == "★★★"
}

test "the cloud's water goes, its entry stays, and the later cloud moves up" {
  set_time_limit(120s)
  tab = after_playing(monsoon, [to_juana, Shot { heading: 30, push: 40, height: 1600 }])
  expect totals(tab) == ["0", "272", "478"] and tab.count(css(".moved")) == 0
  tab.click(take_back_button(1))
  expect tally(tab) == "3 of 4 left, 1,000 sent: 0 + 272 + 0 drunk, 128 soaked in, 600 off the map"
  expect readings(tab) == ["106°", "40%", "1,500 m"]
  expect tab.texts(css(".which, .moved"))
    == ["Cloud 1 of this game", "Logged as cloud 2", "Cloud 1, no longer in the game"]
  expect tab.is_visible(take_back_button(2)) and not tab.is_visible(take_back_button(1))
  expect tab.is_checked("Entry 2") and tab.count(css(".change")) == 0
}

test "taking back an earlier cloud can undo a flood" {
  set_time_limit(120s)
  tab = after_playing(crosswind, [
    Shot { heading: 120, push: 100, height: 1600 },
    Shot { heading: 140, push: 100, height: 1200 },
  ])
  expect tab.texts(css(".gauge.flooded .amount b")) == ["246"]
  tab.click(take_back_button(1))
  expect tally(tab) == "3 of 4 left, 1,000 sent: 0 + 72 drunk, 96 soaked in, 832 off the map"
  expect tab.is_enabled("Send the cloud")
}

test "a level that's won no longer keeps its stars" {
  set_time_limit(120s)
  tab = after_playing(crosswind, [to_elio, to_dalia])
  expect tab.texts(css(".reward .earned")) == ["★★★"]
  tab.click(take_back_button(1))
  expect tally(tab) == "3 of 4 left, 1,000 sent: 185 + 0 drunk, 58 soaked in, 757 off the map"
  expect tab.is_enabled("Send the cloud") and tab.count(css(".reward")) == 0
  expect stars(tab, crosswind) == "★★★"
  tab.reload()
  expect stars(tab, crosswind) == "★★★"
}

test "Take back then goes through the clouds that remain, from the latest" {
  set_time_limit(120s)
  tab = after_playing(first_rain, [
    straight,
    too_high,
    Shot { heading: 30, push: 100, height: 2400 },
  ])
  expect tab.is_visible("0 of 3 left")
  tab.click(take_back_button(2))
  expect tally(tab) == "1 of 3 left, 2,000 sent: 227 drunk, 233 soaked in, 1,540 off the map"
  expect readings(tab) == ["90°", "50%", "2,400 m"]
  tab.click("Take back")
  expect tally(tab) == "2 of 3 left, 1,000 sent: 227 drunk, 233 soaked in, 540 off the map"
  expect readings(tab) == ["30°", "100%", "2,400 m"]
  expect tab.texts(css(".gone .name")) == ["Entry 3", "Entry 2"]
  tab.click("Take back")
  expect tally(tab) == "3 of 3 left, 0 sent: 0 drunk, 0 soaked in, 0 off the map"
}

test "the button waits for the water to stop, and on the latest cloud is just like Take back" {
  set_time_limit(120s)
  var screens = List<Text>()
  tab = open_game()
  for control in [take_back_button(2), "Take back"] {
    tab.reload()
    play(tab, straight)
    aim(tab, too_high)
    tab.click("Send the cloud")
    wait(1s)
    expect tab.is_disabled(take_back_button(1))
    tab.click("Skip ahead")
    tab.click(control)
    expect tally(tab) == "2 of 3 left, 1,000 sent: 227 drunk, 233 soaked in, 540 off the map"
    screens.push(tab.screen())
  }

  expect screens[0] == screens[1]
}

test "a flood can turn into a win, and Start over then takes the clouds that remain" {
  set_time_limit(120s)
  tab = after_playing(first_rain, [straight, to_alma])
  expect tab.count(css(".gauge.flooded")) == 1 and stars(tab, first_rain) == ""
  tab.click(take_back_button(1))
  expect tally(tab) == "2 of 3 left, 1,000 sent: 368 drunk, 284 soaked in, 348 off the map"
  expect stars(tab, first_rain) == "★★★"
  tab.click("Start over")
  expect tally(tab) == "3 of 3 left, 0 sent: 0 drunk, 0 soaked in, 0 off the map"
  expect readings(tab) == ["64°", "30%", "1,500 m"] and tab.count(css(".gone")) == 2
}

test "a cloud that now falls on dry ground says so, and its entry's figures stay" {
  set_time_limit(120s)
  tab = after_playing(first_rain, [straight, straight])
  figures = css(".entry:first-child :is(.share > :not(:last-child), .places)")
  logged = tab.texts(figures)
  expect logged[2] == "drank 288" and tab.count(css(".change")) == 0
  expect standings(tab, 2) == ["flowering"]
  tab.click(take_back_button(1))
  expect tally(tab) == "2 of 3 left, 1,000 sent: 227 drunk, 233 soaked in, 540 off the map"
  expect tab.texts(figures) == logged
  expect standings(tab, 2) == ["73 short"]
  expect message(tab) == "Alma drank 227 from that cloud."
  note = "Now, on drier ground: Alma drank 227, 233 soaked in, 479 ran off."
  expect tab.texts(css(".change")) == [note]

  // The next cloud's entry starts from the game as it is now.
  play(tab, straight)
  expect tab.texts(figures) == logged and tab.texts(css(".change")) == [note]
  expect standings(tab, 3) == ["flowering"]
  expect tab.texts(css(".which"))[..2] == ["Cloud 2 of this game", "Cloud 1 of this game"]
  tab.click("Start over")
  expect tab.count(css(".change, .moved")) == 0
}

test "an entry doesn't call a cactus flowering once the cloud that watered it has gone" {
  set_time_limit(120s)
  tab = after_playing(monsoon, [to_juana, Shot { heading: 30, push: 40, height: 1600 }])
  expect standings(tab, 2) == ["200 short", "flowering", "flowering"]
  tab.click(take_back_button(1))
  expect standings(tab, 2) == ["200 short", "flowering", "440 short"]
  expect tab.count(css(".entry:first-child .flowering")) == 1 and tab.count(css(".change")) == 0
  expect standings(tab, 1) == ["200 short", "250 short", "flowering"]
}

test "an entry counts no later cloud, and goes back to what was logged when it leaves the game" {
  set_time_limit(120s)
  tab = after_playing(crosswind, [
    Shot { heading: 120, push: 100, height: 1600 },
    Shot { heading: 140, push: 100, height: 1200 },
  ])
  expect standings(tab, 2) == ["140 short", "26 over"]
  tab.click(take_back_button(1))
  expect standings(tab, 2) == ["140 short", "48 short"]
  play(tab, to_dalia)
  expect standings(tab, 3) == ["flowering", "48 short"]
  expect standings(tab, 2) == ["140 short", "48 short"]
  tab.click("Start over")
  expect standings(tab, 2) == ["140 short", "26 over"]
  expect standings(tab, 3) == ["flowering", "48 short"]
}

test "only an entry's standings follow the game, and its other figures stay as logged" {
  set_time_limit(120s)
  tab = after_playing(first_rain, [
    Shot { heading: 100, push: 40, height: 1500 },
    Shot { heading: 70, push: 50, height: 1300 },
  ])
  expect tab.count(css(".reward")) == 1 and standings(tab, 2) == ["flowering"]
  tab.click(take_back_button(1))
  expect totals(tab) == ["271"]
  expect tab.texts(css(".entry:first-child .share > *"))
    == ["Alma", "360 on slopes", "drank 293", "29 short"]
  expect tab.texts(css(".change"))
    == ["Now, on drier ground: Alma drank 271, 309 soaked in, 420 ran off."]
}

test "the keys reach the button, and keep their place when it goes" {
  set_time_limit(120s)
  tab = after_playing(first_rain, [straight, too_high, too_high])
  tab.resize(1280, 800)
  expect tab.bounding_box(css(".map")).width == 960.0
  tab.focus("Entry 3")
  for key in ["tab", "tab"] { tab.press(key) }
  expect tab.is_focused(take_back_button(2))
  tab.press("enter")
  expect tab.texts(css(".gone .name")) == ["Entry 2"] and tab.is_focused(css(".gone"))
  for key in ["tab", "tab", "tab", "space"] { tab.press(key) }
  expect tab.texts(css(".gone .name")) == ["Entry 2", "Entry 1"]
  controls = tab.bounding_box(css(".controls"))
  expect controls.y >= 0.0 and tab.bounding_box(css(".map")).width == 960.0
}

test "a finger can take a cloud back" {
  set_time_limit(120s)
  tab = open_touch_screen(390, 800)
  for shot in [too_high, straight] { play(tab, shot) }
  expect tab.bounding_box(take_back_button(1)).height >= 32.0
  tab.tap(take_back_button(1))
  expect tally(tab) == "2 of 3 left, 1,000 sent: 227 drunk, 233 soaked in, 540 off the map"
  expect not tab.overflows_horizontally(css("html"))
}
