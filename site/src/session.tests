import test_tabs { BrowserTab, css, wait }
import ./player {
  after_playing, level_tab, message, open_game, play_by_keys, readings, stars, take_back_button,
  tally, totals,
}
import ./samples {
  crosswind, downpour, farthest, first_rain, monsoon, straight, three_passes, to_alma, to_beto,
  to_juana, too_high,
}

with test_tabs

test "taking back a flood restores the water and the aim from before it" {
  set_time_limit(120s)
  tab = open_game()
  expect tab.is_disabled("Take back") and tab.is_disabled("Start over")
  player.play(tab, straight)
  expect message(tab) == "Alma drank 227 from that cloud."
  player.play(tab, downpour)
  expect message(tab) == "That was too much for Alma. Take the cloud back, or start over."
  expect tab.is_disabled("Send the cloud")

  tab.click("Take back")
  expect tally(tab) == "2 of 3 left, 1,000 sent: 227 drunk, 233 soaked in, 540 off the map"
  expect readings(tab) == ["58°", "20%", "1,500 m"]
  tab.click("Take back")
  expect tally(tab) == "3 of 3 left, 0 sent: 0 drunk, 0 soaked in, 0 off the map"
  expect readings(tab) == ["90°", "50%", "1,200 m"]
}

test "the clouds run out, and starting over brings them back" {
  set_time_limit(120s)
  tab = open_game()
  player.play(tab, straight)
  player.play(tab, farthest)
  expect message(tab).starts_with("No water reached a cactus.")
  player.play(tab, farthest)
  expect message(tab).starts_with("That was the last cloud.") and tab.is_disabled("Send the cloud")
  tab.click("Start over")
  expect tally(tab) == "3 of 3 left, 0 sent: 0 drunk, 0 soaked in, 0 off the map"
  expect tab.is_disabled("Take back")
}

test "a cloud that's taken back in the middle of a storm leaves no water behind" {
  set_time_limit(120s)
  tab = open_game()
  tab.click("Send the cloud")
  wait(4s)
  tab.click("Take back")
  wait(2s)
  expect tally(tab) == "3 of 3 left, 0 sent: 0 drunk, 0 soaked in, 0 off the map"
  player.play(tab, straight)
  expect tally(tab) == "2 of 3 left, 1,000 sent: 227 drunk, 233 soaked in, 540 off the map"
}

test "flooding the second cactus loses the level, though the first is still dry" {
  set_time_limit(120s)
  tab = open_game()
  player.open_level(tab, crosswind)
  player.play(tab, Shot { heading: 120, push: 100, height: 1400 })
  expect tally(tab) == "3 of 4 left, 1,000 sent: 0 + 229 drunk, 267 soaked in, 504 off the map"
  expect message(tab) == "That was too much for Elio. Take the cloud back, or start over."
  expect tab.is_disabled("Send the cloud")
}

test "starting over goes back to the first cloud's aim, on ground that's dry again" {
  set_time_limit(120s)
  tab = open_game()
  player.play(tab, farthest)
  player.play(tab, straight)
  tab.click("Start over")
  expect readings(tab) == ["150°", "100%", "2,400 m"]
  expect tab.texts(css(".ledger dd")) == ["0", "0", "0", "0", "0"]
}

test "the cloud's water goes, its entry stays, and the later cloud moves up" {
  set_time_limit(120s)
  tab = after_playing(monsoon, [to_juana, Shot { heading: 30, push: 40, height: 1600 }])
  expect totals(tab) == ["0", "272", "478"] and tab.count(css(".moved")) == 0
  tab.click(take_back_button(1))
  expect tally(tab) == "3 of 4 left, 1,000 sent: 0 + 272 + 0 drunk, 128 soaked in, 600 off the map"
  expect readings(tab) == ["106°", "40%", "1,500 m"]
  expect tab.texts(css(".which, .moved"))
    == ["Cloud 1 of this game", "Logged as cloud 2", "Cloud 1, no longer in the game"]
  expect tab.is_visible(take_back_button(2)) and not tab.is_visible(take_back_button(1))
  expect tab.is_checked("Entry 2") and tab.count(css(".change")) == 0
}

test "taking back an earlier cloud can undo a flood" {
  set_time_limit(120s)
  tab = after_playing(crosswind, [
    Shot { heading: 120, push: 100, height: 1600 },
    Shot { heading: 140, push: 100, height: 1200 },
  ])
  expect tab.texts(css(".gauge.flooded .amount b")) == ["246"]
  tab.click(take_back_button(1))
  expect tally(tab) == "3 of 4 left, 1,000 sent: 0 + 72 drunk, 96 soaked in, 832 off the map"
  expect tab.is_enabled("Send the cloud")
}

test "Take back then goes through the clouds that remain, from the latest" {
  set_time_limit(120s)
  tab = after_playing(first_rain, [
    straight,
    too_high,
    Shot { heading: 30, push: 100, height: 2400 },
  ])
  expect tab.is_visible("0 of 3 left")
  tab.click(take_back_button(2))
  expect tally(tab) == "1 of 3 left, 2,000 sent: 227 drunk, 233 soaked in, 1,540 off the map"
  expect readings(tab) == ["90°", "50%", "2,400 m"]
  tab.click("Take back")
  expect tally(tab) == "2 of 3 left, 1,000 sent: 227 drunk, 233 soaked in, 540 off the map"
  expect readings(tab) == ["30°", "100%", "2,400 m"]
  expect tab.texts(css(".gone .name")) == ["Entry 3", "Entry 2"]
  tab.click("Take back")
  expect tally(tab) == "3 of 3 left, 0 sent: 0 drunk, 0 soaked in, 0 off the map"
}

test "the button waits for the water to stop, and on the latest cloud is just like Take back" {
  set_time_limit(120s)
  var screens = List<Text>()
  tab = open_game()
  for control in [take_back_button(2), "Take back"] {
    tab.reload()
    player.play(tab, straight)
    player.aim(tab, too_high)
    tab.click("Send the cloud")
    wait(1s)
    expect tab.is_disabled(take_back_button(1))
    tab.click("Skip ahead")
    tab.click(control)
    expect tally(tab) == "2 of 3 left, 1,000 sent: 227 drunk, 233 soaked in, 540 off the map"
    screens.push(tab.screen())
  }

  expect screens[0] == screens[1]
}

test "a flood can turn into a win, and Start over then takes the clouds that remain" {
  set_time_limit(120s)
  tab = after_playing(first_rain, [straight, to_alma])
  expect tab.count(css(".gauge.flooded")) == 1 and stars(tab, first_rain) == ""
  tab.click(take_back_button(1))
  expect tally(tab) == "2 of 3 left, 1,000 sent: 368 drunk, 284 soaked in, 348 off the map"
  expect stars(tab, first_rain) == "★★★"
  tab.click("Start over")
  expect tally(tab) == "3 of 3 left, 0 sent: 0 drunk, 0 soaked in, 0 off the map"
  expect readings(tab) == ["64°", "30%", "1,500 m"] and tab.count(css(".gone")) == 2
}

test "a stray arrow key on the levels doesn't cost a level that's half played" {
  set_time_limit(120s)
  tab = open_game()
  player.open_level(tab, crosswind)
  play_by_keys(tab)
  for key in ["right", "left"] { tab.press(key) }
  expect tab.is_visible("3 of 4 left") and tab.is_enabled("Take back")
}

type Moment = aimed | in_flight | rained | flooded | out_of_clouds

// All that the page shows, and the tracks that its side view draws.
fn everything(tab: BrowserTab) -> (Text, Int, Int) {
  (tab.screen(), tab.count(css(".track")), tab.count(css(".rain")))
}

test "a level that isn't won is just as it was left, whatever is done in another meanwhile" {
  set_time_limit(240s)
  tab = open_game()
  for moment in Moment.all {
    tab.press("r")
    match moment {
      :aimed => player.aim(tab, downpour)
      :in_flight => {
        tab.click("Send the cloud")
        wait(2s)
      }
      :rained => player.play(tab, straight)
      :flooded => for shot in [straight, downpour] { player.play(tab, shot) }
      :out_of_clouds => for _ in 0..3 { player.play(tab, farthest) }
    }

    left = everything(tab)
    player.open_level(tab, three_passes)
    tab.press("r")
    player.play(tab, farthest)
    wait(1s)
    player.open_level(tab, first_rain)
    expect everything(tab) == left

    // A cloud that was in the air flies on.
    wait(if moment == :in_flight { 10s } else { 0s })
    expect tab.is_disabled("Skip ahead")
  }
}

test "a level that was won starts afresh, and leaves the focus on the levels" {
  set_time_limit(120s)
  tab = open_game()
  player.play(tab, straight)
  player.open_level(tab, three_passes)
  player.open_level(tab, first_rain)
  player.play(tab, straight)
  tab.click("Next landscape")
  tab.press_in(level_tab(three_passes), "left")
  expect tally(tab) == "3 of 3 left, 0 sent: 0 drunk, 0 soaked in, 0 off the map"
  expect tab.is_focused(level_tab(first_rain))
}

test "Next landscape goes on to a level that's already won, which starts afresh" {
  set_time_limit(120s)
  tab = after_playing(three_passes, [to_beto])
  player.open_level(tab, first_rain)
  player.play(tab, to_alma)
  tab.click("Next landscape")
  expect tab.texts(css(".banner h2")) == ["Three Passes"]
  expect tally(tab) == "3 of 3 left, 0 sent: 0 drunk, 0 soaked in, 0 off the map"
  expect readings(tab) == ["90°", "50%", "1,200 m"] and stars(tab, three_passes) == "★★★"
  expect tab.texts(css(".which")) == ["Cloud 1, no longer in the game"]
}
