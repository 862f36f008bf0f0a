import test_tabs { css, wait }
import ../player {
  after_playing, aim, entry_names, message, open_game, open_level, readings, stars, tally,
}
import ../samples { crosswind, straight, to_dalia }

with test_tabs

test "the solution wins, even after a wasted cloud" {
  set_time_limit(120s)
  tab = open_game()
  open_level(tab, crosswind)
  expect tab.is_visible("Win with 2 for three stars")
  tab.click("Send the cloud")
  for button in ["Start over with this aim", "Aim cloud 2"] {
    tab.click("Solution")
    expect tab.texts(css(".recipe"))[1] == "Heading 138°, push 90%, height 1,200 m"
    tab.click(button)
    tab.click("Send the cloud")
    tab.click("Skip ahead")
  }

  expect message(tab) == "The desert is in flower, with 2 clouds."
  expect stars(tab, crosswind) == "★★★"
}

test "after a flood, Solution can only start over" {
  set_time_limit(120s)
  tab = after_playing(crosswind, [to_dalia, to_dalia])
  expect tab.texts(css(".gauge.flooded :is(strong, b)")) == ["Dalia", "427"]
  tab.click("Solution")
  expect tab.is_disabled("Aim cloud 2")
  tab.click("Start over with this aim")
  expect tally(tab) == "4 of 4 left, 0 sent: 0 + 0 drunk, 0 soaked in, 0 off the map"
  expect readings(tab) == ["42°", "40%", "1,700 m"]
  expect tab.texts(css(".which"))
    == ["Cloud 2, no longer in the game", "Cloud 1, no longer in the game"]
}

test "while a cloud flies, Solution can only start over, and that cloud gets no entry" {
  set_time_limit(120s)
  tab = open_game()
  open_level(tab, crosswind)
  aim(tab, straight)
  tab.click("Send the cloud")
  wait(1s)
  tab.click("Solution")
  expect tab.is_disabled("Aim cloud 2") and message(tab) == "The cloud is on its way."
  tab.click("Start over with this aim")
  wait(10s)
  expect tab.is_visible("4 of 4 left") and readings(tab) == ["42°", "40%", "1,700 m"]
  expect entry_names(tab).is_empty()
}

test "the help explains the flight log" {
  set_time_limit(120s)
  tab = open_game()
  tab.click("How to play")
  expect tab.has_text(css("dialog"), "A level keeps 20 entries until you reload")
  expect tab.has_text(css("dialog"), "“Take this cloud back”, in the log, removes any one cloud")
}
