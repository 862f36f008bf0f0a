import test_tabs { css }
import ../player { message, open_game, open_level }
import ../samples { crosswind }

with test_tabs

test "the solution wins, even after a wasted cloud" {
  set_time_limit(120s)
  tab = open_game()
  open_level(tab, crosswind)
  expect tab.is_visible("Win with 2 for three stars")
  tab.click("Send the cloud")
  for button in ["Start over with this aim", "Aim cloud 2"] {
    tab.click("Solution")
    expect tab.texts(css(".recipe"))[1] == "Heading 138°, push 90%, height 1,200 m"
    tab.click(button)
    tab.click("Send the cloud")
    tab.click("Skip ahead")
  }

  expect message(tab) == "The desert is in flower, with 2 clouds."
}

test "the keys do what the help says, even once the focused button is disabled" {
  set_time_limit(120s)
  tab = open_game()
  tab.click("Send the cloud")
  tab.press("s")
  tab.press("f")
  expect message(tab) == "Alma drank 227 from that cloud."
  tab.press_in("Height", "s")
  expect tab.is_visible("2,000 sent")
  tab.press("z")
  expect tab.is_visible("1,000 sent") and message(tab) == "Alma drank 227 from that cloud."
  tab.press("s")
  tab.press("r")
  expect tab.is_visible("0 sent")
}

test "a key that's pressed twice sends one cloud, and one press takes it back" {
  set_time_limit(120s)
  tab = open_game()
  for key in ["s", "s", "z"] { tab.press(key) }
  expect tab.is_visible("0 sent") and tab.is_disabled("Take back")
}

test "no cloud is sent from behind the help" {
  set_time_limit(120s)
  tab = open_game()
  tab.press("?")
  expect tab.is_visible("Make the desert flower")
  tab.press("s")
  tab.press("escape")
  expect not tab.is_visible("Make the desert flower") and tab.is_visible("0 sent")
}

test "the help explains the flight log" {
  set_time_limit(120s)
  tab = open_game()
  tab.click("How to play")
  expect tab.has_text(css("dialog"), "A level keeps 20 entries until you reload")
  expect tab.has_text(css("dialog"), "“Take this cloud back”, in the log, removes any one cloud")
}
