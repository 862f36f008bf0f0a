// The keyboard shortcuts.
import test_tabs
import ./player { message, open_game }

with test_tabs

test "the keys do what the help says, even once the focused button is disabled" {
  set_time_limit(120s)
  tab = open_game()
  tab.click("Send the cloud")
  tab.press("s")
  tab.press("f")
  expect message(tab) == "Alma drank 227 from that cloud."
  tab.press_in("Height", "s")
  expect tab.is_visible("2,000 sent")
  tab.press("z")
  expect tab.is_visible("1,000 sent") and message(tab) == "Alma drank 227 from that cloud."
  tab.press("s")
  tab.press("r")
  expect tab.is_visible("0 sent")
}

test "a key that's pressed twice sends one cloud, and one press takes it back" {
  set_time_limit(120s)
  tab = open_game()
  for key in ["s", "s", "z"] { tab.press(key) }
  expect tab.is_visible("0 sent") and tab.is_disabled("Take back")
}

test "no cloud is sent from behind the help" {
  set_time_limit(120s)
  tab = open_game()
  tab.press("?")
  expect tab.is_visible("Make the desert flower")
  tab.press("s")
  tab.press("escape")
  expect not tab.is_visible("Make the desert flower") and tab.is_visible("0 sent")
}
