import test_tabs { BrowserTab, css, wait }
import ./player { message, open_game, readings }

with test_tabs

const straight = Shot { heading: 90, push: 50, height: 1200 }
const downpour = Shot { heading: 58, push: 20, height: 1500 }
const wasted = Shot { heading: 150, push: 100, height: 2400 }

fn standing(tab: BrowserTab) -> List<Text> { tab.texts(css(".clouds-left, .amount b, .sent")) }

test "taking back a flood restores the water and the aim from before it" {
  set_time_limit(120s)
  tab = open_game()
  expect tab.is_disabled("Take back") and tab.is_disabled("Start over")
  player.play(tab, straight)
  expect message(tab) == "Alma drank 227 from that cloud."
  player.play(tab, downpour)
  expect message(tab) == "That was too much for Alma. Take the cloud back, or start over."
  expect tab.is_disabled("Send the cloud")

  tab.click("Take back")
  expect standing(tab) == ["2 of 3 left", "227", "1,000 sent"]
  expect readings(tab) == ["58°", "20%", "1,500 m"]
  tab.click("Take back")
  expect standing(tab) == ["3 of 3 left", "0", "0 sent"]
  expect readings(tab) == ["90°", "50%", "1,200 m"]
}

test "the clouds run out, and starting over brings them back" {
  set_time_limit(120s)
  tab = open_game()
  player.play(tab, straight)
  player.play(tab, wasted)
  expect message(tab).starts_with("No water reached a cactus.")
  player.play(tab, wasted)
  expect message(tab).starts_with("That was the last cloud.") and tab.is_disabled("Send the cloud")
  tab.click("Start over")
  expect standing(tab) == ["3 of 3 left", "0", "0 sent"] and tab.is_disabled("Take back")
}

test "a cloud that's taken back in the middle of a storm leaves no water behind" {
  set_time_limit(120s)
  tab = open_game()
  tab.click("Send the cloud")
  wait(4s)
  tab.click("Take back")
  wait(2s)
  expect standing(tab) == ["3 of 3 left", "0", "0 sent"]
  player.play(tab, straight)
  expect standing(tab) == ["2 of 3 left", "227", "1,000 sent"]
}

test "a double click sends one cloud" {
  set_time_limit(120s)
  tab = open_game()
  tab.double_click("Send the cloud")
  expect standing(tab) == ["2 of 3 left", "0", "1,000 sent"] and tab.is_disabled("Heading")
}

test "flooding the second cactus loses the level, though the first is still dry" {
  set_time_limit(120s)
  tab = open_game()
  player.open_level(tab, 4)
  player.play(tab, Shot { heading: 120, push: 100, height: 1400 })
  expect standing(tab) == ["3 of 4 left", "0", "229", "1,000 sent"]
  expect message(tab) == "That was too much for Elio. Take the cloud back, or start over."
  expect tab.is_disabled("Send the cloud")
}

test "starting over goes back to the first cloud's aim, on ground that's dry again" {
  set_time_limit(120s)
  tab = open_game()
  player.play(tab, wasted)
  player.play(tab, straight)
  tab.click("Start over")
  expect readings(tab) == ["150°", "100%", "2,400 m"]
  expect tab.texts(css(".ledger dd")) == ["0", "0", "0", "0", "0"]
}

test "random play doesn't break the page, or mix up its levels" {
  set_time_limit(240s)
  tab = open_game()
  tab.run_random_steps(40)
}

test "a stray arrow key on the levels doesn't cost a level that's half played" {
  set_time_limit(120s)
  tab = open_game()
  player.open_level(tab, 4)
  for key in ["s", "f", "right", "left"] { tab.press(key) }
  expect tab.is_visible("3 of 4 left") and tab.is_enabled("Take back")
}
