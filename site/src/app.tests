import test_tabs { css }
import ./player { message, open_game, play, stars, totals }
import ./rules/cloud { Shot }
import ./samples { first_rain }

with test_tabs

test "the README's example wins the first level" {
  set_time_limit(120s)
  tab = open_game()
  expect tab.texts(css(".banner h2, .amount")) == ["First Rain", "0 of 300–600"]
  for button in ["Send the cloud", "Skip ahead"] { tab.click(button) }
  expect message(tab) == "Alma drank 227 from that cloud."
  tab.click("Take back")
  play(tab, Shot { heading: 64, push: 30, height: 1500 })
  expect totals(tab) == ["368"] and message(tab) == "The desert is in flower, with 1 cloud."
  expect stars(tab, first_rain) == "★★★"
  tab.click("Next landscape")
  expect tab.texts(css(".banner h2")) == ["Three Passes"]
}

test "random play doesn't break the page, or mix up its levels" {
  set_time_limit(240s)
  tab = open_game()
  tab.run_random_steps(40)
}
