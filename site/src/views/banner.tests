import test_tabs { css }
import ../player { after_playing, open_game, open_level }
import ../rules/cloud { Shot }
import ../samples { monsoon }

with test_tabs

test "the banner names all three cactuses that drank, and the entry has the rest of the water" {
  set_time_limit(120s)
  tab = after_playing(monsoon, [Shot { heading: 40, push: 70, height: 1200 }])
  expect player.message(tab)
    == "Hugo drank 173 and Inés drank 326 and Juana drank 22 from that cloud."
  expect tab.texts(css(".share > :nth-child(2)"))
    == ["207 on slopes", "475 on slopes", "93 on slopes"]
  expect tab.texts(css(".places")) == ["388 soaked in, 91 ran off, 0 carried off"]
}

test "the vanes show how the wind turns" {
  set_time_limit(120s)
  tab = open_game()
  open_level(tab, monsoon)
  expect tab.texts(css(".vane")) == ["Wind at sea 58°", "Inland 127°"]
}
