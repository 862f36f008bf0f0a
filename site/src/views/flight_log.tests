import test_tabs { BrowserTab, css, wait }
import ../player {
  add_entries, after_playing, aim, entry_names, message, open_game, open_level, open_touch_screen,
  play, play_by_keys, readings, standings, stars, take_back_button, tally, totals,
}
import ../rules/cloud { Shot }
import ../samples {
  crosswind, first_rain, monsoon, straight, three_passes, to_alma, to_dalia, to_elio,
  to_hugo_and_ines, to_juana, too_high,
}

with test_tabs

// All that an entry says, where the top one is at place 1.
fn entry_at(tab: BrowserTab, place: Int) -> Text {
  parts = ".name, .aim, .which, .share > *, p"
  tab.texts(css(".entry:nth-child({place}) :is({parts})")).join(" | ")
}

test "each cloud gets an entry for its own water, which a later cloud doesn't change" {
  set_time_limit(120s)
  tab = open_game()
  expect tab.has_text(css(".log"), "Each cloud that you send is noted here")
  play(tab, straight)
  first = "Entry 1 | 90° / 50% / 1,200 m | Cloud 1 of this game"
    + " | Alma | 294 on slopes | drank 227 | 73 short | 233 soaked in, 479 ran off, 61 carried off"
  expect entry_at(tab, 1) == first
  expect not tab.has_text(css(".log"), "Each cloud that you send is noted here")

  play(tab, straight)
  expect entry_at(tab, 1)
    == "Entry 2 | 90° / 50% / 1,200 m | Cloud 2 of this game"
      + " | Alma | 294 on slopes | drank 288 | flowering | 14 soaked in, 637 ran off, 61 carried off"
  expect entry_at(tab, 2) == first

  tab.click("Take back")
  expect tab.texts(css(".gone .name")) == ["Entry 2"]
  tab.click("Start over")
  expect tab.texts(css(".gone .name")) == ["Entry 2", "Entry 1"]
}

test "an entry says how far over or short each cactus was" {
  set_time_limit(120s)
  tab = open_game()
  open_level(tab, crosswind)
  play(tab, Shot { heading: 120, push: 100, height: 1400 })
  expect tab.texts(css(".share.cactus-1 > *")) == ["Elio", "299 on slopes", "drank 229", "9 over"]
  expect tab.texts(css(".share.cactus-0 > :last-child")) == ["140 short"]

  // No cloud can be aimed after a flood.
  expect tab.is_disabled("Use this aim, from entry 1")
  tab.click("Take back")
  expect tab.is_enabled("Use this aim, from entry 1")
}

test "a cloud that never rained says so, and keeps its entry when it's taken back" {
  set_time_limit(120s)
  tab = open_game()
  play(tab, too_high)
  reason = "No water reached a cactus. 1,000 units never fell."
  expect message(tab) == reason
  tab.click("Take back")
  expect tab.texts(css(".sent, .clouds-left")) == ["3 of 3 left", "0 sent"]
  expect entry_at(tab, 1)
    == "Entry 1 | 90° / 50% / 2,400 m | Cloud 1, no longer in the game"
      + " | Alma | 0 on slopes | drank 0 | 300 short | 0 soaked in, 0 ran off, 1,000 carried off"
      + " | {reason}"
  expect message(tab).starts_with("Drag on the map to aim.")
}

test "a miss that did rain on the slopes says that dry ground took it" {
  set_time_limit(120s)
  tab = open_game()
  open_level(tab, three_passes)
  play(tab, straight)
  reason = "No water reached a cactus. 991 units landed on no cactus's slopes."
    + " Dry ground took the 9 that landed on Beto's slopes."
  expect message(tab) == reason
  expect entry_at(tab, 1)
    == "Entry 1 | 90° / 50% / 1,200 m | Cloud 1 of this game"
      + " | Beto | 9 on slopes | drank 0 | 420 short | 118 soaked in, 882 ran off, 0 carried off"
      + " | {reason}"

  // The banner goes by the game's latest cloud, and not by the newest entry.
  play(tab, Shot { ..too_high, heading: 150 })
  expect message(tab) == "No water reached a cactus. 1,000 units never fell."
  tab.click("Take back")
  expect message(tab) == reason

  // With no cloud left to send, only the entry says why.
  for _ in 0..2 { play(tab, straight) }
  expect message(tab) == "That was the last cloud. Take it back, or start over."
  expect tab.count(css(".miss")) == 4
}

test "a cloud gets no entry until its water stops, and then only on its own level" {
  set_time_limit(240s)
  tab = open_game()
  tab.click("Send the cloud")
  wait(2s)
  tab.click("Take back")
  expect entry_names(tab).is_empty()

  tab.click("Send the cloud")
  wait(1s)
  open_level(tab, three_passes)
  wait(10s)
  expect entry_names(tab).is_empty()
  open_level(tab, first_rain)
  expect entry_names(tab).is_empty()
  wait(10s)
  expect entry_names(tab) == ["Entry 1"] and tab.has_text(css(".entry"), "drank 227")
  open_level(tab, three_passes)
  expect entry_names(tab).is_empty()
}

test "a full log keeps the present game's entry, and leaves the map and the controls alone" {
  set_time_limit(400s)
  tab = open_game()
  tab.resize(1280, 800)
  open_level(tab, monsoon)
  play(tab, to_hugo_and_ines)
  aim(tab, too_high)
  add_entries(tab, 25)
  expect entry_names(tab) == List.filled_by(19, i => "Entry {26 - i}") + ["Entry 1"]
  expect tab.texts(css(".entry:not(.gone) .name")) == ["Entry 1"]
  expect tab.bounding_box(css(".map")).width == 960.0
  for part in [".controls", ".ledger", ".log", ".entry:first-child"] {
    box = tab.bounding_box(css(part))
    expect box.y >= 0.0 and box.y + box.height <= 800.0
  }

  // The next entry comes into view, however far down the player had scrolled.
  top = tab.bounding_box(css(".entry:first-child")).y
  tab.scroll_by(css(".log ol"), 0.0, 900.0)
  expect tab.bounding_box(css(".entry:first-child")).y < top - 800.0
  play_by_keys(tab)
  expect tab.bounding_box(css(".entry:first-child")).y == top
}

test "a level's log outlasts its win, but not a reload" {
  set_time_limit(120s)
  tab = open_game()
  play(tab, to_alma)
  expect tab.texts(css(".which")) == ["Cloud 1 of this game"]
  open_level(tab, three_passes)
  open_level(tab, first_rain)
  expect tab.is_visible("3 of 3 left") and readings(tab) == ["90°", "50%", "1,200 m"]
  expect tab.texts(css(".which")) == ["Cloud 1, no longer in the game"]
  expect tab.has_text(css(".gone"), "drank 368")

  tab.reload()
  open_level(tab, first_rain)
  expect entry_names(tab).is_empty()
  expect stars(tab, first_rain) == "★★★"
}

test "clouds that move up twice show where they are now, and where they were logged" {
  set_time_limit(120s)
  tab = after_playing(crosswind, [too_high, too_high, to_dalia, to_elio])
  expect tab.texts(css(".reward .earned")) == ["★"]
  for entry in [1, 2] { tab.click(take_back_button(entry)) }
  expect message(tab) == "The desert is in flower, with 2 clouds."
  expect tab.texts(css(".reward .earned")) == ["★★★"] and totals(tab) == ["185", "185"]
  expect tab.texts(css(".entry:not(.gone) :is(.name, .which, .moved)")) == [
    "Entry 4", "Cloud 2 of this game", "Logged as cloud 4",
    "Entry 3", "Cloud 1 of this game", "Logged as cloud 3",
  ]
  expect tab.count(css(".change")) == 0
}

test "a cloud that now falls on dry ground says so, and its entry's figures stay" {
  set_time_limit(120s)
  tab = after_playing(first_rain, [straight, straight])
  figures = css(".entry:first-child :is(.share > :not(:last-child), .places)")
  logged = tab.texts(figures)
  expect logged[2] == "drank 288" and tab.count(css(".change")) == 0
  expect standings(tab, 2) == ["flowering"]
  tab.click(take_back_button(1))
  expect tally(tab) == "2 of 3 left, 1,000 sent: 227 drunk, 233 soaked in, 540 off the map"
  expect tab.texts(figures) == logged
  expect standings(tab, 2) == ["73 short"]
  expect message(tab) == "Alma drank 227 from that cloud."
  note = "Now, on drier ground: Alma drank 227, 233 soaked in, 479 ran off."
  expect tab.texts(css(".change")) == [note]

  // The next cloud's entry starts from the game as it is now.
  play(tab, straight)
  expect tab.texts(figures) == logged and tab.texts(css(".change")) == [note]
  expect standings(tab, 3) == ["flowering"]
  expect tab.texts(css(".which"))[..2] == ["Cloud 2 of this game", "Cloud 1 of this game"]
  tab.click("Start over")
  expect tab.count(css(".change, .moved")) == 0
}

test "an entry doesn't call a cactus flowering once the cloud that watered it has gone" {
  set_time_limit(120s)
  tab = after_playing(monsoon, [to_juana, Shot { heading: 30, push: 40, height: 1600 }])
  expect standings(tab, 2) == ["200 short", "flowering", "flowering"]
  tab.click(take_back_button(1))
  expect standings(tab, 2) == ["200 short", "flowering", "440 short"]
  expect tab.count(css(".entry:first-child .flowering")) == 1 and tab.count(css(".change")) == 0
  expect standings(tab, 1) == ["200 short", "250 short", "flowering"]
}

test "an entry counts no later cloud, and goes back to what was logged when it leaves the game" {
  set_time_limit(120s)
  tab = after_playing(crosswind, [
    Shot { heading: 120, push: 100, height: 1600 },
    Shot { heading: 140, push: 100, height: 1200 },
  ])
  expect standings(tab, 2) == ["140 short", "26 over"]
  tab.click(take_back_button(1))
  expect standings(tab, 2) == ["140 short", "48 short"]
  play(tab, to_dalia)
  expect standings(tab, 3) == ["flowering", "48 short"]
  expect standings(tab, 2) == ["140 short", "48 short"]
  tab.click("Start over")
  expect standings(tab, 2) == ["140 short", "26 over"]
  expect standings(tab, 3) == ["flowering", "48 short"]
}

test "only an entry's standings follow the game, and its other figures stay as logged" {
  set_time_limit(120s)
  tab = after_playing(first_rain, [
    Shot { heading: 100, push: 40, height: 1500 },
    Shot { heading: 70, push: 50, height: 1300 },
  ])
  expect tab.count(css(".reward")) == 1 and standings(tab, 2) == ["flowering"]
  tab.click(take_back_button(1))
  expect totals(tab) == ["271"]
  expect tab.texts(css(".entry:first-child .share > *"))
    == ["Alma", "360 on slopes", "drank 293", "29 short"]
  expect tab.texts(css(".change"))
    == ["Now, on drier ground: Alma drank 271, 309 soaked in, 420 ran off."]
}

test "an entry's standings hold still while a later cloud's water is drunk" {
  set_time_limit(120s)
  tab = after_playing(first_rain, [straight])
  tab.click("Send the cloud")
  var seen = totals(tab)
  for _ in 0..40 {
    wait(250ms)
    seen += totals(tab)
    expect standings(tab, 1) == ["73 short"]
  }

  expect tab.is_disabled("Skip ahead") and entry_names(tab) == ["Entry 2", "Entry 1"]
  expect seen.first() == "227" and seen.last() == "515"
  expect seen == seen.sorted() and Set.of(seen).size > 2
}

fn selected(tab: BrowserTab) -> List<Text> { tab.texts(css(".entry:has(:checked).selected .name")) }

// All that the page shows of the water, the clouds left and the stars.
fn stakes(tab: BrowserTab) -> List<Text> {
  tab.texts(css(".gauge, .ledger, .clouds-left, .earned"))
}

test "one entry is selected, by pointer or keyboard, and that changes nothing else" {
  set_time_limit(240s)
  tab = open_game()
  tab.resize(1366, 625)
  for shot in [straight, too_high] { play(tab, shot) }
  before = (stakes(tab), readings(tab), message(tab))
  expect selected(tab) == ["Entry 2"]
  tab.point_at(css(".entry:last-child"), 200.0, 100.0)
  tab.pointer_down()
  tab.pointer_up()
  expect selected(tab) == ["Entry 1"]
  tab.press("up")
  expect selected(tab) == ["Entry 2"]
  tab.press("down")
  expect selected(tab) == ["Entry 1"] and (stakes(tab), readings(tab), message(tab)) == before

  open_level(tab, three_passes)
  play(tab, too_high)
  open_level(tab, first_rain)
  expect selected(tab) == ["Entry 1"]

  // The game's keys still work from the log.
  for key in ["s", "f"] { tab.press_in("Entry 1", key) }
  expect selected(tab) == ["Entry 3"]
}

test "an entry's aim can be used again, and then does better on damp ground" {
  set_time_limit(240s)
  tab = open_game()
  open_level(tab, monsoon)
  play(tab, to_juana)
  tab.click("Take back")
  play(tab, to_hugo_and_ines)
  first = "Entry 1 | 106° / 40% / 1,500 m | Cloud 1, no longer in the game"
    + " | Hugo | 0 on slopes | drank 0 | 200 short | Inés | 0 on slopes | drank 0 | 250 short"
    + " | Juana | 548 on slopes | drank 478 | flowering | 133 soaked in, 389 ran off, 0 carried off"
  expect entry_at(tab, 2) == first
  expect entry_at(tab, 1)
    == "Entry 2 | 48° / 80% / 1,400 m | Cloud 1 of this game"
      + " | Hugo | 314 on slopes | drank 289 | flowering | Inés | 394 on slopes | drank 335 | flowering"
      + " | Juana | 57 on slopes | drank 0 | 440 short | 220 soaked in, 83 ran off, 73 carried off"

  before = stakes(tab)
  tab.click("Use this aim, from entry 1")
  expect ["Heading", "Push", "Height"].map(slider => tab.value(slider)) == ["106", "40", "1500"]
  expect stakes(tab) == before and selected(tab) == ["Entry 2"]

  tab.click("Send the cloud")
  expect tab.is_disabled("Use this aim, from entry 1")
  tab.click("Skip ahead")
  expect entry_at(tab, 1)
    == "Entry 3 | 106° / 40% / 1,500 m | Cloud 2 of this game"
      + " | Hugo | 0 on slopes | drank 0 | flowering | Inés | 0 on slopes | drank 0 | flowering"
      + " | Juana | 548 on slopes | drank 497 | flowering | 114 soaked in, 389 ran off, 0 carried off"
  expect tab.texts(css(".reward .earned")) == ["★★★"] and entry_at(tab, 3) == first
  expect tab.is_disabled("Use this aim, from entry 1")
}

test "taking a cloud back restores its own aim, whichever was used since" {
  set_time_limit(120s)
  tab = open_game()
  for shot in [straight, too_high] { play(tab, shot) }
  tab.click("Use this aim, from entry 1")
  expect readings(tab) == ["90°", "50%", "1,200 m"]
  tab.click("Take back")
  expect readings(tab) == ["90°", "50%", "2,400 m"]
}

test "the keys bring a whole entry into view, and each level's entries keep their own cactuses" {
  set_time_limit(240s)
  tab = open_game()
  tab.resize(1280, 800)
  play(tab, straight)
  open_level(tab, monsoon)
  aim(tab, to_hugo_and_ines)
  add_entries(tab, 3)
  list = tab.bounding_box(css(".log ol"))
  tab.focus("Entry 3")
  for key in ["down", "down", "up", "up"] {
    tab.press(key)
    entry = tab.bounding_box(css(".entry.selected"))
    expect entry.y >= list.y - 1.0 and entry.y + entry.height <= list.y + list.height + 1.0
  }

  open_level(tab, first_rain)
  expect tab.texts(css(".share > *")) == ["Alma", "294 on slopes", "drank 227", "73 short"]
}

test "the keys reach the button, and keep their place when it goes" {
  set_time_limit(120s)
  tab = after_playing(first_rain, [straight, too_high, too_high])
  tab.resize(1280, 800)
  expect tab.bounding_box(css(".map")).width == 960.0
  tab.focus("Entry 3")
  for key in ["tab", "tab"] { tab.press(key) }
  expect tab.is_focused(take_back_button(2))
  tab.press("enter")
  expect tab.texts(css(".gone .name")) == ["Entry 2"] and tab.is_focused(css(".gone"))
  for key in ["tab", "tab", "tab", "space"] { tab.press(key) }
  expect tab.texts(css(".gone .name")) == ["Entry 2", "Entry 1"]
  controls = tab.bounding_box(css(".controls"))
  expect controls.y >= 0.0 and tab.bounding_box(css(".map")).width == 960.0
}

test "a finger can take a cloud back" {
  set_time_limit(120s)
  tab = open_touch_screen(390, 800)
  for shot in [too_high, straight] { play(tab, shot) }
  expect tab.bounding_box(take_back_button(1)).height >= 32.0
  tab.tap(take_back_button(1))
  expect tally(tab) == "2 of 3 left, 1,000 sent: 227 drunk, 233 soaked in, 540 off the map"
  expect not tab.overflows_horizontally(css("html"))
}
