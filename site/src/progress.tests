import test_tabs { BrowserTab, becomes_true, css, wait }
import ./player {
  after_playing, message, open_game, open_level, play, readings, take_back_button, tally,
}
import ./samples {
  crosswind, downpour, first_rain, monsoon, straight, to_alma, to_beto, to_dalia, to_elio, too_high,
}

with test_tabs

test "the whole game can be played through" {
  set_time_limit(240s)
  tab = open_game()
  for index, level in levels.all {
    if index > 0 { tab.click("Next landscape") }
    expect tab.texts(css(".banner h2")) == [level.title] and message(tab) == level.advice
    for shot in level.solution { play(tab, shot) }
    expect tab.texts(css(".banner .earned")) == ["★★★"]
  }

  expect not tab.is_visible("Next landscape") and tab.is_visible("Every saguaro has flowered!")
  expect tab.texts(css("[role=tab] .earned")).join("") == "★".repeat(18)
}

test "only the best result is kept, and a reload goes on from the first unfinished level" {
  set_time_limit(120s)
  tab = open_game()
  for _ in 0..2 { play(tab, straight) }
  expect message(tab) == "The desert is in flower, with 2 clouds."
  expect player.stars(tab, first_rain) == "★★"

  tab.click("Start over")
  play(tab, to_alma)
  tab.click("Start over")
  for _ in 0..2 { play(tab, straight) }
  expect tab.texts(css(".banner .earned")) == ["★★"]

  tab.reload()
  expect player.stars(tab, first_rain) == "★★★" and tab.texts(css(".banner h2")) == ["Three Passes"]
}

test "leaving in the middle of a winning flight earns nothing, and starts the other level afresh" {
  set_time_limit(120s)
  tab = open_game()
  player.aim(tab, to_alma)
  tab.click("Send the cloud")
  wait(2s)
  open_level(tab, first_rain)
  expect tab.is_visible("1,000 sent")

  open_level(tab, crosswind)
  wait(2s)
  expect tab.is_visible("0 sent") and tab.is_visible("4 of 4 left") and tab.is_disabled("Take back")
  expect readings(tab) == ["90°", "50%", "1,200 m"] and tab.count(css(".plot.logged .track")) == 0
  expect tab.texts(css(".tag")) == ["Dalia", "Elio"] and player.stars(tab, first_rain) == ""
}

test "winning the last level first leads back to the ones that were skipped" {
  set_time_limit(120s)
  tab = open_game()
  open_level(tab, monsoon)
  for shot in monsoon.solution { play(tab, shot) }
  tab.click("Next landscape")
  expect tab.texts(css(".banner h2")) == ["First Rain"]
}

test "a save that can't be read doesn't stop the game" {
  set_time_limit(120s)
  tab = open_game()
  tab.store(:local, "results", "not a record")
  tab.reload()
  play(tab, to_alma)
  expect player.stars(tab, first_rain) == "★★★"
    and tab.stored(:local, "results.unread") == "not a record"

  // Only a win saves over such text.
  tab.store(:local, "results", "from a newer page")
  expect tab.stored(:local, "results") == "from a newer page"
}

test "a flood earns no stars, though the cactus flowered on the way" {
  set_time_limit(120s)
  tab = open_game()
  play(tab, straight)
  play(tab, downpour)
  expect tab.is_visible("flooded") and player.stars(tab, first_rain) == ""
}

test "a win that's watched to its end is saved, and taking it back keeps the stars" {
  set_time_limit(120s)
  tab = open_game()
  player.aim(tab, to_alma)
  tab.click("Send the cloud")
  expect becomes_true(30s, () => tab.is_visible("flowering"))
  expect player.stars(tab, first_rain) == ""
  expect becomes_true(30s, () => tab.is_visible("Next landscape"))
  tab.click("Take back")
  tab.reload()
  expect player.stars(tab, first_rain) == "★★★"
}

test "two tabs that play at once keep the best of both" {
  set_time_limit(120s)
  (ann, bo) = (open_game(), open_game())
  play(bo, straight)
  bo.click("Send the cloud")
  play(ann, to_alma)
  ann.click("Next landscape")
  play(ann, to_beto)
  bo.click("Skip ahead")
  expect bo.texts(css(".banner .earned")) == ["★★"]
  for tab in [ann, bo] {
    expect levels.all.map(level => player.stars(tab, level)) == ["★★★", "★★★", "", "", "", ""]
  }
}

// Results are saved under the levels' titles, so renaming a level would lose everyone's stars for
// it.
test "results that an earlier visit saved still show their stars" {
  set_time_limit(120s)
  saved = """
    \{"fewest_clouds": \{
      "First Rain": 3, "Three Passes": 2, "The Long Wash": 1,
      "Crosswind": 2, "The Divide": 2, "Monsoon": 4
    }}
    """
  tab = open_game()
  tab.store(:local, "results", saved)
  tab.reload()
  expect levels.all.map(level => player.stars(tab, level)) == ["★", "★★", "★★★", "★★★", "★★", "★"]

  // Their shapes are enough to count them by, without their colors.
  expect tab.texts(css(".stars")) == ["★☆☆", "★★☆", "★★★", "★★★", "★★☆", "★☆☆"]
}

test "a win still counts for this visit when the browser can't save it" {
  set_time_limit(120s)
  tab = open_game()
  tab.set_storage_full(true)
  play(tab, to_alma)
  expect tab.texts(css(".banner .earned")) == ["★★★"] and tab.stored(:local, "results") is none
  tab.click("Next landscape")
  expect tab.texts(css(".banner h2")) == ["Three Passes"]
  expect player.stars(tab, first_rain) == "★★★"
}

// The other tab read the results just before this one's win, so it saves them without that.
test "a win outlasts another tab's save at the same moment" {
  set_time_limit(120s)
  tab = open_game()
  play(tab, to_alma)
  tab.store(:local, "results", `{"fewest_clouds": {"Monsoon": 2}}`)
  tab.reload()
  expect levels.all.map(level => player.stars(tab, level)) == ["★★★", "", "", "", "", "★★★"]
}

test "wins are saved again once there's room, even if another tab has saved meanwhile" {
  set_time_limit(120s)
  tab = open_game()
  tab.set_storage_full(true)
  play(tab, to_alma)
  tab.set_storage_full(false)
  tab.store(:local, "results", `{"fewest_clouds": {"Monsoon": 2}}`)
  tab.click("Next landscape")
  play(tab, to_beto)
  tab.reload()
  expect levels.all.map(level => player.stars(tab, level)) == ["★★★", "★★★", "", "", "", "★★★"]
}

// What can happen to the storage between two wins. A stale save leaves out this tab's results, and
// an unheard one is missed, as it is by a tab that's frozen.
type Upset = room_returns | save | stale_save | unheard_stale_save

// Another tab saves a win of Monsoon, on top of what's stored or of nothing.
fn upset(tab: BrowserTab, kind: Upset) {
  if kind == :room_returns { return }
  found = if kind == :save { tab.stored(:local, "results") } else { none }
  var theirs = found.map(text => json.decode<Results>(text)) else Results {}
  theirs.fewest_clouds["Monsoon"] = 2
  tab.store(:local, "results", json.encode(theirs), is_heard: kind != :unheard_stale_save)
}

test "whatever befalls the storage, no star leaves the screen, and the next win saves them all" {
  set_time_limit(240s)
  (was_full, kind) = (each(false, true), each(Upset.all))
  tab = open_game()
  tab.set_storage_full(was_full)
  play(tab, to_alma)
  tab.set_storage_full(false)
  upset(tab, kind)
  expect player.stars(tab, first_rain) == "★★★"

  // This win is worse than the first, so it can't stand in for it.
  tab.click("Start over")
  for _ in 0..2 { play(tab, straight) }
  saved = json.decode<Results>(tab.stored(:local, "results") else "nothing")
  expect saved.fewest_clouds.get("First Rain") == 1
  expect saved.fewest_clouds.has("Monsoon") == (kind != :room_returns)
}

test "taking back a wasted cloud earns and saves another star" {
  set_time_limit(120s)
  tab = after_playing(first_rain, [too_high, to_alma])
  expect player.stars(tab, first_rain) == "★★"
  tab.click(take_back_button(1))
  expect message(tab) == "The desert is in flower, with 1 cloud."
  expect tab.texts(css(".reward .earned")) == ["★★★"] and player.stars(tab, first_rain) == "★★★"
  expect tally(tab) == "2 of 3 left, 1,000 sent: 368 drunk, 284 soaked in, 348 off the map"
  tab.reload()
  expect player.stars(tab, first_rain) == "★★★"
}

test "a level that's won no longer keeps its stars" {
  set_time_limit(120s)
  tab = after_playing(crosswind, [to_elio, to_dalia])
  expect tab.texts(css(".reward .earned")) == ["★★★"]
  tab.click(take_back_button(1))
  expect tally(tab) == "3 of 4 left, 1,000 sent: 185 + 0 drunk, 58 soaked in, 757 off the map"
  expect tab.is_enabled("Send the cloud") and tab.count(css(".reward")) == 0
  expect player.stars(tab, crosswind) == "★★★"
  tab.reload()
  expect player.stars(tab, crosswind) == "★★★"
}
