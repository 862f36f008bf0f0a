// Steps and questions that the page tests share.
import test_tabs { BrowserTab, TestColor, css, open_blank_tab, open_tab }
import ./levels { Level }
import ./picture/camera
import ./rules/cloud { Shot }
import ./rules/grid { Vector }

pub fn open_game() -> BrowserTab {
  tab = open_tab("/")
  tab.set_frame_rate(4)
  tab
}

pub fn open_touch_screen(width: Int, height: Int) -> BrowserTab {
  tab = open_blank_tab()
  tab.add_touch_screen()
  tab.resize(width, height)
  tab.visit("/")
  tab.set_frame_rate(4)
  tab
}

pub fn after_playing(level: Level, shots: [Shot]) -> BrowserTab {
  tab = open_game()
  open_level(tab, level)
  for shot in shots { play(tab, shot) }
  tab
}

pub fn open_level(tab: BrowserTab, level: Level) { tab.click(level_tab(level)) }

pub fn level_tab(level: Level) -> Text { css(tab_selector(level)) }

fn tab_selector(level: Level) -> Text {
  index = levels.all.find_where(other => other.title == level.title) else panic("no such level")
  "[role=tab]:nth-child({index + 1})"
}

pub fn aim(tab: BrowserTab, shot: Shot) {
  tab.type("Heading", "{shot.heading}")
  tab.type("Push", "{shot.push}")
  tab.type("Height", "{shot.height}")
}

// Sends a cloud, and skips to when its water has stopped.
pub fn play(tab: BrowserTab, shot: Shot) {
  aim(tab, shot)
  tab.click("Send the cloud")
  tab.click("Skip ahead")
}

// Plays the present aim. The keys leave the focus and the scrolling as they are.
pub fn play_by_keys(tab: BrowserTab) {
  for key in ["s", "f"] { tab.press(key) }
}

// Plays the present aim and takes it back, once for each entry.
pub fn add_entries(tab: BrowserTab, count: Int) {
  for _ in 0..count {
    play_by_keys(tab)
    tab.press("z")
  }
}

// The label of an entry's "Take this cloud back".
pub fn take_back_button(entry: Int) -> Text { "Take this cloud back, from entry {entry}" }

pub fn readings(tab: BrowserTab) -> List<Text> { tab.texts(css(".reading")) }

pub fn message(tab: BrowserTab) -> Text { tab.texts(css(".message")).join("") }

// What each cactus's gauge reads.
pub fn totals(tab: BrowserTab) -> List<Text> { tab.texts(css(".amount b")) }

// The clouds that are left, and what the gauges and the ledger say of the water that has stopped.
pub fn tally(tab: BrowserTab) -> Text {
  (heading, ledger) = (tab.texts(css(".clouds-left, .sent")), tab.texts(css(".ledger dd")))
  drunk = totals(tab).join(" + ")
  "{heading.join(", ")}: {drunk} drunk, {ledger[3]} soaked in, {ledger[4]} off the map"
}

// The stars on a level's tab.
pub fn stars(tab: BrowserTab, level: Level) -> Text {
  tab.texts(css("{tab_selector(level)} .earned")).join("")
}

pub fn entry_names(tab: BrowserTab) -> List<Text> { tab.texts(css(".entry .name")) }

// How an entry says that each cactus stands.
pub fn standings(tab: BrowserTab, entry: Int) -> List<Text> {
  place = entry_names(tab).find("Entry {entry}") else panic("there's no such entry")
  tab.texts(css(".entry:nth-child({place + 1}) .share > :last-child"))
}

// The color of the canvas that moves, at a point of the picture.
pub fn weather_at(tab: BrowserTab, point: Vector) -> TestColor {
  scale = tab.bounding_box(css(".weather")).width / camera.width
  tab.color_at(css(".weather"), point.x * scale, point.y * scale)
}
