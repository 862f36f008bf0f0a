// Steps and questions that the page tests share.
import test_tabs { BrowserTab, TestColor, css, open_blank_tab, open_tab, wait }
import ./levels { Level }
import ./picture/camera
import ./rules/cloud { Shot }
import ./rules/grid { Vector }

pub fn open_game() -> BrowserTab {
  tab = open_tab("/")
  tab.set_frame_rate(4)
  tab
}

pub fn open_touch_screen(width: Int, height: Int) -> BrowserTab {
  tab = open_blank_tab()
  tab.add_touch_screen()
  tab.resize(width, height)
  tab.visit("/")
  tab.set_frame_rate(4)
  tab
}

pub fn aim(tab: BrowserTab, shot: Shot) {
  tab.type("Heading", "{shot.heading}")
  tab.type("Push", "{shot.push}")
  tab.type("Height", "{shot.height}")
}

pub fn play(tab: BrowserTab, shot: Shot) {
  aim(tab, shot)
  tab.click("Send the cloud")
  tab.click("Skip ahead")
}

pub fn readings(tab: BrowserTab) -> List<Text> { tab.texts(css(".reading")) }

// The color of the canvas that moves, at a point of the picture.
pub fn weather_at(tab: BrowserTab, point: Vector) -> TestColor {
  scale = tab.bounding_box(css(".weather")).width / camera.width
  tab.color_at(css(".weather"), point.x * scale, point.y * scale)
}

pub fn message(tab: BrowserTab) -> Text { tab.texts(css(".message")).join("") }

pub fn entry_names(tab: BrowserTab) -> List<Text> { tab.texts(css(".entry .name")) }

pub fn open_level(tab: BrowserTab, level: Level) {
  index = levels.all.find_where(other => other.title == level.title) else panic("no such level")
  tab.click(css("[role=tab]:nth-child({index + 1})"))
}
