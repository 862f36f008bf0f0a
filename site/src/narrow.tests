// The page has to fit any screen from 320 px wide.
import test_tabs { BrowserTab, css }
import ./player { open_level, play, readings }
import ./rules/cloud { Shot }

with test_tabs

const farthest = Shot { heading: 150, push: 100, height: 2400 }

// Whether each match is all on a screen of this width.
fn is_within(tab: BrowserTab, selector: Str, width: Int) -> Bool {
  tab.bounding_boxes(css(selector)).all(box => box.x >= 0.0 and box.x + box.width <= F64(width))
}

// A slider's name is one word, so it's as tall as one line.
fn has_one_line_readings(tab: BrowserTab) -> Bool {
  line = tab.bounding_boxes(css(".setting > :first-child"))[0].height
  tab.bounding_boxes(css(".reading")).all(box => box.height == line)
    and not tab.overflows_horizontally(css(".reading"))
}

test "a narrow phone shows all six tabs, both winds and the height on one line" {
  set_time_limit(120s)
  width = each(320, 360, 390)
  tab = player.open_touch_screen(width, 800)
  open_level(tab, 6)
  play(tab, farthest)
  expect not tab.overflows_horizontally(css("html, [role=tablist]"))
  expect tab.count(css("[role=tab] .stars")) == 6 and tab.count(css(".vane")) == 2
  expect is_within(tab, ".stars, .vane, .reading", width)
  expect readings(tab)[2] == "2,400 m" and has_one_line_readings(tab)
}
