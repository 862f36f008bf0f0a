// The page has to fit any screen from 320 px wide.
import test_tabs { BrowserTab, css, wait }
import ./levels
import ./player { aim, open_game, open_level, open_touch_screen, play, readings }
import ./rules/cloud { Shot }
import ./samples { farthest, monsoon }

with test_tabs

// Whether each match is all on a screen of this width.
fn is_within(tab: BrowserTab, selector: Str, width: Int) -> Bool {
  tab.bounding_boxes(css(selector)).all(box => box.x >= 0.0 and box.x + box.width <= F64(width))
}

// A slider's name is one word, so it's as tall as one line.
fn has_one_line_readings(tab: BrowserTab) -> Bool {
  line = tab.bounding_boxes(css(".setting > :first-child"))[0].height
  tab.bounding_boxes(css(".reading")).all(box => box.height == line)
    and not tab.overflows_horizontally(css(".reading"))
}

test "a narrow phone shows all six tabs, both winds and the height on one line" {
  set_time_limit(120s)
  width = each(320, 360, 390)
  tab = open_touch_screen(width, 800)
  open_level(tab, monsoon)
  play(tab, farthest)
  expect not tab.overflows_horizontally(css("html, [role=tablist]"))
  expect tab.count(css("[role=tab] .stars")) == 6 and tab.count(css(".vane")) == 2
  expect is_within(tab, ".stars, .vane, .reading", width)
  expect readings(tab)[2] == "2,400 m" and has_one_line_readings(tab)
}

// The widths are those of phones, and each side of where the layout changes.
fn expect_to_fit(tab: BrowserTab) {
  for (width, height) in [(320, 240), (320, 800), (384, 800), (576, 800), (895, 400), (896, 400)] {
    tab.resize(width, height)
    expect not tab.overflows_horizontally(css("html, [role=tablist], aside, ol, dialog"))

    // A plot is cut off on purpose, and anything else that's off the screen is lost.
    expect is_within(tab, ".game *:not(svg *, .sr-only, .scenery)", width)
    expect not tab.overflows_horizontally(css(".map-key, .totals, .entry, .setting > span"))
    expect has_one_line_readings(tab)
  }
}

test "nothing is wider than the screen, on any level or in any dialog" {
  set_time_limit(600s)
  tab = if each(true, false) { open_touch_screen(320, 800) } else { open_game() }
  for level in levels.all {
    // This leaves the longest readings, and every mark in the map's key.
    open_level(tab, level)
    play(tab, Shot { heading: 90, push: 50, height: 800 })
    aim(tab, farthest)
    expect_to_fit(tab)

    tab.click("Start over")
    for shot in level.solution { play(tab, shot) }
    expect tab.count(css(".reward")) == 1
    expect_to_fit(tab)
  }

  for opener in ["Solution", "How to play"] {
    tab.click(opener)
    wait(1s)
    expect_to_fit(tab)
    tab.press("escape")
  }
}
