// Where the page's parts go, on screens of every size. Each part's insides are tested beside it.
import test_tabs { BoundingBox, BrowserTab, css, wait }
import ./levels
import ./picture/camera
import ./player {
  add_entries, aim, entry_names, message, open_game, open_level, open_touch_screen, play,
  play_by_keys, readings, totals,
}
import ./rules/cloud { Shot }
import ./rules/grid { Vector, xy }
import ./samples { farthest, monsoon, the_divide, to_hugo_and_ines, to_juana, too_high }

with test_tabs

// The page has to fit any screen from 320 px wide.

// Whether each match is all on a screen of this width.
fn is_within(tab: BrowserTab, selector: Str, width: Int) -> Bool {
  tab.bounding_boxes(css(selector)).all(box => box.x >= 0.0 and box.x + box.width <= F64(width))
}

// A slider's name is one word, so it's as tall as one line.
fn has_one_line_readings(tab: BrowserTab) -> Bool {
  line = tab.bounding_boxes(css(".setting > :first-child"))[0].height
  tab.bounding_boxes(css(".reading")).all(box => box.height == line)
    and not tab.overflows_horizontally(css(".reading"))
}

test "a narrow phone shows all six tabs, both winds and the height on one line" {
  set_time_limit(120s)
  width = each(320, 360, 390)
  tab = open_touch_screen(width, 800)
  open_level(tab, monsoon)
  play(tab, farthest)
  expect not tab.overflows_horizontally(css("html, [role=tablist]"))
  expect tab.count(css("[role=tab] .stars")) == 6 and tab.count(css(".vane")) == 2
  expect is_within(tab, ".stars, .vane, .reading", width)
  expect readings(tab)[2] == "2,400 m" and has_one_line_readings(tab)
}

// The widths are those of phones, and each side of where the layout changes.
fn expect_to_fit(tab: BrowserTab) {
  for (width, height) in [(320, 240), (320, 800), (384, 800), (576, 800), (895, 400), (896, 400)] {
    tab.resize(width, height)
    expect not tab.overflows_horizontally(css("html, [role=tablist], aside, ol, dialog"))

    // A plot is cut off on purpose, and anything else that's off the screen is lost.
    expect is_within(tab, ".game *:not(svg *, .sr-only, .scenery)", width)
    expect not tab.overflows_horizontally(css(".map-key, .totals, .entry, .setting > span"))
    expect has_one_line_readings(tab)
  }
}

test "nothing is wider than the screen, on any level or in any dialog" {
  set_time_limit(600s)
  tab = if each(true, false) { open_touch_screen(320, 800) } else { open_game() }
  for level in levels.all {
    // This leaves the longest readings, and every mark in the map's key.
    open_level(tab, level)
    play(tab, Shot { heading: 90, push: 50, height: 800 })
    aim(tab, farthest)
    expect_to_fit(tab)

    tab.click("Start over")
    for shot in level.solution { play(tab, shot) }
    expect tab.count(css(".reward")) == 1
    expect_to_fit(tab)
  }

  for opener in ["Solution", "How to play"] {
    tab.click(opener)
    wait(1s)
    expect_to_fit(tab)
    tab.press("escape")
  }
}

test "the map has the shape of its picture, in each of the layouts" {
  set_time_limit(120s)
  tab = open_game()
  for (width, height) in [(390, 800), (844, 390), (1280, 800), (1366, 625)] {
    tab.resize(width, height)
    map = tab.bounding_box(css(".map"))
    expect (map.width / map.height).is_near(camera.width / camera.height, 0.001)
  }
}

// The banner lies over the sky, and an upright phone keeps the map in view.

// The top of the highest cloud that can wait on The Divide, which starts the furthest north.
fn cloud_top(tab: BrowserTab) -> F64 {
  map = tab.bounding_box(css(".map"))
  var y = 0.0
  while tab.color_at(css(".weather"), map.width * 0.115, y).a < 255 { y += 2.0 }
  expect y < map.height * 0.15
  map.y + y - 2.0
}

test "neither the advice nor a miss overlaps the highest cloud" {
  set_time_limit(240s)
  tab = open_game()
  open_level(tab, the_divide)
  for has_missed in [false, true] {
    if has_missed { play(tab, Shot { heading: 90, push: 50, height: 800 }) }

    expect message(tab).contains("Dry ground took") == has_missed
    tab.type("Height", "2400")
    for (width, height) in [(1366, 625), (1280, 625), (1280, 800), (390, 800)] {
      tab.resize(width, height)
      wait(500ms)
      words = tab.bounding_box(css(".message"))
      expect words.y + words.height <= cloud_top(tab)
    }
  }
}

test "a phone shows the map and the button together, and a finger can aim" {
  set_time_limit(120s)
  tab = open_touch_screen(375, 780)
  button = tab.bounding_box("Send the cloud")
  expect button.y + button.height <= 780.0 and not tab.overflows_horizontally(css("html"))

  tab.finger_down(css(".map"), 100.0, 100.0)
  tab.finger_move(css(".map"), 60.0, 205.0)
  tab.finger_up()
  expect readings(tab) == ["150°", "100%", "1,200 m"]

  tab.tap("Send the cloud")
  expect tab.bounding_box("Send the cloud").y.is_near(button.y, 1.5)
}

fn is_in_view(tab: BrowserTab, selector: Str) -> Bool {
  box = tab.bounding_box(css(selector))
  box.x >= 0.0 and box.x + box.width <= 390.0 and box.y >= -1.0 and box.y + box.height <= 800.0
}

fn open_monsoon_on_phone() -> BrowserTab {
  tab = open_touch_screen(390, 800)
  open_level(tab, monsoon)
  aim(tab, to_hugo_and_ines)
  tab
}

test "a phone shows the cactuses' totals and the map while a cloud flies" {
  set_time_limit(120s)
  tab = open_monsoon_on_phone()
  tab.tap("Send the cloud")
  wait(6s)
  expect tab.is_enabled("Skip ahead") and tab.texts(css(".total b")) != ["0", "0", "0"]
  expect tab.texts(css(".total b")) == totals(tab)
  for part in [".map", ".total:first-child", ".total:last-child", ".others"] {
    expect is_in_view(tab, part)
  }

  tab.tap("Skip ahead")
  expect tab.texts(css(".total"))
    == ["Hugo 289 of 200–320", "Inés 335 of 250–380", "Juana 0 of 440–560"]
}

test "on a phone the map stays in view while the log is used" {
  set_time_limit(240s)
  tab = open_monsoon_on_phone()
  for heading in [48, 60, 70, 80, 90] {
    tab.type("Heading", "{heading}")
    add_entries(tab, 1)
  }

  tab.tap("Entry 1")
  tab.tap("Use this aim, from entry 1")
  expect tab.is_checked("Entry 1") and tab.value("Heading") == "48"
  expect not tab.overflows_horizontally(css("html"))

  // The keys bring each entry out from under the map.
  tab.focus("Entry 1")
  for _ in 0..5 {
    (side, chosen) = (tab.bounding_box(css(".side-view")), tab.bounding_box(css(":checked")))
    expect is_in_view(tab, ".map")
      and is_in_view(tab, ":checked")
      and chosen.y > side.y + side.height
    tab.press("up")
  }

  // A win shows, however far down the page has been scrolled.
  play_by_keys(tab)
  aim(tab, to_juana)
  tab.focus("Entry 1")
  play_by_keys(tab)
  expect is_in_view(tab, ".reward button")
}

// A thumb has to get to the controls, though it can't scroll from the map or from a slider.

const thumb = 44.0

// A swipe goes this much further than it has to, which leaves room for the next.
const slack = 100.0

data Screen { tab: BrowserTab, width: F64, height: F64 }

fn bottom(box: BoundingBox) -> F64 { box.y + box.height }

fn middle(box: BoundingBox) -> Vector { xy(box.x + box.width / 2.0, box.y + box.height / 2.0) }

fn Screen.box(self, selector: Str) -> BoundingBox { @tab.bounding_box(css(selector)) }

// Gets the map as near to the middle as the page allows, which leaves the least room for a thumb.
fn Screen.center_map(self) {
  @tab.point_at(css(".game"), 1.0, 1.0 - @box(".game").y)
  @tab.scroll_by(css(".game"), 0.0, middle(@box(".map")).y - @height / 2.0)
}

// The nearest place where a whole thumb is on the screen, and clear of everything that aims.
fn Screen.free_place(self, near: Vector) -> Vector? {
  aimers = @tab.bounding_boxes(css(".map, [type=range]"))
  var places = List<Vector>()
  for column in 0..=20 {
    for row in 0..=40 {
      (x, y) = ((@width - thumb) * F64(column) / 20.0, (@height - thumb) * F64(row) / 40.0)
      touched = BoundingBox { x, y, width: thumb, height: thumb }
      if not aimers.any(box => box.overlaps(touched)) { places.push(middle(touched)) }
    }
  }

  places.min_by(place => (place - near).length())
}

// Scrolls `down` pixels, or as far as one swipe goes. Returns false if there's nowhere to swipe.
fn Screen.swipe(self, near: Vector, down: F64) -> Bool {
  from = @free_place(near) else return false
  to = (from.y - down).clamp(0.0, @height - 1.0)
  top = @box(".game").y
  @tab.finger_down(css(".game"), from.x, from.y - top)
  @tab.finger_move(css(".game"), from.x, to - top)
  @tab.finger_up()
  true
}

// Returns whether swipes alone bring a control into view, from its top to its bottom. `index` picks
// one of several. `holders` are the parts that it may have to be scrolled within, from the inside.
fn Screen.reaches(self, control: Str, index: Int = 0, holders: [Str] = []) -> Bool {
  for _ in 0..30 {
    box = @tab.bounding_boxes(control)[index]
    var ceiling = 0.0, floor = @height
    for holder in holders {
      frame = @box(holder)
      (ceiling, floor) = (max(ceiling, frame.y), min(floor, bottom(frame)))
    }

    // On an upright phone the panel slides under the map and the side view.
    side_view = @box(".side-view")
    if holders.has("aside") and side_view.x + side_view.width > @box("aside").x {
      ceiling = max(ceiling, bottom(side_view))
    }

    (above, below) = (ceiling - box.y, bottom(box) - floor)
    if above < 1.0 and below < 1.0 { return true }

    // A swipe starts from the side of the view that gives it the most room.
    (start, down) = if below >= 1.0 {
      (floor - thumb / 2.0, below + slack)
    } else {
      (ceiling + thumb / 2.0, -above - slack)
    }

    if not @swipe(xy(middle(box).x, start), down) { break }
  }

  false
}

test "a phone that's held sideways can be scrolled from the map to the controls" {
  set_time_limit(240s)
  (width, height) = each((844, 390), (667, 375), (740, 360), (895, 400))
  tab = open_touch_screen(width, height)
  screen = Screen { tab, width: F64(width), height: F64(height) }
  screen.center_map()
  expect middle(screen.box(".map")).y.is_near(screen.height / 2.0, 1.0)
  expect screen.reaches("Send the cloud")
  expect readings(tab) == ["90°", "50%", "1,200 m"]

  tab.tap("Send the cloud")
  screen.center_map()
  wait(10s)
  expect entry_names(tab) == ["Entry 1"]
  expect screen.reaches("Take back") and screen.reaches(css("[role=tablist]"))
  expect readings(tab) == ["90°", "50%", "1,200 m"]

  screen.center_map()
  map = screen.box(".map")
  tab.finger_down(css(".map"), map.width * 0.3, map.height * 0.5)
  tab.finger_move(css(".map"), map.width * 0.15, map.height * 0.85)
  tab.finger_up()
  expect readings(tab) == ["150°", "100%", "1,200 m"]
}

// Goes to a part's last control and then to its first, and so past all the others.
fn Screen.reaches_all(self, part: Str, holders: [Str] = []) -> Bool {
  controls = css("{part} :is(button, input)")
  [@tab.count(controls) - 1, 0].all(index => @reaches(controls, index: index, holders: holders))
}

// The sizes are those of phones and tablets, and each side of where the layout changes.
test "on any screen, a thumb gets from the map to every control without changing the aim" {
  set_time_limit(600s)
  tab = open_touch_screen(390, 800)
  open_level(tab, monsoon)
  for _ in 0..2 { play(tab, too_high) }

  aimed = readings(tab)
  width = each(320, 456, 568, 895, 896, 1344)
  for height in [240, 320, 430, 607, 608, 1200] {
    tab.resize(width, height)
    screen = Screen { tab, width: F64(width), height: F64(height) }
    screen.center_map()
    expect screen.reaches_all(".log", holders: [".log ol", "aside"])
    expect screen.reaches_all(".controls", holders: ["aside"])
    expect screen.reaches_all(".game > header")
    expect readings(tab) == aimed
  }
}
