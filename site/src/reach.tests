// Getting to the controls with a thumb, which can't scroll from the map or from a slider.
import test_tabs { BoundingBox, BrowserTab, css, wait }
import ./player { entry_names, open_level, open_touch_screen, play, readings }
import ./rules/grid { Vector, xy }
import ./samples { monsoon, too_high }

with test_tabs

const thumb = 44.0

// A swipe goes this much further than it has to, which leaves room for the next.
const slack = 100.0

data Screen { tab: BrowserTab, width: F64, height: F64 }

fn bottom(box: BoundingBox) -> F64 { box.y + box.height }

fn middle(box: BoundingBox) -> Vector { xy(box.x + box.width / 2.0, box.y + box.height / 2.0) }

fn Screen.box(self, selector: Str) -> BoundingBox { @tab.bounding_box(css(selector)) }

// Gets the map as near to the middle as the page allows, which leaves the least room for a thumb.
fn Screen.center_map(self) {
  @tab.point_at(css(".game"), 1.0, 1.0 - @box(".game").y)
  @tab.scroll_by(css(".game"), 0.0, middle(@box(".map")).y - @height / 2.0)
}

// The nearest place where a whole thumb is on the screen, and clear of everything that aims.
fn Screen.free_place(self, near: Vector) -> Vector? {
  aimers = @tab.bounding_boxes(css(".map, [type=range]"))
  var places = List<Vector>()
  for column in 0..=20 {
    for row in 0..=40 {
      (x, y) = ((@width - thumb) * F64(column) / 20.0, (@height - thumb) * F64(row) / 40.0)
      touched = BoundingBox { x, y, width: thumb, height: thumb }
      if not aimers.any(box => box.overlaps(touched)) { places.push(middle(touched)) }
    }
  }

  places.min_by(place => (place - near).length())
}

// Scrolls `down` pixels, or as far as one swipe goes. Returns false if there's nowhere to swipe.
fn Screen.swipe(self, near: Vector, down: F64) -> Bool {
  from = @free_place(near) else return false
  to = (from.y - down).clamp(0.0, @height - 1.0)
  top = @box(".game").y
  @tab.finger_down(css(".game"), from.x, from.y - top)
  @tab.finger_move(css(".game"), from.x, to - top)
  @tab.finger_up()
  true
}

// Returns whether swipes alone bring a control into view, from its top to its bottom. `index` picks
// one of several. `holders` are the parts that it may have to be scrolled within, from the inside.
fn Screen.reaches(self, control: Str, index: Int = 0, holders: [Str] = []) -> Bool {
  for _ in 0..30 {
    box = @tab.bounding_boxes(control)[index]
    var ceiling = 0.0, floor = @height
    for holder in holders {
      frame = @box(holder)
      (ceiling, floor) = (max(ceiling, frame.y), min(floor, bottom(frame)))
    }

    // On an upright phone the panel slides under the map and the side view.
    side_view = @box(".side-view")
    if holders.has("aside") and side_view.x + side_view.width > @box("aside").x {
      ceiling = max(ceiling, bottom(side_view))
    }

    (above, below) = (ceiling - box.y, bottom(box) - floor)
    if above < 1.0 and below < 1.0 { return true }

    // A swipe starts from the side of the view that gives it the most room.
    (start, down) = if below >= 1.0 {
      (floor - thumb / 2.0, below + slack)
    } else {
      (ceiling + thumb / 2.0, -above - slack)
    }

    if not @swipe(xy(middle(box).x, start), down) { break }
  }

  false
}

test "a phone that's held sideways can be scrolled from the map to the controls" {
  set_time_limit(240s)
  (width, height) = each((844, 390), (667, 375), (740, 360), (895, 400))
  tab = open_touch_screen(width, height)
  screen = Screen { tab, width: F64(width), height: F64(height) }
  screen.center_map()
  expect middle(screen.box(".map")).y.is_near(screen.height / 2.0, 1.0)
  expect screen.reaches("Send the cloud")
  expect readings(tab) == ["90°", "50%", "1,200 m"]

  tab.tap("Send the cloud")
  screen.center_map()
  wait(10s)
  expect entry_names(tab) == ["Entry 1"]
  expect screen.reaches("Take back") and screen.reaches(css("[role=tablist]"))
  expect readings(tab) == ["90°", "50%", "1,200 m"]

  screen.center_map()
  map = screen.box(".map")
  tab.finger_down(css(".map"), map.width * 0.3, map.height * 0.5)
  tab.finger_move(css(".map"), map.width * 0.15, map.height * 0.85)
  tab.finger_up()
  expect readings(tab) == ["150°", "100%", "1,200 m"]
}

// Goes to a part's last control and then to its first, and so past all the others.
fn Screen.reaches_all(self, part: Str, holders: [Str] = []) -> Bool {
  controls = css("{part} :is(button, input)")
  [@tab.count(controls) - 1, 0].all(index => @reaches(controls, index: index, holders: holders))
}

// The sizes are those of phones and tablets, and each side of where the layout changes.
test "on any screen, a thumb gets from the map to every control without changing the aim" {
  set_time_limit(600s)
  tab = open_touch_screen(390, 800)
  open_level(tab, monsoon)
  for _ in 0..2 { play(tab, too_high) }

  aimed = readings(tab)
  width = each(320, 456, 568, 895, 896, 1344)
  for height in [240, 320, 430, 607, 608, 1200] {
    tab.resize(width, height)
    screen = Screen { tab, width: F64(width), height: F64(height) }
    screen.center_map()
    expect screen.reaches_all(".log", holders: [".log ol", "aside"])
    expect screen.reaches_all(".controls", holders: ["aside"])
    expect screen.reaches_all(".game > header")
    expect readings(tab) == aimed
  }
}
