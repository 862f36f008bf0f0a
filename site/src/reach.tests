// Getting to the controls with a thumb, which can't scroll from the map or from a slider.
import test_tabs { BoundingBox, BrowserTab, css, wait }
import ./player { readings }
import ./rules/grid { Vector, xy }

with test_tabs

const thumb = 44.0

// A browser ignores the start of a swipe, in case it's a tap.
const slack = 20.0

data Screen { tab: BrowserTab, width: F64, height: F64 }

fn bottom(box: BoundingBox) -> F64 { box.y + box.height }

fn middle(box: BoundingBox) -> Vector { xy(box.x + box.width / 2.0, box.y + box.height / 2.0) }

fn Screen.center_map(self) {
  down = middle(@tab.bounding_box(css(".map"))).y - @height / 2.0
  @tab.point_at(css(".game"), 1.0, 1.0 - @tab.bounding_box(css(".game")).y)
  @tab.scroll_by(css(".game"), 0.0, down)
  expect middle(@tab.bounding_box(css(".map"))).y.is_near(@height / 2.0, 1.0)
}

// The nearest place where a whole thumb is on the screen, and clear of everything that aims.
fn Screen.free_place(self, near: Vector) -> Vector? {
  aimers = @tab.bounding_boxes(css(".map, [type=range]"))
  var places = List<Vector>()
  for column in 0..=20 {
    for row in 0..=40 {
      (x, y) = ((@width - thumb) * F64(column) / 20.0, (@height - thumb) * F64(row) / 40.0)
      touched = BoundingBox { x, y, width: thumb, height: thumb }
      if not aimers.any(box => box.overlaps(touched)) { places.push(middle(touched)) }
    }
  }

  places.min_by(place => (place - near).length())
}

// Scrolls `down` pixels, or as far as one swipe goes. Returns false if there's nowhere to swipe.
fn Screen.swipe(self, near: Vector, down: F64) -> Bool {
  from = @free_place(near) else return false
  to = (from.y - down - if down > 0.0 { slack } else { -slack }).clamp(0.0, @height - 1.0)
  top = @tab.bounding_box(css(".game")).y
  @tab.finger_down(css(".game"), from.x, from.y - top)
  @tab.finger_move(css(".game"), from.x, to - top)
  @tab.finger_up()
  true
}

// Returns whether swipes alone bring the whole of a control onto the screen.
fn Screen.reaches(self, control: Str) -> Bool {
  for _ in 0..20 {
    box = @tab.bounding_box(control)
    if box.y >= 0.0 and bottom(box) <= @height { return true }
    if not @swipe(middle(box), if box.y < 0.0 { box.y } else { bottom(box) - @height }) { break }
  }

  false
}

test "a phone that's held sideways can be scrolled from the map to the controls" {
  set_time_limit(240s)
  (width, height) = each((844, 390), (667, 375), (740, 360), (895, 400))
  tab = player.open_touch_screen(width, height)
  screen = Screen { tab, width: F64(width), height: F64(height) }
  screen.center_map()
  expect screen.reaches("Send the cloud")
  expect readings(tab) == ["90°", "50%", "1,200 m"]

  tab.tap("Send the cloud")
  screen.center_map()
  wait(10s)
  expect player.entry_names(tab) == ["Entry 1"]
  expect screen.reaches("Take back") and screen.reaches(css("[role=tablist]"))
  expect readings(tab) == ["90°", "50%", "1,200 m"]

  screen.center_map()
  map = tab.bounding_box(css(".map"))
  tab.finger_down(css(".map"), map.width * 0.3, map.height * 0.5)
  tab.finger_move(css(".map"), map.width * 0.15, map.height * 0.85)
  tab.finger_up()
  expect readings(tab) == ["150°", "100%", "1,200 m"]
}
