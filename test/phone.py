"""Plays the game with fingers on a phone's screen, which stays zoomed when they lift.

A point is (x, y) on the glass, in pixels that are the same size however far the page is zoomed.
"""
from game import Game

OPENING_AIM = [90, 50, 1200]

# The page's clock stands still until it's moved on, so no flight ends before it's meant to.
STOP_CLOCK = """
  const request_frame = requestAnimationFrame;
  window.clock = 0;
  window.requestAnimationFrame = draw => request_frame(() => draw(clock));
"""

ON_GLASS = """
  window.on_glass = element => {
    const box = element.getBoundingClientRect(), { offsetLeft, offsetTop, scale } = visualViewport;
    return [box.left - offsetLeft, box.top - offsetTop, box.right - offsetLeft, box.bottom - offsetTop]
      .map(edge => edge * scale);
  };
"""


class Phone(Game):
    """A freshly loaded page with no stars, in place of the browser's last."""

    def __init__(self, browser, width, height):
        super().__init__(browser)
        self.width, self.height = width, height
        self.middle = (width / 2, height / 2)
        self.fingers = {}
        self.call("Page.close")
        browser.open("about:blank", **browser.call("Target.createBrowserContext"))
        self.call(
            "Emulation.setDeviceMetricsOverride",
            width=width, height=height, deviceScaleFactor=1, mobile=True)
        self.call("Emulation.setTouchEmulationEnabled", enabled=True, maxTouchPoints=5)
        self.call("Page.enable")
        self.call("Page.addScriptToEvaluateOnNewDocument", source=STOP_CLOCK + ON_GLASS)
        self.call("Page.navigate", url=browser.site)
        self.await_page()
        self.run("frames_pass(5)")

    def zoom(self):
        return self.run("visualViewport.scale")

    def view(self):
        """The zoom, and how far the view is from the page's left and its top."""
        return self.run("(view => [view.scale, view.pageLeft, view.pageTop])(visualViewport)")

    def box(self, element="all('.map')[0]"):
        """Its left, top, right and bottom."""
        return self.run(f"on_glass({element})")

    def on_map(self, across, down):
        """The point that's these shares of the way over the part of the map that's in view."""
        left, top, right, bottom = self.box()
        corners = (max(left, 0), max(top, 0)), (min(right, self.width), min(bottom, self.height))
        return between(*corners, across)[0], between(*corners, down)[1]

    def is_filled_by_map(self):
        left, top, right, bottom = self.box()
        return left <= 0 and top <= 0 and right >= self.width and bottom >= self.height

    def touch(self, kind, fingers):
        # Chromium multiplies each point by the zoom, so that has to have settled.
        zoom = self.zoom()
        points = [{"id": finger, "x": x / zoom, "y": y / zoom} for finger, (x, y) in fingers.items()]
        self.call("Input.dispatchTouchEvent", type=kind, touchPoints=points)
        self.run("frames_pass(2)")

    def land(self, finger, point):
        self.fingers[finger] = point
        self.touch("touchStart", self.fingers)

    def slide(self, ends, steps=5):
        starts = dict(self.fingers)
        for step in range(1, steps + 1):
            for finger, end in ends.items():
                self.fingers[finger] = between(starts[finger], end, step / steps)
            self.touch("touchMove", self.fingers)

    def lift(self, *fingers):
        """Fingers that are about to lift have stopped, so the page doesn't coast."""
        self.run("new Promise(done => setTimeout(done, 100))")
        for finger in fingers:
            self.touch("touchEnd", {finger: self.fingers.pop(finger)})

    def swipe(self, start, end):
        self.land(1, start)
        self.slide({1: end})
        self.lift(1)

    def pinch(self, middle, gap, last_gap):
        """Two fingers land side by side, and move until they're `last_gap` apart."""
        x, y = middle
        self.land(1, (x - gap / 2, y))
        self.land(2, (x + gap / 2, y))
        self.slide({1: (x - last_gap / 2, y), 2: (x + last_gap / 2, y)})
        self.lift(1, 2)

    def tap(self, label):
        """Swipes beside the map until a button is in view, and taps it."""
        for _ in range(10):
            left, top, right, bottom = self.box(f"button('{label}')")
            if bottom <= self.height:
                # No frame is awaited in between, since a slow one would make it a long press.
                point = {"x": (left + right) / 2, "y": (top + bottom) / 2}
                for kind in ["touchStart", "touchEnd"]:
                    self.call("Input.dispatchTouchEvent", type=kind, touchPoints=[point])
                return self.run("frames_pass(2)")
            self.swipe((self.width - 8, self.height - 40), (self.width - 8, self.height - 240))
        raise AssertionError(f"swipes didn't reach {label}")

    def center_map(self):
        self.run("all('.map')[0].scrollIntoView({ block: 'center' }), frames_pass(2)")

    def let_water_stop(self):
        self.run("""(async () => {
          while (!button("Skip ahead").disabled) { clock += 250; await frames_pass(1) }
        })()""")


def between(start, end, share):
    return tuple(a + (b - a) * share for a, b in zip(start, end))
