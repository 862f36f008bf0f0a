"""Steps and questions that the scripts share."""

HELPERS = """
  window.all = selector => [...document.querySelectorAll(selector)];
  window.button = label => all("button").find(button => button.textContent == label);
  window.frames_pass = async count => { while (count--) await new Promise(requestAnimationFrame) };
"""


class Game:
    def __init__(self, browser):
        self.browser, self.run = browser, browser.run
        self.await_page()

    def await_page(self):
        assert self.browser.becomes_true("document.querySelector('.map') != null"), "the page never loaded"
        self.run(HELPERS)

    def call(self, method, **params):
        return self.browser.call(method, self.browser.tab, **params)

    def click(self, label):
        """Presses a button with no pointer, so it needn't be in view."""
        self.run(f"button('{label}').click(), frames_pass(2)")

    def open_level(self, title):
        self.run(f"all('[role=tab]').find(tab => tab.textContent.includes('{title}')).click(), frames_pass(2)")

    def aim(self):
        return self.run("all('[type=range]').map(slider => +slider.value)")

    def set_aim(self, aim):
        for index, value in enumerate(aim):
            self.run(f"""(slider => {{
              slider.value = {value};
              slider.dispatchEvent(new Event("input", {{ bubbles: true }}));
            }})(all("[type=range]")[{index}]), frames_pass(1)""")

    def play(self, aim):
        """Sends a cloud, and skips to when its water has stopped."""
        self.set_aim(aim)
        self.click("Send the cloud")
        self.click("Skip ahead")

    def is_flying(self):
        return self.run("!button('Skip ahead').disabled")

    def totals(self):
        return self.run("""Object.fromEntries(all(".gauge").map(gauge => [
          gauge.querySelector("strong").textContent, +gauge.querySelector("b").textContent]))""")
