#!/usr/bin/env python3
"""In high contrast a browser replaces the page's colors. All that they told has to show still.

A page test can't force colors, so this compares pictures from a Chromium of its own.
"""
import json

from chromium import open_game

HELPERS = """
  window.all = selector => [...document.querySelectorAll(selector)];
  window.drawn = () => new Promise(done => requestAnimationFrame(() => setTimeout(done)));

  window.play = async (...aim) => {
    for (const [index, slider] of all("[type=range]").entries()) {
      slider.value = aim[index];
      slider.dispatchEvent(new Event("input", { bubbles: true }));
      await drawn();
    }
    for (const label of ["Send the cloud", "Skip ahead"]) {
      all("button").find(button => button.textContent == label).click();
      await drawn();
    }
  };

  // One of each kind of thing on the screen that has no words, and so can only be seen by its paint.
  window.find_marks = () => {
    const kinds = new Map();
    for (const mark of all(".game :empty")) {
      const box = mark.getBoundingClientRect(), style = getComputedStyle(mark);
      const name = [mark.parentElement, mark].map(each => [each.localName, ...each.classList].join("."));
      if (box.width + box.height > 10 && box.bottom < innerHeight) {
        kinds.set(`${name.join(" > ")} in ${style.backgroundColor}`, mark);
      }
    }
    window.marks = [...kinds.values()];
    return [...kinds.keys()];
  };

  // How bright each pixel of a picture is, as the guidelines for contrast measure it.
  window.brightness = async png => {
    const picture = await createImageBitmap(new Blob([Uint8Array.from(atob(png), c => c.charCodeAt())]));
    const pen = new OffscreenCanvas(picture.width, picture.height).getContext("2d");
    pen.drawImage(picture, 0, 0);
    const parts = pen.getImageData(0, 0, picture.width, picture.height).data;
    const light = at => ((parts[at] / 255 + 0.055) / 1.055) ** 2.4;
    return Array.from({ length: parts.length / 4 }, (_, i) =>
      0.2126 * light(4 * i) + 0.7152 * light(4 * i + 1) + 0.0722 * light(4 * i + 2) + 0.05);
  };

  window.greatest_contrast = async (first, second) => {
    const [a, b] = [await brightness(first), await brightness(second)];
    return a.reduce((most, _, i) => Math.max(most, a[i] / b[i], b[i] / a[i]), 1);
  };
"""

# The guidelines ask this much of a graphic.
CLEAR = 3


def set_theme(browser, theme):
    """The theme is "light" or "dark", or None for the page's own colors."""
    browser.call("Emulation.setEmulatedMedia", browser.tab, features=[
        {"name": "forced-colors", "value": "active" if theme else "none"},
        {"name": "prefers-color-scheme", "value": theme or "dark"},
        {"name": "prefers-reduced-motion", "value": "reduce"},
    ])


def contrast(browser, element):
    """How much an element stands out from what's behind it."""
    x, y, width, height = browser.run(f"(box => [box.x, box.y, box.width, box.height])({element}.getBoundingClientRect())")
    clip = {"x": x - 1, "y": y - 1, "width": width + 2, "height": height + 2, "scale": 1}
    pictures = []
    for visibility in ["hidden", ""]:
        browser.run(f"{element}.style.visibility = '{visibility}'")
        pictures.append(browser.call("Page.captureScreenshot", browser.tab, clip=clip)["data"])
    return browser.run(f"greatest_contrast(...{json.dumps(pictures)})")


def check_a_win(browser):
    browser.run("(async () => { await play(90, 50, 2400); await play(90, 50, 2400); await play(64, 30, 1500) })()")
    parts = [".fill", ".flown", ".rained", ".flight"] + [f".shares > :nth-child({n})" for n in [3, 4, 5]]
    for theme in ["light", "dark"]:
        set_theme(browser, theme)
        faint = [part for part in parts if contrast(browser, f"all('{part}')[0]") < CLEAR]
        assert not faint, f"these don't show in the {theme} theme: {faint}"
        stars = browser.run("all('.stars').map(stars => stars.textContent)")
        assert stars == ["★☆☆"] + ["☆☆☆"] * 5 + ["★☆☆"], f"the tabs and the banner show {stars}"
        fill, track = browser.run("['.fill', '.track'].map(part => all(part)[0].clientWidth)")
        assert abs(fill - track * 368 / 750) <= 1, "Alma's gauge isn't filled to 368"


def check_every_mark(browser):
    """Whatever shows in the page's own colors is clear in high contrast, or as clear as it was."""
    set_theme(browser, None)
    browser.run("all('[role=tab]')[5].click(), drawn()")
    browser.run("play(48, 80, 1400).then(() => play(90, 50, 1200))")
    names = browser.run("find_marks()")
    assert len(names) > 20, f"most of the marks weren't found: {names}"

    # A canvas that's no longer painted makes the pictures much quicker.
    browser.run("window.requestAnimationFrame = () => {}")
    usual = [contrast(browser, f"marks[{index}]") for index in range(len(names))]
    colors = "['.shares > *', '.ledger i'].map(parts => all(parts).map(part => getComputedStyle(part).backgroundColor))"
    for theme in ["light", "dark"]:
        set_theme(browser, theme)
        faint = [
            name for index, name in enumerate(names)
            if contrast(browser, f"marks[{index}]") < min(usual[index], CLEAR)]
        assert not faint, f"these are too faint in the {theme} theme: {faint}"
        bar, legend = browser.run(colors)
        assert bar == legend and len(set(bar)) == 5, f"the ledger's parts can't be told apart: {bar}"


with open_game() as browser:
    browser.call(
        "Emulation.setDeviceMetricsOverride", browser.tab,
        width=1280, height=800, deviceScaleFactor=1, mobile=False)
    assert browser.becomes_true("document.querySelector('.map') != null"), "the page never loaded"
    browser.run(HELPERS)
    check_a_win(browser)
    check_every_mark(browser)
