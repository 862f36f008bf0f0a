#!/usr/bin/env python3
"""In high contrast a browser replaces the page's colors. All that they told has to show still.

A page test can't force colors, so this compares pictures from a Chromium of its own.
"""
import json

from chromium import open_game
from game import Game

HELPERS = """
  // One of each kind of thing on the screen that has no words, and so can only be seen by its paint.
  window.find_marks = () => {
    const kinds = new Map();
    for (const mark of all(".game :empty")) {
      const box = mark.getBoundingClientRect(), style = getComputedStyle(mark);
      const name = [mark.parentElement, mark].map(each => [each.localName, ...each.classList].join("."));
      if (box.width + box.height > 10 && box.bottom < innerHeight) {
        kinds.set(`${name.join(" > ")} in ${style.backgroundColor}`, mark);
      }
    }
    window.marks = [...kinds.values()];
    return [...kinds.keys()];
  };

  // How bright each pixel of a picture is, as the guidelines for contrast measure it.
  window.brightness = async png => {
    const picture = await createImageBitmap(new Blob([Uint8Array.from(atob(png), c => c.charCodeAt())]));
    const pen = new OffscreenCanvas(picture.width, picture.height).getContext("2d");
    pen.drawImage(picture, 0, 0);
    const parts = pen.getImageData(0, 0, picture.width, picture.height).data;
    const light = at => ((parts[at] / 255 + 0.055) / 1.055) ** 2.4;
    return Array.from({ length: parts.length / 4 }, (_, i) =>
      0.2126 * light(4 * i) + 0.7152 * light(4 * i + 1) + 0.0722 * light(4 * i + 2) + 0.05);
  };

  window.greatest_contrast = async (first, second) => {
    const [a, b] = [await brightness(first), await brightness(second)];
    return a.reduce((most, _, i) => Math.max(most, a[i] / b[i], b[i] / a[i]), 1);
  };
"""

# The guidelines ask this much of a graphic.
CLEAR = 3


def set_theme(game, theme):
    """The theme is "light" or "dark", or None for the page's own colors."""
    game.call("Emulation.setEmulatedMedia", features=[
        {"name": "forced-colors", "value": "active" if theme else "none"},
        {"name": "prefers-color-scheme", "value": theme or "dark"},
        {"name": "prefers-reduced-motion", "value": "reduce"},
    ])


def contrast(game, element):
    """How much an element stands out from what's behind it."""
    x, y, width, height = game.run(f"(box => [box.x, box.y, box.width, box.height])({element}.getBoundingClientRect())")
    clip = {"x": x - 1, "y": y - 1, "width": width + 2, "height": height + 2, "scale": 1}
    pictures = []
    for visibility in ["hidden", ""]:
        game.run(f"{element}.style.visibility = '{visibility}'")
        pictures.append(game.call("Page.captureScreenshot", clip=clip)["data"])
    return game.run(f"greatest_contrast(...{json.dumps(pictures)})")


def check_a_win(game):
    for aim in [(90, 50, 2400), (90, 50, 2400), (64, 30, 1500)]:
        game.play(aim)
    parts = [".fill", ".map-key .logged", ".rained", ".track"] + [f".shares > :nth-child({n})" for n in [3, 4, 5]]
    for theme in ["light", "dark"]:
        set_theme(game, theme)
        faint = [part for part in parts if contrast(game, f"all('{part}')[0]") < CLEAR]
        assert not faint, f"these don't show in the {theme} theme: {faint}"
        stars = game.run("all('.stars').map(stars => stars.textContent)")
        assert stars == ["★☆☆"] + ["☆☆☆"] * 5 + ["★☆☆"], f"the tabs and the banner show {stars}"
        fill, bar = game.run("['.fill', '.bar'].map(part => all(part)[0].clientWidth)")
        assert abs(fill - bar * 368 / 750) <= 1, "Alma's gauge isn't filled to 368"


def check_every_mark(game):
    """Whatever shows in the page's own colors is clear in high contrast, or as clear as it was."""
    set_theme(game, None)
    game.open_level("Monsoon")
    for aim in [(48, 80, 1400), (90, 50, 1200)]:
        game.play(aim)
    names = game.run("find_marks()")
    assert len(names) > 20, f"most of the marks weren't found: {names}"

    # A canvas that's no longer painted makes the pictures much quicker.
    game.run("window.requestAnimationFrame = () => {}")
    usual = [contrast(game, f"marks[{index}]") for index in range(len(names))]
    colors = "['.shares > *', '.ledger i'].map(parts => all(parts).map(part => getComputedStyle(part).backgroundColor))"
    for theme in ["light", "dark"]:
        set_theme(game, theme)
        faint = [
            name for index, name in enumerate(names)
            if contrast(game, f"marks[{index}]") < min(usual[index], CLEAR)]
        assert not faint, f"these are too faint in the {theme} theme: {faint}"
        bar, legend = game.run(colors)
        assert bar == legend and len(set(bar)) == 5, f"the ledger's parts can't be told apart: {bar}"


with open_game() as browser:
    game = Game(browser)
    game.call("Emulation.setDeviceMetricsOverride", width=1280, height=800, deviceScaleFactor=1, mobile=False)
    game.run(HELPERS)
    check_a_win(game)
    check_every_mark(game)
