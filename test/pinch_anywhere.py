#!/usr/bin/env python3
"""Nothing may trap a player who has zoomed in, whatever the game does in the meantime."""
import itertools
import random

from chromium import open_game
from phone import Phone

CLOSEST = 5


def win(phone):
    phone.click("Send the cloud")
    phone.let_water_stop()
    assert phone.run("all('.reward').length") == 1


def pinch_somehow(phone, dice, gap, last_gap):
    """Fingers land in either order, a little unsteadily, and one or both of them move."""
    x, y = phone.on_map(0.5, dice.uniform(0.3, 0.7))
    side = dice.choice([-1, 1])
    first, second = x - side * gap / 2, x + side * gap / 2
    phone.land(1, (first, y))
    phone.slide({1: (first, y + dice.uniform(-5, 5))}, steps=1)
    phone.land(2, (second, y))
    spread = side * (last_gap - gap)
    share = dice.choice([0, 0.5, 1]) if last_gap < gap else 0.5
    phone.slide({1: (first - spread * share, y), 2: (second + spread * (1 - share), y)}, steps=3)
    phone.lift(*dice.sample([1, 2], 2))


def pinch_until(phone, dice, zoom, gap, last_gap):
    aim = phone.aim()
    for _ in range(6):
        pinch_somehow(phone, dice, gap, last_gap)
        assert phone.aim() == aim, f"a pinch changed the aim from {aim} to {phone.aim()}"
        if phone.zoom() == zoom:
            return
    raise AssertionError(f"pinches left the zoom at {phone.zoom()}, and not {zoom}")


def check_every_stage(phone, dice):
    """The page is zoomed right in at one stage of the game, and right out at the next."""
    steps = [
        lambda: phone.click("Send the cloud"),
        phone.let_water_stop,
        lambda: win(phone),
        lambda: phone.click("Take back"),
    ]
    wide = min(phone.width - 20, 400)
    for step in steps:
        phone.center_map()
        pinch_until(phone, dice, CLOSEST, 100, wide)
        step()
        pinch_until(phone, dice, 1, wide, 100)


def check_every_part(phone):
    """A pinch zooms wherever its fingers land, even if only one of them is on the map."""
    aim = phone.aim()
    parts = ["h1", ".message", ".map", ".side-view"]
    for pair in [*itertools.permutations(parts[1:], 2), ("h1", ".map")]:
        phone.run("scrollTo(0, 0), frames_pass(2)")
        for finger, part in zip([1, 2], pair):
            left, top, right, bottom = phone.box(f"all('{part}')[0]")
            phone.land(finger, (left + 40 + 80 * finger, (top + bottom) / 2))
        phone.slide({1: (10, phone.fingers[1][1]), 2: (380, phone.fingers[2][1])}, steps=3)
        phone.lift(1, 2)
        assert phone.zoom() > 1 and phone.aim() == aim, (pair, phone.zoom(), phone.aim())
        phone.call("Emulation.resetPageScaleFactor")


with open_game() as browser:
    dice = random.Random(1)
    for size in [(320, 568), (932, 430)]:
        check_every_stage(Phone(browser, *size), dice)
    check_every_part(Phone(browser, 390, 800))
