#!/usr/bin/env python3
"""A pinch on the map zooms and moves the page, and leaves the aim alone.

A page test's zoom ends when its fingers lift, so this drives a Chromium of its own.
"""
from chromium import open_game
from phone import OPENING_AIM, Phone


def fill_screen_with_map(phone):
    phone.center_map()
    x, y = phone.on_map(0.5, 0.5)
    phone.land(1, (x - 70, y))
    phone.land(2, (x + 70, y))
    for reach in range(90, 300, 10):
        # The fingers also bring the map a little nearer to the middle of the screen.
        left, top, right, bottom = phone.box()
        x += (phone.width - left - right) / 8
        y += (phone.height - top - bottom) / 8
        phone.slide({1: (x - reach, y), 2: (x + reach, y)}, steps=1)
        if phone.is_filled_by_map():
            break
    phone.lift(1, 2)
    assert phone.is_filled_by_map(), f"a spread only zoomed to {phone.zoom()}"


def check_a_sideways_phone_gets_back(phone):
    phone.tap("Send the cloud")
    fill_screen_with_map(phone)
    assert phone.is_flying()
    phone.let_water_stop()
    assert phone.is_filled_by_map()
    phone.pinch(phone.middle, 360, 60)
    assert (phone.zoom(), phone.aim()) == (1, OPENING_AIM), (phone.zoom(), phone.aim())
    phone.tap("Send the cloud")
    phone.let_water_stop()
    assert phone.run("all('.message')[0].textContent") == "The desert is in flower, with 2 clouds."
    assert phone.totals() == {"Alma": 515}, phone.totals()


def check_the_closest_zoom_is_undone(phone):
    phone.tap("Send the cloud")
    for _ in range(3):
        phone.pinch(phone.on_map(0.5, 0.5), 100, 360)
    assert phone.zoom() == 5 and phone.is_filled_by_map() and phone.is_flying()
    phone.let_water_stop()
    for _ in range(3):
        phone.pinch(phone.on_map(0.5, 0.5), 360, 100)
    assert (phone.zoom(), phone.aim()) == (1, OPENING_AIM), (phone.zoom(), phone.aim())


def check_a_chosen_aim_is_kept(phone):
    phone.open_level("Monsoon")
    phone.set_aim([48, 80, 1400])
    phone.pinch(phone.on_map(0.5, 0.5), 140, 300)
    assert phone.zoom() > 1.5, phone.zoom()
    phone.pinch(phone.on_map(0.5, 0.5), 360, 60)
    assert (phone.zoom(), phone.aim()) == (1, [48, 80, 1400]), (phone.zoom(), phone.aim())
    phone.tap("Send the cloud")
    phone.let_water_stop()
    assert phone.totals() == {"Hugo": 289, "Inés": 335, "Juana": 0}, phone.totals()


def check_two_fingers_move_the_view_and_one_aims(phone):
    fill_screen_with_map(phone)
    _, west, _ = phone.view()
    phone.land(1, (450, 200))
    phone.land(2, (600, 200))
    phone.slide({1: (350, 200), 2: (500, 200)})
    phone.lift(1, 2)
    view = phone.view()
    assert view[1] > west + 30 and phone.aim() == OPENING_AIM, (west, view, phone.aim())
    phone.swipe((400, 200), (300, 330))
    heading, push, height = phone.aim()
    assert heading != 90 and push != 50 and height == 1200, phone.aim()
    assert phone.view() == view


def check_a_brush_leaves_a_drag(phone):
    phone.land(1, phone.on_map(0.3, 0.5))
    phone.land(2, phone.on_map(0.7, 0.5))
    phone.lift(2)
    phone.slide({1: phone.on_map(0.01, 0.99)})
    phone.lift(1)
    assert (phone.zoom(), phone.aim()) == (1, [150, 100, 1200]), (phone.zoom(), phone.aim())


def check_a_late_finger_does_nothing(phone):
    """It joins a drag on the map or above it, and rests or moves while the drag goes on."""
    for down, travel in [(0.5, 0), (0.5, 100), (-0.2, 100)]:
        phone.land(1, phone.on_map(0.4, 0.5))
        phone.slide({1: phone.on_map(0.37, 0.5)}, steps=1)
        x, y = phone.on_map(0.7, down)
        phone.land(2, (x, y))
        phone.slide({1: phone.on_map(0.01, 0.99), 2: (x + travel, y)}, steps=3)
        phone.lift(2, 1)
        assert (phone.view(), phone.aim()) == ([1, 0, 0], [150, 100, 1200]), (phone.view(), phone.aim())


def check_a_finger_aims_true_when_zoomed(phone):
    """A finger on the same spot of the map gives the same aim, zoomed or not."""
    def aim_at_spot():
        left, top, right, bottom = phone.box()
        spot = (left + 0.25 * (right - left), top + 0.3 * (bottom - top))
        phone.swipe(phone.on_map(0.5, 0.5), spot)
        return phone.aim()

    aim = aim_at_spot()
    phone.set_aim(OPENING_AIM)
    phone.pinch(phone.on_map(0.35, 0.5), 140, 260)
    assert phone.zoom() > 1.3 and aim_at_spot() == aim != OPENING_AIM, (phone.zoom(), phone.aim(), aim)


with open_game() as browser:
    for size in [(844, 390), (667, 375), (740, 360), (932, 430)]:
        check_a_sideways_phone_gets_back(Phone(browser, *size))
    check_the_closest_zoom_is_undone(Phone(browser, 390, 800))
    check_a_chosen_aim_is_kept(Phone(browser, 390, 800))
    check_two_fingers_move_the_view_and_one_aims(Phone(browser, 844, 390))
    check_a_brush_leaves_a_drag(Phone(browser, 390, 800))
    check_a_late_finger_does_nothing(Phone(browser, 390, 800))
    check_a_finger_aims_true_when_zoomed(Phone(browser, 390, 800))
