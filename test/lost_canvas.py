#!/usr/bin/env python3
"""A browser wipes its canvases when the graphics driver resets. Each has to be painted again.

A page test can't cause that, so this crashes the GPU process of a Chromium of its own.
"""
from chromium import open_game, skip

# Without a GPU that's drawn in software, canvases live in the page's process and are never lost.
FLAGS = [
    "--use-angle=swiftshader", "--enable-unsafe-swiftshader", "--ignore-gpu-blocklist",
    "--enable-gpu-rasterization",
]

WATCH = """
  window.restored = 0;
  for (const canvas of document.querySelectorAll("canvas")) {
    canvas.addEventListener("contextrestored", () => restored++);
  }
"""

ALL_RESTORED = "restored == document.querySelectorAll('canvas').length"

# It reads a copy, since reading the canvas itself would move it off the GPU.
ALL_PAINTED = """
  document.querySelector("canvas") && [...document.querySelectorAll("canvas")].every(canvas => {
    const pen = new OffscreenCanvas(120, 70).getContext("2d");
    pen.drawImage(canvas, 0, 0, 120, 70);
    return pen.getImageData(0, 0, 120, 70).data.some(part => part > 0);
  })
"""


with open_game(FLAGS) as browser:
    assert browser.becomes_true(ALL_PAINTED), "the map was never painted"
    browser.run(WATCH)
    browser.call("Browser.crashGpuProcess")
    if not browser.becomes_true(ALL_RESTORED):
        skip("this Chromium didn't lose its canvases")
    assert browser.becomes_true(ALL_PAINTED), "a canvas stayed blank after it was restored"
