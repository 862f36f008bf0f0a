#!/usr/bin/env python3
"""A browser wipes its canvases when the graphics driver resets. Each has to be painted again.

A page test can't cause that, so this crashes the GPU process of a Chromium of its own.
"""
import functools
import http.server
import json
import os
import shutil
import signal
import subprocess
import sys
import tempfile
import threading
import time

# Without a GPU that's drawn in software, canvases live in the page's process and are never lost.
FLAGS = [
    "--headless=new", "--no-sandbox", "--remote-debugging-pipe", "--use-angle=swiftshader",
    "--enable-unsafe-swiftshader", "--ignore-gpu-blocklist", "--enable-gpu-rasterization",
]

WATCH = """
  window.restored = 0;
  for (const canvas of document.querySelectorAll("canvas")) {
    canvas.addEventListener("contextrestored", () => restored++);
  }
"""

ALL_RESTORED = "restored == document.querySelectorAll('canvas').length"

# It reads a copy, since reading the canvas itself would move it off the GPU.
ALL_PAINTED = """
  document.querySelector("canvas") && [...document.querySelectorAll("canvas")].every(canvas => {
    const pen = new OffscreenCanvas(120, 70).getContext("2d");
    pen.drawImage(canvas, 0, 0, 120, 70);
    return pen.getImageData(0, 0, 120, 70).data.some(part => part > 0);
  })
"""


class Chromium:
    def __init__(self, program, profile):
        # Chromium reads commands from descriptor 3, and answers on 4.
        self.process = subprocess.Popen(
            ["sh", "-c", 'exec "$@" 3<&0 4>&1 >/dev/null 2>&1', "sh", program, *FLAGS,
             f"--user-data-dir={profile}"],
            stdin=subprocess.PIPE, stdout=subprocess.PIPE, bufsize=0, start_new_session=True)
        self.calls = 0
        self.tab = {}

    def call(self, method, tab={}, **params):
        self.calls += 1
        command = {"id": self.calls, "method": method, "params": params, **tab}
        self.process.stdin.write(json.dumps(command).encode() + b"\0")
        while True:
            message = b""
            while not message.endswith(b"\0"):
                message += self.process.stdout.read(1) or sys.exit("Chromium stopped")
            answer = json.loads(message[:-1])
            if answer.get("id") == self.calls:
                return answer.get("result", {})

    def open(self, url):
        target = self.call("Target.createTarget", url=url)["targetId"]
        self.tab = self.call("Target.attachToTarget", targetId=target, flatten=True)

    def run(self, code):
        return self.call("Runtime.evaluate", self.tab, expression=code).get("result", {}).get("value")

    def becomes_true(self, code):
        deadline = time.monotonic() + 60
        while not self.run(code):
            if time.monotonic() > deadline:
                return False
            time.sleep(0.5)
        return True

    def close(self):
        os.killpg(self.process.pid, signal.SIGKILL)
        self.process.wait()


class QuietFiles(http.server.SimpleHTTPRequestHandler):
    def log_message(self, *_):
        pass


def skip(reason):
    with open(os.environ["SKIP_FILE"], "w") as file:
        file.write(reason)
    sys.exit(0)


def main():
    program = shutil.which("chromium") or skip("there's no chromium on the PATH")
    files = functools.partial(QuietFiles, directory=os.environ["SITE"])
    server = http.server.ThreadingHTTPServer(("127.0.0.1", 0), files)
    threading.Thread(target=server.serve_forever, daemon=True).start()
    signal.signal(signal.SIGALRM, lambda *_: sys.exit("Chromium hung"))
    signal.alarm(240)

    with tempfile.TemporaryDirectory(ignore_cleanup_errors=True) as profile:
        browser = Chromium(program, profile)
        try:
            browser.open(f"http://127.0.0.1:{server.server_port}/")
            assert browser.becomes_true(ALL_PAINTED), "the map was never painted"
            browser.run(WATCH)
            browser.call("Browser.crashGpuProcess")
            if not browser.becomes_true(ALL_RESTORED):
                skip("this Chromium didn't lose its canvases")
            assert browser.becomes_true(ALL_PAINTED), "a canvas stayed blank after it was restored"
        finally:
            browser.close()


main()
