"""Drives a Chromium of a script's own, for what a page test can't do."""
import contextlib
import functools
import http.server
import json
import os
import shutil
import signal
import subprocess
import sys
import tempfile
import threading
import time


class Chromium:
    def __init__(self, program, profile, flags, site):
        self.site = site
        # Chromium reads commands from descriptor 3, and answers on 4.
        self.process = subprocess.Popen(
            ["sh", "-c", 'exec "$@" 3<&0 4>&1 >/dev/null 2>&1', "sh", program, "--headless=new",
             "--no-sandbox", "--remote-debugging-pipe", f"--user-data-dir={profile}", *flags],
            stdin=subprocess.PIPE, stdout=subprocess.PIPE, bufsize=0, start_new_session=True)
        self.calls = 0
        self.unread = b""
        self.tab = {}

    def call(self, method, tab={}, **params):
        self.calls += 1
        command = {"id": self.calls, "method": method, "params": params, **tab}
        self.process.stdin.write(json.dumps(command).encode() + b"\0")
        while True:
            while b"\0" not in self.unread:
                self.unread += self.process.stdout.read(65536) or sys.exit("Chromium stopped")
            message, self.unread = self.unread.split(b"\0", 1)
            answer = json.loads(message)
            if answer.get("id") == self.calls:
                return answer.get("result", {})

    def open(self, url, **options):
        target = self.call("Target.createTarget", url=url, **options)["targetId"]
        self.tab = self.call("Target.attachToTarget", targetId=target, flatten=True)

    def run(self, code):
        answer = self.call(
            "Runtime.evaluate", self.tab, expression=code, awaitPromise=True, returnByValue=True)
        assert "exceptionDetails" not in answer, answer
        return answer.get("result", {}).get("value")

    def becomes_true(self, code):
        """Code that throws counts as false, since what it asks about may not be ready."""
        deadline = time.monotonic() + 60
        while not self.run(f"try {{ {code} }} catch {{ false }}"):
            if time.monotonic() > deadline:
                return False
            time.sleep(0.5)
        return True

    def close(self):
        os.killpg(self.process.pid, signal.SIGKILL)
        self.process.wait()


class QuietFiles(http.server.SimpleHTTPRequestHandler):
    def log_message(self, *_):
        pass


def skip(reason):
    with open(os.environ["SKIP_FILE"], "w") as file:
        file.write(reason)
    sys.exit(0)


@contextlib.contextmanager
def open_game(flags=()):
    """Serves the built site, and gives a Chromium that's opening it."""
    program = shutil.which("chromium") or skip("there's no chromium on the PATH")
    files = functools.partial(QuietFiles, directory=os.environ["SITE"])
    server = http.server.ThreadingHTTPServer(("127.0.0.1", 0), files)
    threading.Thread(target=server.serve_forever, daemon=True).start()
    signal.signal(signal.SIGALRM, lambda *_: sys.exit("Chromium hung"))
    signal.alarm(240)

    with tempfile.TemporaryDirectory(ignore_cleanup_errors=True) as profile:
        browser = Chromium(program, profile, flags, f"http://127.0.0.1:{server.server_port}")
        try:
            browser.open(browser.site)
            yield browser
        finally:
            browser.close()
