#!/usr/bin/env python3
"""Kills a real Chromium just after a tap, and expects the page to remember that tap.

Run it from the project's top. It takes about two minutes.
"""
import contextlib
import functools
import http.server
import json
import os
import signal
import subprocess
import tempfile
import threading
import time


class Tab:
    """A tab that's driven by the DevTools protocol, over the browser's pipes."""

    def __init__(self, browser, address):
        self.browser, self.calls, self.session = browser, 0, {}
        target = self.call("Target.createTarget", url=address)
        self.session = self.call("Target.attachToTarget", flatten=True, **target)

    def call(self, method, **params):
        self.calls += 1
        request = {"id": self.calls, "method": method, "params": params, **self.session}
        self.browser.stdin.write(json.dumps(request).encode() + b"\0")
        self.browser.stdin.flush()
        while True:
            message = b""
            while (byte := self.browser.stdout.read(1)) != b"\0":
                assert byte, "Chromium has gone"
                message += byte
            reply = json.loads(message)
            if reply.get("id") == self.calls:
                return reply["result"]

    def expect_soon(self, condition):
        for _ in range(20):
            # The page would take a quicker second tap for a double one.
            time.sleep(1)
            if self.call("Runtime.evaluate", expression=condition)["result"].get("value"):
                return
        raise SystemExit(f"This never came true: {condition}")

    def click(self, label):
        self.expect_soon(
            "[...document.querySelectorAll('button')].some(button =>"
            f" (button.ariaLabel ?? button.textContent) == {label!r} && (button.click(), true))"
        )

    def expect_load(self, text):
        self.expect_soon(f"document.querySelector('.draw')?.textContent == {text!r}")


@contextlib.contextmanager
def tab_to_kill(profile, address):
    command = (
        '"${CHROME_PATH:-chromium}" --headless --no-sandbox --remote-debugging-pipe'
        ' --user-data-dir="$0" 3<&0 4>&1 >/dev/null 2>&1'
    )
    browser = subprocess.Popen(
        ["sh", "-c", command, profile],
        stdin=subprocess.PIPE,
        stdout=subprocess.PIPE,
        start_new_session=True,
    )
    try:
        yield Tab(browser, address)
    finally:
        os.killpg(browser.pid, signal.SIGKILL)
        browser.wait()
        time.sleep(1)


class QuietFiles(http.server.SimpleHTTPRequestHandler):
    def log_message(self, *_):
        pass


subprocess.run(["stet", "build"], check=True)
files = functools.partial(QuietFiles, directory="site/tmp/site")
server = http.server.ThreadingHTTPServer(("127.0.0.1", 0), files)
threading.Thread(target=server.serve_forever, daemon=True).start()
address = f"http://127.0.0.1:{server.server_port}/"

with tempfile.TemporaryDirectory() as profile:
    with tab_to_kill(profile, address) as tab:
        tab.click("Try a practice day")
        tab.click("Skip to 7:00")

        # This lets those taps reach the disk, so the last one has an older save to replace.
        time.sleep(65)
        tab.click("Switch on Freezer")
        tab.expect_load("140 of 1,000 W")

    with tab_to_kill(profile, address) as tab:
        tab.expect_load("140 of 1,000 W")

print("The page remembered that the freezer is on.")
