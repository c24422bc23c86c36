"""A real Chromium and a server, for the scripts that a page test can't stand in for."""
import contextlib
import functools
import http.server
import json
import os
import signal
import subprocess
import threading
import time


class Tab:
    """A tab that's driven by the DevTools protocol, over the browser's pipes."""

    def __init__(self, browser, address):
        self.browser, self.calls, self.session = browser, 0, {}
        target = self.call("Target.createTarget", url=address)
        self.session = self.call("Target.attachToTarget", flatten=True, **target)

    def call(self, method, **params):
        self.calls += 1
        request = {"id": self.calls, "method": method, "params": params, **self.session}
        self.browser.stdin.write(json.dumps(request).encode() + b"\0")
        self.browser.stdin.flush()
        while True:
            message = b""
            while (byte := self.browser.stdout.read(1)) != b"\0":
                assert byte, "Chromium has gone"
                message += byte
            reply = json.loads(message)
            if reply.get("id") == self.calls:
                return reply["result"]

    def expect_soon(self, condition):
        for _ in range(20):
            # The page would take a quicker second tap for a double one.
            time.sleep(1)
            if self.call("Runtime.evaluate", expression=condition)["result"].get("value"):
                return
        raise SystemExit(f"This never came true: {condition}")

    def click(self, label):
        self.expect_soon(
            "[...document.querySelectorAll('button')].some(button =>"
            f" (button.ariaLabel ?? button.textContent) == {label!r} && (button.click(), true))"
        )

    def expect_load(self, text):
        self.expect_soon(f"document.querySelector('.draw')?.textContent == {text!r}")


@contextlib.contextmanager
def open_tab(profile, address, kill=False):
    """Starts a browser, and afterward closes it or kills it."""
    command = (
        '"${CHROME_PATH:-chromium}" --headless --no-sandbox --remote-debugging-pipe'
        ' --user-data-dir="$0" 3<&0 4>&1 >/dev/null 2>&1'
    )

    # It's about noon there, so the day can't end partway through a script.
    zone = f"UTC{time.gmtime().tm_hour - 12:+}"
    browser = subprocess.Popen(
        ["sh", "-c", command, profile],
        stdin=subprocess.PIPE,
        stdout=subprocess.PIPE,
        env={**os.environ, "TZ": zone},
        start_new_session=True,
    )
    try:
        yield Tab(browser, address)
        if not kill:
            # Chromium closes when its pipe does.
            browser.stdin.close()
            browser.wait(timeout=30)
    finally:
        with contextlib.suppress(ProcessLookupError):
            os.killpg(browser.pid, signal.SIGKILL)
        browser.wait()
        time.sleep(1)


class Files(http.server.SimpleHTTPRequestHandler):
    def end_headers(self):
        # The browser's own cache mustn't be what opens the page.
        self.send_header("Cache-Control", "no-store")
        super().end_headers()

    def log_message(self, *_):
        pass


@contextlib.contextmanager
def serve(site):
    """Serves that folder, and gives its address."""
    files = functools.partial(Files, directory=site)
    with http.server.ThreadingHTTPServer(("127.0.0.1", 0), files) as server:
        threading.Thread(target=server.serve_forever, daemon=True).start()
        try:
            yield f"http://127.0.0.1:{server.server_port}/"
        finally:
            server.shutdown()
