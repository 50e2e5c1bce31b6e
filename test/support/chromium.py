"""Drives the built site through DevTools, for what a page test can't make a browser do."""
import contextlib
import functools
import http.server
import json
import os
import shutil
import subprocess
import sys
import tempfile
import threading
import time

# As in the page tests, it's Monday, March 1, 2027.
CLOCK = """{
  const offset = Date.UTC(2027, 2, 1, 9) - Date.now(), RealDate = Date
  Date = class extends RealDate {
    constructor(...parts) { super(...(parts.length ? parts : [Date.now()])) }
    static now() { return RealDate.now() + offset }
  }
}"""

ARROWS = {"U": "ArrowUp", "D": "ArrowDown", "L": "ArrowLeft", "R": "ArrowRight"}


class Tab:
    def __init__(self, browser):
        self.browser, self.session, self.calls, self.unread = browser, None, 0, b""
        target = self.call("Target.createTarget", url="about:blank")["targetId"]
        self.session = self.call("Target.attachToTarget", targetId=target, flatten=True)["sessionId"]

    def call(self, method, **params):
        self.calls += 1
        request = {"id": self.calls, "method": method, "params": params}
        if self.session and not method.startswith("Browser."):
            request["sessionId"] = self.session
        self.browser.stdin.write(json.dumps(request).encode() + b"\0")
        self.browser.stdin.flush()
        while True:
            while b"\0" not in self.unread:
                self.unread += self.browser.stdout.read1() or sys.exit("Chromium has gone")
            text, self.unread = self.unread.split(b"\0", 1)
            reply = json.loads(text)
            if reply.get("id") == self.calls:
                assert "error" not in reply, reply
                return reply["result"]

    def run(self, script):
        reply = self.call("Runtime.evaluate", expression=script, returnByValue=True, awaitPromise=True)
        assert "exceptionDetails" not in reply, reply
        return reply["result"].get("value")

    def wait_for(self, condition):
        deadline = time.monotonic() + 60
        while not self.run(f"Promise.resolve({condition}).then(Boolean)"):
            assert time.monotonic() < deadline, f"this never came true: {condition}"
            time.sleep(0.05)

    def next_frame(self):
        self.run("new Promise(done => requestAnimationFrame(() => setTimeout(done)))")

    def click(self, label):
        self.run(f"""[...document.querySelectorAll("button")]
          .find(button => (button.ariaLabel ?? button.textContent.trim()) == {json.dumps(label)}).click()""")
        self.next_frame()

    def press(self, key, **details):
        self.call("Input.dispatchKeyEvent", type="keyDown", key=key, **details)
        self.call("Input.dispatchKeyEvent", type="keyUp", key=key)
        self.next_frame()

    def type_die(self, letters):
        self.run('document.querySelector("#face-top").focus()')
        for letter in letters:
            self.press(letter, text=letter)

    def steer(self, route):
        for letter in route:
            self.press(ARROWS[letter])


class QuietHandler(http.server.SimpleHTTPRequestHandler):
    def log_message(self, *_):
        pass


@contextlib.contextmanager
def open_site(*flags):
    program = os.environ.get("CHROME_PATH") or shutil.which("chromium") or sys.exit("Chromium is needed")
    handler = functools.partial(QuietHandler, directory=os.environ["SITE"])
    server = http.server.ThreadingHTTPServer(("127.0.0.1", 0), handler)
    threading.Thread(target=server.serve_forever, daemon=True).start()
    with tempfile.TemporaryDirectory(ignore_cleanup_errors=True) as profile:
        # Chromium takes commands on descriptor 3, and answers on 4.
        browser = subprocess.Popen(
            ["sh", "-c", 'exec "$@" 3<&0 4>&1 >/dev/null 2>&1', "sh", program, "--headless", "--no-sandbox",
             "--remote-debugging-pipe", f"--user-data-dir={profile}", "--window-size=1280,900", *flags],
            stdin=subprocess.PIPE, stdout=subprocess.PIPE)
        try:
            tab = Tab(browser)
            tab.call("Page.enable")
            tab.call("Page.addScriptToEvaluateOnNewDocument", source=CLOCK)
            tab.call("Emulation.setTimezoneOverride", timezoneId="UTC")
            tab.call("Emulation.setFocusEmulationEnabled", enabled=True)
            tab.call("Page.navigate", url=f"http://127.0.0.1:{server.server_port}/")
            tab.wait_for('document.querySelector("#board")')
            yield tab
        finally:
            browser.terminate()
            browser.wait()
