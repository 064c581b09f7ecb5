"""Drives the built site in Chromium, for what a page test can't do: it has no forced colors, skips
CSS animations, and doesn't widen its window to fit the page as a phone does."""
import contextlib
import functools
import http.server
import json
import os
import select
import subprocess
import tempfile
import threading
import time

# The page then deals the same cases on every run.
SEEDED_RANDOM = """{
  let state = 1;
  const next = () => (state = state * 48271 % 2147483647);
  crypto.getRandomValues = array => {
    const bytes = new Uint8Array(array.buffer, array.byteOffset, array.byteLength);
    bytes.set(bytes.map(() => next() >> 8));
    return array;
  };
}"""


class QuietHandler(http.server.SimpleHTTPRequestHandler):
    def log_message(self, *_):
        pass


@contextlib.contextmanager
def open_tab():
    handler = functools.partial(QuietHandler, directory=os.environ["SITE"])
    server = http.server.ThreadingHTTPServer(("127.0.0.1", 0), handler)
    threading.Thread(target=server.serve_forever, daemon=True).start()
    program = os.environ.get("CHROME") or os.environ.get("CHROME_PATH") or "chromium"
    with tempfile.TemporaryDirectory(ignore_cleanup_errors=True) as profile:
        # Chromium reads commands from descriptor 3, and replies on 4.
        browser = subprocess.Popen(
            ["sh", "-c", 'exec "$@" 3<&0 4>&1 >/dev/null 2>&1', "sh", program, "--headless",
             "--no-sandbox", "--remote-debugging-pipe", f"--user-data-dir={profile}"],
            stdin=subprocess.PIPE, stdout=subprocess.PIPE, bufsize=0)
        try:
            yield Tab(browser, f"http://127.0.0.1:{server.server_port}")
        finally:
            browser.terminate()
            browser.wait()


class Tab:
    def __init__(self, browser, origin):
        self.browser, self.origin = browser, origin
        self.unread, self.sent, self.session = b"", 0, {}
        target = self.send("Target.createTarget", url="about:blank")
        self.session = self.send("Target.attachToTarget", flatten=True, **target)
        self.send("Page.enable")
        self.send("Page.addScriptToEvaluateOnNewDocument", source=SEEDED_RANDOM)

    def send(self, method, **params):
        self.sent += 1
        command = {"id": self.sent, "method": method, "params": params, **self.session}
        self.browser.stdin.write(json.dumps(command).encode() + b"\0")
        while True:
            while b"\0" not in self.unread:
                is_ready = select.select([self.browser.stdout], [], [], 60)[0]
                more = is_ready and self.browser.stdout.read(1 << 16)
                assert more, f"Chromium didn't answer {method}"
                self.unread += more
            text, self.unread = self.unread.split(b"\0", 1)
            reply = json.loads(text)
            if reply.get("id") == self.sent:
                assert "error" not in reply, reply
                return reply["result"]

    def run(self, script):
        reply = self.send("Runtime.evaluate", expression=script, returnByValue=True,
                          awaitPromise=True)
        assert "exceptionDetails" not in reply, reply
        return reply["result"].get("value")

    def wait_for(self, condition):
        deadline = time.monotonic() + 30
        while not self.run(f"Boolean({condition})"):
            assert time.monotonic() < deadline, f"this never came true: {condition}"
            time.sleep(0.02)

    def load(self, width, height, is_phone=False, save=None, **media):
        """Opens the page with this one of the old saves, or else with nothing saved."""
        self.send("Emulation.setDeviceMetricsOverride", width=width, height=height,
                  deviceScaleFactor=1, mobile=is_phone)
        self.send("Emulation.setTouchEmulationEnabled", enabled=is_phone)
        self.send("Emulation.setEmulatedMedia", features=[
            {"name": name.replace("_", "-"), "value": value}
            for name, value in {"prefers_reduced_motion": "no-preference", **media}.items()])
        self.send("Page.navigate", url=f"{self.origin}/icon.svg")
        self.wait_for("location.pathname == '/icon.svg'")
        self.run("localStorage.clear()")
        if save:
            with open(f"site/src/saving/old_saves/{save}") as file:
                self.run(f"localStorage.setItem('drill', {json.dumps(file.read())})")
        self.send("Page.navigate", url=f"{self.origin}/")
        self.wait_for("document.querySelector('.case')")

    def text(self, selector):
        return self.run(f"document.querySelector({json.dumps(selector)}).textContent")

    def tap(self, label):
        """Puts a finger on the button's middle, wherever that is on the screen, and lifts it."""
        x, y = self.run(f"""{{
          const box = {button(label)}.getBoundingClientRect(), screen = visualViewport;
          [box.x + box.width / 2 - screen.offsetLeft, box.y + box.height / 2 - screen.offsetTop]
        }}""")
        self.send("Input.dispatchTouchEvent", type="touchStart", touchPoints=[{"x": x, "y": y}])
        self.send("Input.dispatchTouchEvent", type="touchEnd", touchPoints=[])


def button(label):
    """The script for the button that has this label, not counting its key's digit."""
    return f"""[...document.querySelectorAll('button')].find(it =>
      (it.ariaLabel ?? it.textContent).trim().endsWith({json.dumps(label)}))"""
