"""Drives the built page in Chromium, for what page tests can't do: real time and forced colors."""
import contextlib
import functools
import http.server
import json
import os
import shutil
import subprocess
import tempfile
import threading
import time


def service(id, cpu, memory, copies, minimum, **more):
    return dict(id=id, name=f"service {id}", cpu=cpu, memory=memory, copies=copies, minimum=minimum) | more


class Tab:
    """One tab, spoken to in the DevTools protocol."""

    def __init__(self, requests, replies, address):
        self.requests, self.replies, self.address = requests, replies, address
        self.unread, self.last_id, self.session = b"", 0, {}
        target = self.call("Target.createTarget", url="about:blank")
        self.session = self.call("Target.attachToTarget", flatten=True, **target)
        self.call("Emulation.setDeviceMetricsOverride", width=1400, height=900, deviceScaleFactor=1, mobile=False)

    def call(self, method, **params):
        self.last_id += 1
        request = dict(id=self.last_id, method=method, params=params, **self.session)
        self.requests.write(json.dumps(request).encode() + b"\0")
        self.requests.flush()
        while True:
            while b"\0" not in self.unread:
                more = self.replies.read1()
                assert more, "Chromium has gone"
                self.unread += more
            text, _, self.unread = self.unread.partition(b"\0")
            reply = json.loads(text)
            if reply.get("id") == self.last_id:
                assert "error" not in reply, reply
                return reply["result"]

    def run(self, function, *arguments):
        """Calls a JavaScript function in the page, and returns its result."""
        expression = f"({function})(...{json.dumps(arguments)})"
        reply = self.call("Runtime.evaluate", expression=expression, awaitPromise=True, returnByValue=True)
        assert "exceptionDetails" not in reply, reply
        return reply["result"].get("value")

    def visit(self, path, selector):
        self.call("Page.navigate", url=self.address + path)
        self.wait_for(selector)

    def wait_for(self, selector):
        deadline = time.monotonic() + 60
        while not self.count(selector):
            assert time.monotonic() < deadline, f"{selector} never showed"
            time.sleep(0.05)

    def open(self, workload=None, finalists=None):
        """Opens the page with this list and these finalists, or else with those that it starts with."""
        self.visit("icon.svg", "svg:root")
        self.run("() => localStorage.clear()")
        for key, value in [("workload", workload), ("finalists", finalists and dict(names=finalists))]:
            if value:
                self.run("(key, text) => localStorage.setItem(key, text)", key, json.dumps(value))
        self.visit("", ".ranking .name")
        self.settle()

    def count(self, selector):
        return self.run("selector => document.querySelectorAll(selector).length", selector)

    def settle(self):
        """Waits until all that has changed is drawn, and nothing is still fading."""
        self.run("""async () => {
          const frame = () => new Promise(requestAnimationFrame)
          do { await frame(); await frame() } while (document.getAnimations().some(it => it.playState == "running"))
        }""")

    def middle_of(self, selector):
        """Scrolls an element into view, and returns where it is."""
        return self.run("""selector => {
          const element = document.querySelector(selector)
          element.scrollIntoView({ block: "nearest" })
          const box = element.getBoundingClientRect()
          return { x: box.x + box.width / 2, y: box.y + box.height / 2 }
        }""", selector)

    def point_at(self, place):
        self.call("Input.dispatchMouseEvent", type="mouseMoved", **place)

    def click_at(self, place):
        for kind in ["mousePressed", "mouseReleased"]:
            self.call("Input.dispatchMouseEvent", type=kind, button="left", clickCount=1, **place)

    def click(self, selector):
        place = self.middle_of(selector)
        self.point_at(place)
        self.click_at(place)
        self.settle()

    def press_tab(self):
        for kind in ["keyDown", "keyUp"]:
            self.call("Input.dispatchKeyEvent", type=kind, key="Tab", code="Tab", windowsVirtualKeyCode=9)


class QuietFiles(http.server.SimpleHTTPRequestHandler):
    def log_message(self, *_):
        pass


@contextlib.contextmanager
def open_tab():
    """Serves the site that's in SITE on the loopback address, and gives a tab to open it in."""
    program = os.environ.get("CHROME_PATH") or os.environ.get("CHROME") or shutil.which("chromium")
    assert program, "Put chromium on PATH, or name it in CHROME_PATH."
    files = functools.partial(QuietFiles, directory=os.environ["SITE"])
    with (
        http.server.ThreadingHTTPServer(("127.0.0.1", 0), files) as server,
        tempfile.TemporaryDirectory(ignore_cleanup_errors=True) as profile,
    ):
        flags = ["--headless", "--remote-debugging-pipe", f"--user-data-dir={profile}"]
        if os.environ.get("STET_NO_BROWSER_SANDBOX"):  # As for the page tests' own Chromium.
            flags.append("--no-sandbox")

        # Chromium takes requests on descriptor 3, and replies on 4.
        browser = subprocess.Popen(
            ["sh", "-c", 'exec "$@" 3<&0 4>&1 </dev/null >/dev/null 2>&1', "sh", program, *flags],
            stdin=subprocess.PIPE,
            stdout=subprocess.PIPE,
        )
        threading.Thread(target=server.serve_forever, daemon=True).start()
        try:
            yield Tab(browser.stdin, browser.stdout, f"http://127.0.0.1:{server.server_port}/")
        finally:
            browser.terminate()
            browser.wait()
            server.shutdown()
