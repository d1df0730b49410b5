"""Opens the built page in Chromium, for what a test's tab can't do. The scripts here import it."""
import contextlib
import functools
import http.server
import json
import os
import select
import signal
import subprocess
import tempfile
import threading
import time

PATIENCE = 120  # How many seconds to wait for the browser, on a machine that may be busy.


class Tab:
    """One tab, driven by the DevTools protocol over a pair of pipes."""

    def __init__(self, commands, replies, url):
        self.commands, self.replies, self.url = commands, replies, url
        self.unread, self.last_id, self.session = b"", 0, None
        self.target = self.call("Target.createTarget", url="about:blank")["targetId"]
        self.session = self.call("Target.attachToTarget", targetId=self.target, flatten=True)["sessionId"]

    def call(self, method, **params):
        self.last_id += 1
        message = {"id": self.last_id, "method": method, "params": params}
        if not method.startswith("Target."):
            message["sessionId"] = self.session
        os.write(self.commands, json.dumps(message).encode() + b"\0")
        while True:
            while b"\0" not in self.unread:
                assert select.select([self.replies], [], [], PATIENCE)[0], f"no answer to {method}"
                more = os.read(self.replies, 1 << 16)
                assert more, "Chromium has gone"
                self.unread += more
            text, self.unread = self.unread.split(b"\0", 1)
            reply = json.loads(text)
            if reply.get("id") == self.last_id:
                assert "error" not in reply, reply
                return reply["result"]

    def evaluate(self, code):
        result = self.call("Runtime.evaluate", expression=code, awaitPromise=True, returnByValue=True)
        assert "exceptionDetails" not in result, result
        return result["result"].get("value")

    def wait_until(self, code):
        deadline = time.monotonic() + PATIENCE
        while not self.evaluate(code):
            assert time.monotonic() < deadline, f"never true: {code}"
            time.sleep(0.05)

    def settle(self):
        """Waits until the figures show all that has been done, which takes a quarter of a second."""
        self.evaluate("""(async () => {
            const frame = () => new Promise(requestAnimationFrame)
            for (const start = await frame(); await frame() < start + 300;);
            await frame()
        })()""")

    def resize(self, width, height):
        self.call("Emulation.setDeviceMetricsOverride",
                  width=width, height=height, deviceScaleFactor=1, mobile=False)

    def visit(self):
        self.call("Page.navigate", url=self.url)
        self.wait_until("document.querySelectorAll('button').length > 0")
        self.settle()

    def mouse(self, kind, x, y, button="none", buttons=0):
        self.call("Input.dispatchMouseEvent", type=kind, x=x, y=y, button=button, buttons=buttons,
                  clickCount=int(kind != "mouseMoved"))

    def click(self, label):
        """Clicks where a button's middle is, whatever may be there. Returns whether it's now on."""
        button = f"[...document.querySelectorAll('button')].find(b => b.textContent == '{label}')"
        box = self.evaluate(f"{button}.getBoundingClientRect().toJSON()")
        x, y = box["x"] + box["width"] / 2, box["y"] + box["height"] / 2
        self.mouse("mousePressed", x, y, "left", 1)
        self.mouse("mouseReleased", x, y, "left", 0)
        self.settle()
        return self.evaluate(f"{button}.ariaPressed") == "true"


class QuietFiles(http.server.SimpleHTTPRequestHandler):
    def log_message(self, *_):
        pass


@contextlib.contextmanager
def open_tab():
    """Serves the site and starts a browser that has no GPU, and stops both afterward."""
    files = functools.partial(QuietFiles, directory=os.environ["SITE"])
    server = http.server.ThreadingHTTPServer(("127.0.0.1", 0), files)
    threading.Thread(target=server.serve_forever, daemon=True).start()
    (its_commands, commands), (replies, its_replies) = os.pipe(), os.pipe()
    with tempfile.TemporaryDirectory(ignore_cleanup_errors=True) as profile:
        # Chromium expects the pipes as its files 3 and 4.
        browser = subprocess.Popen(
            ["sh", "-c", 'exec "$@" 3<&0 4>&1 </dev/null >/dev/null', "sh",
             os.environ.get("CHROME_PATH", "chromium"), "--headless", "--no-sandbox", "--disable-gpu",
             "--disable-background-networking", "--remote-debugging-pipe", f"--user-data-dir={profile}"],
            stdin=its_commands, stdout=its_replies, stderr=subprocess.DEVNULL, start_new_session=True)
        os.close(its_commands)
        os.close(its_replies)
        try:
            yield Tab(commands, replies, f"http://127.0.0.1:{server.server_port}/")
        finally:
            os.killpg(browser.pid, signal.SIGKILL)
            browser.wait()
            server.shutdown()
