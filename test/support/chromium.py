"""Drives the built page in a Chromium of its own, over the DevTools pipe."""
import functools
import http.server
import json
import os
import shutil
import signal
import subprocess
import sys
import threading
import time

CHROMIUM = os.environ.get("CHROME_PATH") or shutil.which("chromium")
SAVE = "localStorage[Object.keys(localStorage).find(key => key.endsWith('gym'))]"


class Browser:
    """One tab at `address`. Leaving the `with` block kills the browser."""

    def __init__(self, profile, address):
        # DevTools reads commands from descriptor 3, and writes replies to 4.
        self.process = subprocess.Popen(
            ["sh", "-c", 'exec "$@" 3<&0 4>&1 </dev/null >/dev/null 2>&1', "sh", CHROMIUM,
             "--headless", "--no-sandbox", "--disable-gpu", "--disable-background-networking",
             "--remote-debugging-pipe", f"--user-data-dir={profile}"],
            stdin=subprocess.PIPE, stdout=subprocess.PIPE, start_new_session=True)
        self.session = {}
        target = self.call("Target.createTarget", url=address)
        self.session = self.call("Target.attachToTarget", flatten=True, **target)

    def __enter__(self):
        return self

    def __exit__(self, *_):
        os.killpg(self.process.pid, signal.SIGKILL)
        self.process.wait()

    def call(self, method, **params):
        command = {"id": 1, "method": method, "params": params, **self.session}
        self.process.stdin.write(json.dumps(command).encode() + b"\0")
        self.process.stdin.flush()
        while True:
            if "id" in (reply := self.next_message()):
                return reply.get("result", {})

    def next_message(self):
        """Each ends in a zero byte. One that holds a PDF is too long to read a byte at a time."""
        message = bytearray()
        while (end := (waiting := self.process.stdout.peek()).find(b"\0")) < 0:
            assert waiting, "Chromium has gone"
            message += self.process.stdout.read(len(waiting))
        return json.loads(message + self.process.stdout.read(end + 1)[:-1])

    def evaluate(self, expression):
        reply = self.call("Runtime.evaluate", expression=expression, awaitPromise=True)
        assert "exceptionDetails" not in reply, reply
        return reply["result"].get("value")

    def wait_for(self, expression, expected):
        for _ in range(200):
            reply = self.call("Runtime.evaluate", expression=expression)
            if (value := reply.get("result", {}).get("value")) == expected:
                return
            time.sleep(0.1)
        sys.exit(f"expected {expected!r}, but got {value!r} from {expression}")

    def click(self, selector):
        self.wait_for(f"document.querySelector('{selector}').click(), true", True)

    def open_screen(self, title):
        self.wait_for(f"{screen_tab(title)}.click(), true", True)

    def expect_total(self, text):
        self.wait_for("document.querySelector('.total').textContent", text)

    def crate(self, hold_id):
        """Presses a hold's picture on Sort, and confirms it."""
        self.click(f"[data-hold={hold_id}] button")
        self.click(".verdict .primary")

    def make_first_save(self):
        """Has a new page save the invented gym, and returns that save.

        Stet picks the full name that a save is stored under, and the page stores nothing until
        something changes. So this crates a hold, for `replace_save` to find the name by.
        """
        self.open_screen("Sort")
        self.crate("bagel")
        return json.loads(self.evaluate(SAVE))

    def replace_save(self, gym, holds):
        """Reloads with this gym, and these holds off the wall. `make_first_save` comes first."""
        save = {"gym": gym, "pile": {"stripped": [hold["id"] for hold in holds], "finds": {}}}
        self.evaluate(f"{SAVE} = {json.dumps(json.dumps(save))}, location.reload()")
        self.expect_total(f"0 found + {len(holds)} missing = {len(holds)} off the wall")


def screen_tab(title):
    """The JavaScript for the tab with this title."""
    return f"[...document.querySelectorAll('[role=tab]')].find(it => it.textContent == '{title}')"


def serve_site():
    """Returns the built site's address. Ends the script as skipped if there's no Chromium."""
    if not CHROMIUM:
        with open(os.environ["SKIP_FILE"], "w") as reason:
            reason.write("needs Chromium")
        sys.exit()

    files = functools.partial(http.server.SimpleHTTPRequestHandler, directory=os.environ["SITE"])
    server = http.server.ThreadingHTTPServer(("127.0.0.1", 0), files)
    threading.Thread(target=server.serve_forever, daemon=True).start()
    return f"http://127.0.0.1:{server.server_port}/"
