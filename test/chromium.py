"""Drives the built page in Chromium, for the scripts in this folder."""
import contextlib
import functools
import http.server
import json
import os
import select
import shutil
import subprocess
import sys
import tempfile
import threading
import time

MOVES = {"L": "load_left", "R": "load_right", "V": "lever", "P": "pull"}
LABELS = {"load_left": "Load left", "load_right": "Load right", "lever": "Work lever", "pull": "Pull a loaf"}

# Shortest ways to fill the first oven's order, and to fill it backwards.
FIRST_RECIPE = "LLRP LPP VP"
BACKWARDS_RECIPE = "LRL PP LP VP"


def spell(letters):
    return [MOVES[letter] for letter in letters.replace(" ", "")]


def matched(letters):
    """An oven's saved progress, once it has been matched and its delivery has had these moves."""
    return {"study": {"is_matched": True}, "delivery": {"attempts": spell(letters)}}


class Site(http.server.SimpleHTTPRequestHandler):
    def log_message(self, *_):
        pass


class Tab:
    def __init__(self, command, site):
        # Chromium takes commands on descriptor 3, and answers on 4.
        shell = ["sh", "-c", 'exec "$@" 3<&0 4>&1 >/dev/null 2>&1', "sh"]
        self.process = subprocess.Popen(shell + command, stdin=subprocess.PIPE, stdout=subprocess.PIPE)
        self.site, self.count, self.unread, self.session = site, 0, b"", {}
        self.target = self.call("Target.createTarget", url="about:blank")
        self.session = self.call("Target.attachToTarget", flatten=True, **self.target)

    def call(self, method, **params):
        self.count += 1
        command = {"id": self.count, "method": method, "params": params, **self.session}
        self.process.stdin.write(json.dumps(command).encode() + b"\0")
        self.process.stdin.flush()
        while True:
            while b"\0" not in self.unread:
                assert select.select([self.process.stdout], [], [], 300)[0], f"no answer to {method}"
                self.unread += os.read(self.process.stdout.fileno(), 65536) or sys.exit("Chromium has stopped")
            text, self.unread = self.unread.split(b"\0", 1)
            reply = json.loads(text)
            if reply.get("id") == self.count:
                return reply.get("result", {})

    def run(self, script):
        reply = self.call("Runtime.evaluate", expression=script, returnByValue=True, awaitPromise=True)
        assert "exceptionDetails" not in reply, reply
        return reply.get("result", {}).get("value")

    def wait_for(self, script):
        for _ in range(1200):
            if value := self.run(script):
                return value
            time.sleep(0.05)
        sys.exit(f"never true: {script}")

    def visit(self, query):
        """Loads the page afresh, as the address bar does."""
        # Coming from the same address, the page would keep scrolling back to its old place.
        self.call("Page.navigate", url=self.site + "icon.svg")
        self.wait_for("location.pathname == '/icon.svg'")
        self.call("Page.navigate", url=self.site + query)
        self.wait_for("!!document.querySelector('.oven-panel')")

    def save(self, number, progress):
        """Saves this progress for one oven, and nothing for any other."""
        self.run(f"localStorage.bakery = {json.dumps(json.dumps({'ovens': [[number, progress]]}))}")

    def resume(self, number, progress):
        self.save(number, progress)
        self.visit(f"?oven={number}")

    def text(self, selector):
        found = f"[...document.querySelectorAll({json.dumps(selector)})]"
        return self.run(f"{found}.map(each => each.textContent).join(' ')")

    def click(self, label):
        """Scrolls up or down to a button, and clicks whatever lies on top at its middle."""
        x, y = self.run(f"""(() => {{
            const button = [...document.querySelectorAll('button')]
                .find(each => (each.ariaLabel ?? each.textContent) == {json.dumps(label)})
            scrollBy(0, button.getBoundingClientRect().y - innerHeight / 2)
            const box = button.getBoundingClientRect()
            return [box.x + box.width / 2, box.y + box.height / 2]
        }})()""")
        for kind in ["mousePressed", "mouseReleased"]:
            self.call("Input.dispatchMouseEvent", type=kind, x=x, y=y, button="left", clickCount=1)
        self.settle()

    def settle(self):
        """Waits for the page to be drawn, and skips to the end of each animation that has one."""
        self.run("new Promise(requestAnimationFrame)")
        self.run("""document.getAnimations()
            .filter(each => each.effect.getTiming().iterations < Infinity)
            .forEach(each => each.finish())""")

    def play(self, letters):
        for move in spell(letters):
            self.click(LABELS[move])

    def stars(self):
        return self.run("document.querySelectorAll('.star-list .is-earned').length")

    def deliver_first_order(self):
        """Plays the first oven by its buttons, from nothing saved to its receipt."""
        self.resume(1, {})
        for label in ["Left rack", "Left holds 3", "Right chute", "Right holds 2", "This is the oven"]:
            self.click(label)
        self.play(FIRST_RECIPE)


@contextlib.contextmanager
def open_tab():
    names = [os.environ.get("CHROME"), os.environ.get("CHROME_PATH"), "chromium", "google-chrome"]
    chromium = next(filter(None, map(shutil.which, filter(None, names))), None)
    if chromium is None:
        with open(os.environ["SKIP_FILE"], "w") as reason:
            reason.write("there's no Chromium")
        sys.exit()
    site = functools.partial(Site, directory=os.environ["SITE"])
    server = http.server.ThreadingHTTPServer(("127.0.0.1", 0), site)
    threading.Thread(target=server.serve_forever, daemon=True).start()
    with tempfile.TemporaryDirectory(ignore_cleanup_errors=True) as profile:
        flags = ["--headless", "--no-sandbox", "--remote-debugging-pipe", f"--user-data-dir={profile}"]
        tab = Tab([chromium] + flags, f"http://127.0.0.1:{server.server_port}/")
        try:
            tab.visit("")
            yield tab
        finally:
            tab.process.terminate()
            tab.process.wait()
