#!/usr/bin/env python3
"""Asks the built page for a suggestion, with 500 lines of notes, and expects it within a second.

A page test's clock is simulated, so this drives Chromium itself. It counts the page's processor
time, which a busy machine doesn't add to.
"""
import functools
import http.server
import json
import os
import shutil
import subprocess
import sys
import tempfile
import threading
import time

MOVES = {"L": "load_left", "R": "load_right", "V": "lever", "P": "pull"}

# Of thousands of random games, this one took the most searching: two suspects, and little dough.
DEEPEST = [
    "LPLLLLPVPRRR",
    "VVVPRRRLLVPRR",
    "VVPRPLVPLLVVVPRRRVVLPPLPRLRPRRPPLPRLPVRVPRPRRRLRPLPRVVLPVRVLPPLLLPLVP",
]

# Each has a name, an oven, its batches, and the number of steps to expect.
GAMES = [
    ("the most suspects", 10, ["LR" + "V" * 498], 1),
    ("no dough", 9, ["LP" * 26 + "V" * 448], 4),
    ("many batches", 10, ["V" * 10] * 50, 2),
    ("the deepest search", 224, ["V" * 406] + DEEPEST, 9),
]


class Site(http.server.SimpleHTTPRequestHandler):
    def log_message(self, *_):
        pass


class Tab:
    def __init__(self, chromium, profile):
        flags = ["--headless", "--no-sandbox", "--remote-debugging-pipe", f"--user-data-dir={profile}"]
        # Chromium takes commands on descriptor 3, and answers on 4.
        shell = ["sh", "-c", 'exec "$@" 3<&0 4>&1 >/dev/null 2>&1', "sh"]
        self.process = subprocess.Popen(
            shell + [chromium] + flags, stdin=subprocess.PIPE, stdout=subprocess.PIPE
        )
        self.count, self.unread, self.session = 0, b"", {}
        target = self.call("Target.createTarget", url="about:blank")
        self.session = self.call("Target.attachToTarget", flatten=True, **target)
        self.call("Performance.enable", timeDomain="threadTicks")

    def call(self, method, **params):
        self.count += 1
        command = {"id": self.count, "method": method, "params": params, **self.session}
        self.process.stdin.write(json.dumps(command).encode() + b"\0")
        self.process.stdin.flush()
        while True:
            while b"\0" not in self.unread:
                self.unread += self.process.stdout.read1() or sys.exit("Chromium has stopped")
            text, self.unread = self.unread.split(b"\0", 1)
            reply = json.loads(text)
            if reply.get("id") == self.count:
                return reply.get("result", {})

    def run(self, script):
        reply = self.call("Runtime.evaluate", expression=script, returnByValue=True)
        return reply.get("result", {}).get("value")

    def wait_for(self, script):
        for _ in range(1200):
            if value := self.run(script):
                return value
            time.sleep(0.05)
        sys.exit(f"never true: {script}")

    def visit(self, address):
        self.run("window.isOld = true")
        self.call("Page.navigate", url=address)
        self.wait_for("!window.isOld && !!document.querySelector('.suspects')")

    def seconds_worked(self):
        metrics = self.call("Performance.getMetrics")["metrics"]
        return next(metric["value"] for metric in metrics if metric["name"] == "TaskDuration")


def check(tab, address):
    tab.visit(address)
    for name, number, batches, expected in GAMES:
        *finished, current = [{"moves": [MOVES[letter] for letter in batch]} for batch in batches]
        save = {"ovens": [[number, {"study": {"finished": finished, "current": current}}]]}
        tab.run(f"localStorage.bakery = {json.dumps(json.dumps(save))}")
        tab.visit(f"{address}?oven={number}")
        assert tab.run("document.querySelectorAll('.line').length") == 500
        before = tab.seconds_worked()
        tab.run("document.querySelector('.suggestion button').click()")
        steps = tab.wait_for("document.querySelectorAll('.plan li').length")
        seconds = tab.seconds_worked() - before
        print(f"{name}: {steps} steps in {seconds:.2f} s")
        assert steps == expected and seconds < 1


def main():
    names = [os.environ.get("CHROME"), os.environ.get("CHROME_PATH"), "chromium", "google-chrome"]
    chromium = next(filter(None, map(shutil.which, filter(None, names))), None)
    if chromium is None:
        with open(os.environ["SKIP_FILE"], "w") as reason:
            reason.write("there's no Chromium")
        return
    site = functools.partial(Site, directory=os.environ["SITE"])
    server = http.server.ThreadingHTTPServer(("127.0.0.1", 0), site)
    threading.Thread(target=server.serve_forever, daemon=True).start()
    with tempfile.TemporaryDirectory(ignore_cleanup_errors=True) as profile:
        tab = Tab(chromium, profile)
        try:
            check(tab, f"http://127.0.0.1:{server.server_port}/")
        finally:
            tab.process.terminate()
            tab.process.wait()


main()
