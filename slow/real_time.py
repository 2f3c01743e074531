#!/usr/bin/env python3
"""Taps the built site in Chromium: with the processor slowed, and while the page is gliding.

A page test can't do these, since its clock stands still while the page works. They take about a
minute, so the gate leaves them out. Run `stet build`, and then this, from the project's top.
"""
import functools
import http.server
import json
import os
import shutil
import signal
import subprocess
import sys
import tempfile
import threading
import time

# Gate 1 springs back unless it's held until the wave has got round to its other spring. That takes
# two beats in the ring of three, and three in the ring of four.
RING_OF_THREE = "1.100.100.1.-8_2.200.100.3.6_3.200.200.5.6~1.2.4.0_2.3.4.0_1.3.2.0"
RING_OF_FOUR = (
    "1.100.100.1.-8_2.200.100.3.6_3.200.200.3.6_4.100.200.5.6~1.2.4.0_2.3.4.0_3.4.4.0_1.4.2.0"
)


class Files(http.server.SimpleHTTPRequestHandler):
    def log_message(self, *_):
        pass


class Tab:
    """Speaks the DevTools protocol, over Chromium's pipe."""

    def __init__(self, chromium):
        self.chromium, self.unread, self.calls, self.session = chromium, b"", 0, {}
        target = self.call("Target.createTarget", url="about:blank")
        self.session = self.call("Target.attachToTarget", flatten=True, **target)

    def call(self, method, **params):
        self.calls += 1
        request = {"id": self.calls, "method": method, "params": params, **self.session}
        self.chromium.stdin.write(json.dumps(request).encode() + b"\0")
        self.chromium.stdin.flush()
        while True:
            while b"\0" not in self.unread:
                self.unread += self.chromium.stdout.read1() or sys.exit("Chromium has gone.")
            message, self.unread = self.unread.split(b"\0", 1)
            reply = json.loads(message)
            if reply.get("id") == self.calls:
                return reply["result"] if "result" in reply else sys.exit(str(reply))

    def ask(self, script):
        return self.call("Runtime.evaluate", expression=script, returnByValue=True)["result"]["value"]

    def texts(self, selector):
        return self.ask(f"[...document.querySelectorAll('{selector}')].map(it => it.textContent)")

    def box(self, selector):
        return self.ask(f"document.querySelector('{selector}').getBoundingClientRect().toJSON()")

    def resize(self, width, height, is_phone=False):
        size = {"width": width, "height": height, "deviceScaleFactor": 1}
        self.call("Emulation.setDeviceMetricsOverride", mobile=is_phone, **size)
        self.call("Emulation.setTouchEmulationEnabled", enabled=is_phone)

    def touch(self, kind, *points, **when):
        fingers = [{"x": x, "y": y} for x, y in points]
        self.call("Input.dispatchTouchEvent", type=kind, touchPoints=fingers, **when)

    def click(self, selector):
        box = self.box(selector)
        x, y = box["x"] + box["width"] / 2, box["y"] + box["height"] / 2
        for kind in ["mousePressed", "mouseReleased"]:
            self.call("Input.dispatchMouseEvent", type=kind, x=x, y=y, button="left", clickCount=1)

    def wait_for_stops(self, count):
        marks = "document.querySelector('.stops')?.getAttribute('d').match(/M/g).length ?? 0"
        while self.ask(marks) != count:
            time.sleep(0.1)


def tap_gate_1(tab):
    """Returns the rows and the gates on the right, once the wave is over. Then starts over."""
    tab.click("#gate-1")
    tab.wait_for_stops(2)
    rows = " ".join(row.replace(" ", "") for row in reversed(tab.texts(".snaps b")))
    right = " ".join(tab.texts(".gate .side-right .gate-number"))
    tab.click(".masthead button")
    tab.wait_for_stops(1)
    return rows, right


def count_wrong_taps(tab, address):
    wrong = 0
    tab.resize(1280, 800)
    for board, tries, expected in [
        (RING_OF_THREE, 10, ("1→ 2→ 3→", "1 2 3")),
        (RING_OF_FOUR, 2, ("1→ 2→ 3→ 1←", "2 3")),
    ]:
        for rate in [1, 6, 10]:
            tab.call("Page.navigate", url=f"{address}/?board={board}")
            tab.wait_for_stops(1)
            tab.call("Emulation.setCPUThrottlingRate", rate=rate)
            misses = [seen for _ in range(tries) if (seen := tap_gate_1(tab)) != expected]
            tab.call("Emulation.setCPUThrottlingRate", rate=1)
            print(f"Slowed {rate} times, {len(misses)} of {tries} taps missed {expected}.", *set(misses))
            wrong += len(misses)
    return wrong


def flick_and_catch(tab, address):
    """Flicks the page, and stops it with a finger on the frame's handle.

    Returns the count of snaps, or None if the finger missed the handle or the page had stopped.
    """
    tab.call("Page.navigate", url=f"{address}/?board={RING_OF_THREE}")
    time.sleep(0.5)
    tab.wait_for_stops(1)
    tab.ask("document.querySelector('.handle').scrollIntoView({ block: 'center' }), true")
    time.sleep(0.5)
    tab.ask("""
        addEventListener('scroll', () => window.isGliding = true),
        addEventListener('scrollend', () => window.isGliding = false),
        addEventListener('pointerdown', it => window.isCaught = window.isGliding && !!it.target.max),
        true
    """)
    y, start = tab.box(".readings")["bottom"] + 20, time.time()
    tab.touch("touchStart", (195, y), timestamp=start)
    for step in range(1, 6):
        tab.touch("touchMove", (195, y - 12 * step), timestamp=start + 0.016 * step)
    tab.touch("touchEnd", timestamp=start + 0.085)
    time.sleep(0.1)
    tab.touch("touchStart", (340, tab.box(".handle input")["top"] + 2))
    tab.touch("touchEnd")
    time.sleep(1)
    return tab.texts(".snap-count")[0] if tab.ask("!!window.isCaught") else None


def count_wrong_catches(tab, address):
    tab.resize(390, 500, is_phone=True)
    counts = [count for _ in range(6) if (count := flick_and_catch(tab, address))]
    print("Stopping the page with a finger on the handle gave", counts)
    return sum(count != "0 snaps" for count in counts) if counts else sys.exit("Every finger missed.")


def main():
    signal.signal(signal.SIGALRM, lambda *_: sys.exit("The page never came to rest."))
    signal.alarm(480)
    files = functools.partial(Files, directory=os.environ.get("SITE", "site/tmp/site"))
    server = http.server.ThreadingHTTPServer(("127.0.0.1", 0), files)
    threading.Thread(target=server.serve_forever, daemon=True).start()

    program = os.environ.get("CHROME_PATH") or shutil.which("chromium") or sys.exit("No Chromium.")
    with tempfile.TemporaryDirectory(ignore_cleanup_errors=True) as profile:
        flags = ["--headless", "--remote-debugging-pipe", f"--user-data-dir={profile}"]

        # Root can't have Chromium's sandbox.
        if os.getuid() == 0:
            flags.append("--no-sandbox")

        # The pipe is Chromium's files 3 and 4.
        command = ["sh", "-c", 'exec "$@" 3<&0 4>&1 </dev/null >/dev/null 2>&1', "sh", program, *flags]
        with subprocess.Popen(command, stdin=subprocess.PIPE, stdout=subprocess.PIPE) as chromium:
            try:
                tab, address = Tab(chromium), f"http://127.0.0.1:{server.server_port}"
                return count_wrong_taps(tab, address) + count_wrong_catches(tab, address)
            finally:
                chromium.terminate()


sys.exit(1 if main() else 0)
