#!/usr/bin/env python3
"""No touch leaves a phone zoomed in with no way back.

A page test's zoom ends when its fingers lift, so this drives Chromium itself.
"""
import json
import os
import shutil
import subprocess
import tempfile
import threading
import time
from functools import partial
from http.server import SimpleHTTPRequestHandler, ThreadingHTTPServer
from pathlib import Path

# Drawing in software is slow, and nothing here looks at the picture.
SKIP_DRAWING = """
GPURenderPassEncoder.prototype.draw = GPURenderPassEncoder.prototype.drawIndexed = () => {};
"""

# A hold starts to blow after 14 steps.
FRAMES_TO_HOLD = 18


class Phone:
    """A tab with a touch screen. Places are in its pixels, whatever the zoom."""

    def __init__(self, chromium, profile, address):
        # Chromium keeps its sandbox, unless this machine has turned that off for Stet's own tests.
        sandbox = ["--no-sandbox"] if os.environ.get("STET_NO_BROWSER_SANDBOX") == "1" else []

        # It reads commands from descriptor 3, and answers on 4.
        self.process = subprocess.Popen(
            ["sh", "-c", 'exec "$@" 3<&0 4>&1 >/dev/null 2>&1', "sh", chromium, "--headless",
             *sandbox, "--disable-background-networking", f"--user-data-dir={profile}",
             "--remote-debugging-pipe", "--enable-unsafe-webgpu", "--enable-unsafe-swiftshader",
             "--use-webgpu-adapter=swiftshader", "--use-angle=swiftshader",
             "--enable-features=Vulkan", "--use-vulkan=swiftshader"],
            stdin=subprocess.PIPE, stdout=subprocess.PIPE,
        )
        self.calls, self.session = 0, {}
        tab = self.call("Target.createTarget", url="about:blank")
        self.session = self.call("Target.attachToTarget", **tab, flatten=True)
        self.resize(390, 844)
        self.call("Emulation.setTouchEmulationEnabled", enabled=True, maxTouchPoints=5)
        self.call("Page.enable")
        self.call("Page.addScriptToEvaluateOnNewDocument", source=SKIP_DRAWING)
        self.call("Page.navigate", url=address)

    def close(self):
        self.session = {}
        self.call("Browser.close")
        self.process.wait()

    def call(self, method, **params):
        self.calls += 1
        command = {"id": self.calls, "method": method, "params": params, **self.session}
        self.process.stdin.write(json.dumps(command).encode() + b"\0")
        self.process.stdin.flush()
        while True:
            reply = json.loads(b"".join(iter(lambda: self.process.stdout.read(1) or b"\0", b"\0")))
            if reply.get("id") == self.calls:
                assert "error" not in reply, reply
                return reply["result"]

    def ask(self, expression):
        reply = self.call("Runtime.evaluate",
                          expression=expression, returnByValue=True, awaitPromise=True)
        assert "exceptionDetails" not in reply, reply
        return reply["result"].get("value")

    def wait_for(self, expression):
        deadline = time.monotonic() + 60
        while not (value := self.ask(expression)):
            assert time.monotonic() < deadline, f"never true: {expression}"
            time.sleep(0.05)
        return value

    # The game steps at least once in a frame, however busy this machine is.
    def wait_frames(self, count):
        self.ask(f"(async () => {{ for (let k = 0; k < {count}; k++) "
                 "await new Promise(requestAnimationFrame) })()")

    def resize(self, width, height):
        self.call("Emulation.setDeviceMetricsOverride",
                  width=width, height=height, deviceScaleFactor=1, mobile=True)

    def touch(self, *fingers):
        """Puts fingers down at these places, or moves them there. With none, it lifts them all."""
        points = [{"id": k, "x": x, "y": y} for k, (x, y) in enumerate(fingers)]
        self.call("Input.dispatchTouchEvent",
                  type="touchStart" if fingers else "touchEnd", touchPoints=points)

    def slide(self, starts, ends):
        for k in range(7):
            self.touch(*[(x + (to_x - x) * k / 6, y + (to_y - y) * k / 6)
                         for (x, y), (to_x, to_y) in zip(starts, ends)])
        self.touch()
        self.wait_frames(3)

    def press(self, label):
        self.wait_for(f"""(button => button && (button.click(), true))(
          [...document.querySelectorAll("button")]
            .findLast(it => (it.ariaLabel ?? it.textContent) == "{label}"))""")
        self.wait_frames(3)

    def scale(self):
        return self.ask("visualViewport.scale")

    def zoom_in(self):
        """Zooms as a browser may, whatever the page allows."""
        self.call("Emulation.setPageScaleFactor", pageScaleFactor=1.5)
        self.wait_for("visualViewport.scale > 1")
        self.wait_frames(3)

    def middle(self, selector):
        return self.ask(f"""(box => [box.x + box.width / 2, box.y + box.height / 2])(
          document.querySelector("{selector}").getBoundingClientRect())""")

    def supplies(self):
        return self.ask('[...document.querySelectorAll(".left b")].map(it => +it.textContent)')

    def out_of_view(self):
        return self.ask("""[".scoreboard", ".tools", ".breathe", ".ledger"].filter(panel => {
          const box = document.querySelector(panel).getBoundingClientRect(), view = visualViewport;
          return box.left < view.offsetLeft || box.right > view.offsetLeft + view.width
            || box.top < view.offsetTop || box.bottom > view.offsetTop + view.height;
        })""")


def across(x, y, gap):
    return [(x - gap / 2, y), (x + gap / 2, y)]


def along(x, y, gap):
    return [(x, y - gap / 2), (x, y + gap / 2)]


WIDE, NARROW = across(195, 420, 300), across(195, 420, 60)


def expect_way_back(phone, case):
    if phone.scale() > 1:
        phone.slide(WIDE, NARROW)
    found = (phone.out_of_view(), phone.supplies())
    assert found == ([], [100, 3]), f"{case}: out of view, and breath and flicks: {found}"


def zooms_that_begin_anywhere(phone):
    """Goes from the open pool to trial 1, spreading two fingers on and beside each dialog."""
    for opener, closer in [("Trials", "Trial 1"), ("How to play", "Dive in"), ("Finish", "Try again")]:
        phone.press(opener)
        for x, y in [(195, 560), phone.middle("dialog"), (195, 20)]:
            phone.slide(across(x, y, 100), across(x, y, 200))
        if not phone.ask('!!document.querySelector("dialog[open]")'):
            phone.press(opener)
        phone.press(closer)
        expect_way_back(phone, f"a spread after {opener}")

    for panel, line, gap in [(".tools", along, 100), (".breathe", across, 60)]:
        x, y = phone.middle(panel)
        phone.slide(line(x, y, gap), line(x, y, 200))
        expect_way_back(phone, f"a spread on {panel}")


def pinches_of_every_pace(phone):
    """Each prelude is the fingers that are down at each stage, and how long they then rest."""
    for prelude in [
        [],
        [(WIDE, FRAMES_TO_HOLD)],
        [(WIDE[:1], FRAMES_TO_HOLD)],
        [([(45, 300)], 1), (WIDE[:1], 1)],
    ]:
        phone.zoom_in()
        for fingers, frames in prelude:
            phone.touch(*fingers)
            phone.wait_frames(frames)
        phone.slide(WIDE, NARROW)
        assert phone.scale() == 1, f"a pinch after {prelude} didn't zoom out"
        expect_way_back(phone, f"a pinch after {prelude}")

    # The browser never takes this one over, since the fingers don't move.
    phone.zoom_in()
    phone.slide(WIDE, WIDE)
    expect_way_back(phone, "a pinch that was given up")


def a_zoom_that_outlasts_a_reload(phone):
    phone.zoom_in()
    phone.ask("window.isOld = true")
    phone.call("Page.reload")
    phone.wait_for('!window.isOld && !!document.querySelector(".tools")')
    for label in ["Trials", "Trial 1"]:
        phone.press(label)
    assert phone.scale() > 1
    expect_way_back(phone, "a reload")


def one_finger_still_plays(phone):
    phone.zoom_in()
    phone.slide([(195, 300)], [(195, 500)])
    assert phone.supplies() == [100, 2], "a drag made no ring while zoomed in"
    phone.slide([(195, 420)], [(195, 420)])
    breath = phone.supplies()[0]
    assert 84 <= breath <= 92, "a tap blew no puff while zoomed in"

    phone.slide(WIDE, NARROW)
    phone.touch((195, 420))
    phone.wait_for(f'document.querySelector(".left b").textContent < {breath}')
    phone.touch()


def a_dialog_scrolls(phone):
    phone.resize(844, 390)
    phone.press("How to play")
    phone.ask('document.querySelector("dialog").scrollTop = 0')
    phone.slide([(422, 300)], [(422, 100)])
    assert phone.ask('document.querySelector("dialog").scrollTop') > 100


class QuietHandler(SimpleHTTPRequestHandler):
    def log_message(self, *_):
        pass


def main():
    chromium = os.environ.get("CHROME_PATH") or os.environ.get("CHROME") or shutil.which("chromium")
    if not chromium:
        Path(os.environ["SKIP_FILE"]).write_text("there's no Chromium")
        return

    handler = partial(QuietHandler, directory=os.environ["SITE"])
    server = ThreadingHTTPServer(("127.0.0.1", 0), handler)
    threading.Thread(target=server.serve_forever, daemon=True).start()
    with tempfile.TemporaryDirectory(ignore_cleanup_errors=True) as profile:
        phone = Phone(chromium, profile, f"http://127.0.0.1:{server.server_port}/")
        try:
            zooms_that_begin_anywhere(phone)
            pinches_of_every_pace(phone)
            a_zoom_that_outlasts_a_reload(phone)
            one_finger_still_plays(phone)
            a_dialog_scrolls(phone)
        finally:
            phone.close()


if __name__ == "__main__":
    main()
