#!/usr/bin/env python3
"""No touch leaves a phone zoomed in with no way back.

A page test's zoom ends when its fingers lift, so this drives Chromium itself.
"""
import json
import os
import shutil
import subprocess
import tempfile
import threading
import time
from functools import partial
from http.server import SimpleHTTPRequestHandler, ThreadingHTTPServer
from pathlib import Path

# Drawing in software is slow, and nothing here looks at the picture.
SKIP_DRAWING = """
GPURenderPassEncoder.prototype.draw = GPURenderPassEncoder.prototype.drawIndexed = () => {};
"""


class Phone:
    """A touch screen of 390x844. Places are in its pixels, whatever the zoom."""

    def __init__(self, chromium, profile, address):
        # Chromium keeps its sandbox, unless this machine has turned that off for Stet's own tests.
        sandbox = ["--no-sandbox"] if os.environ.get("STET_NO_BROWSER_SANDBOX") == "1" else []

        # It reads commands from descriptor 3, and answers on 4.
        self.process = subprocess.Popen(
            ["sh", "-c", 'exec "$@" 3<&0 4>&1 >/dev/null 2>&1', "sh", chromium, "--headless",
             *sandbox, "--disable-background-networking", f"--user-data-dir={profile}",
             "--remote-debugging-pipe", "--enable-unsafe-webgpu", "--enable-unsafe-swiftshader",
             "--use-webgpu-adapter=swiftshader", "--use-angle=swiftshader",
             "--enable-features=Vulkan", "--use-vulkan=swiftshader"],
            stdin=subprocess.PIPE, stdout=subprocess.PIPE,
        )
        self.calls, self.session = 0, {}
        tab = self.call("Target.createTarget", url="about:blank")
        self.session = self.call("Target.attachToTarget", **tab, flatten=True)
        self.call("Emulation.setDeviceMetricsOverride",
                  width=390, height=844, deviceScaleFactor=1, mobile=True)
        self.call("Emulation.setTouchEmulationEnabled", enabled=True, maxTouchPoints=5)
        self.call("Page.enable")
        self.call("Page.addScriptToEvaluateOnNewDocument", source=SKIP_DRAWING)
        self.call("Page.navigate", url=address)

    def close(self):
        self.session = {}
        self.call("Browser.close")
        self.process.wait()

    def call(self, method, **params):
        self.calls += 1
        command = {"id": self.calls, "method": method, "params": params, **self.session}
        self.process.stdin.write(json.dumps(command).encode() + b"\0")
        self.process.stdin.flush()
        while True:
            reply = json.loads(b"".join(iter(lambda: self.process.stdout.read(1) or b"\0", b"\0")))
            if reply.get("id") == self.calls:
                assert "error" not in reply, reply
                return reply["result"]

    def ask(self, expression):
        reply = self.call("Runtime.evaluate",
                          expression=expression, returnByValue=True, awaitPromise=True)
        assert "exceptionDetails" not in reply, reply
        return reply["result"].get("value")

    def wait_for(self, expression):
        deadline = time.monotonic() + 60
        while not (value := self.ask(expression)):
            assert time.monotonic() < deadline, f"never true: {expression}"
            time.sleep(0.05)
        return value

    # The game steps at least once in a frame, however busy this machine is.
    def wait_frames(self, count):
        self.ask(f"(async () => {{ for (let k = 0; k < {count}; k++) "
                 "await new Promise(requestAnimationFrame) })()")

    def touch(self, *fingers):
        """Puts fingers down at these places, or moves them there. With none, it lifts them all."""
        points = [{"id": k, "x": x, "y": y} for k, (x, y) in enumerate(fingers)]
        self.call("Input.dispatchTouchEvent",
                  type="touchStart" if fingers else "touchEnd", touchPoints=points)
        self.wait_frames(1)

    def press(self, label):
        self.wait_for(f"""(button => button && (button.click(), true))(
          [...document.querySelectorAll("button")]
            .findLast(it => (it.ariaLabel ?? it.textContent) == "{label}"))""")
        self.wait_frames(15)

    def pinch(self, x, y, start, end):
        """Takes two fingers, side by side around a place, from one distance apart to another."""
        for k in range(11):
            half = (start + (end - start) * k / 10) / 2
            self.touch((x - half, y), (x + half, y))
        self.touch()
        self.wait_frames(5)

    def scale(self):
        return self.ask("visualViewport.scale")

    def supplies(self):
        return self.ask('[...document.querySelectorAll(".left b")].map(it => +it.textContent)')

    def out_of_view(self):
        return self.ask("""[".scoreboard", ".tools", ".breathe", ".ledger"].filter(panel => {
          const box = document.querySelector(panel).getBoundingClientRect(), view = visualViewport;
          return box.left < view.offsetLeft || box.right > view.offsetLeft + view.width
            || box.top < view.offsetTop || box.bottom > view.offsetTop + view.height;
        })""")


def expect_whole_fresh_trial(phone, case):
    found = (phone.out_of_view(), phone.supplies())
    assert found == ([], [100, 3]), f"{case}: out of view, and breath and flicks: {found}"


def spread_on_the_help(phone):
    phone.press("How to play")
    phone.pinch(195, 560, 100, 200)
    phone.press("Dive in")
    if phone.scale() > 1:
        phone.pinch(195, 420, 300, 60)
    expect_whole_fresh_trial(phone, "a spread on the help")


class QuietHandler(SimpleHTTPRequestHandler):
    def log_message(self, *_):
        pass


def main():
    chromium = os.environ.get("CHROME_PATH") or os.environ.get("CHROME") or shutil.which("chromium")
    if not chromium:
        Path(os.environ["SKIP_FILE"]).write_text("there's no Chromium")
        return

    handler = partial(QuietHandler, directory=os.environ["SITE"])
    server = ThreadingHTTPServer(("127.0.0.1", 0), handler)
    threading.Thread(target=server.serve_forever, daemon=True).start()
    with tempfile.TemporaryDirectory(ignore_cleanup_errors=True) as profile:
        phone = Phone(chromium, profile, f"http://127.0.0.1:{server.server_port}/")
        try:
            for label in ["Trials", "Trial 1"]:
                phone.press(label)
            spread_on_the_help(phone)
        finally:
            phone.close()


if __name__ == "__main__":
    main()
