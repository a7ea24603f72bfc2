"""What the scripts here share: finding Chromium, serving the built site, and driving a tab."""
import json
import os
import shutil
import subprocess
import tempfile
import threading
import time
from contextlib import contextmanager
from functools import partial
from http.server import SimpleHTTPRequestHandler, ThreadingHTTPServer
from pathlib import Path

# Drawing in software is slow, and no script looks at the picture.
SKIP_DRAWING = """
GPURenderPassEncoder.prototype.draw = GPURenderPassEncoder.prototype.drawIndexed = () => {};
"""


@contextmanager
def command():
    """The command for a headless Chromium with a new profile. With none, the script is skipped."""
    path = os.environ.get("CHROME_PATH") or os.environ.get("CHROME") or shutil.which("chromium")
    if not path:
        Path(os.environ["SKIP_FILE"]).write_text("there's no Chromium")
        raise SystemExit

    # Chromium keeps its sandbox, unless this machine has turned that off for Stet's own tests.
    sandbox = ["--no-sandbox"] if os.environ.get("STET_NO_BROWSER_SANDBOX") == "1" else []
    with tempfile.TemporaryDirectory(ignore_cleanup_errors=True) as profile:
        yield [path, "--headless", *sandbox, "--disable-background-networking",
               f"--user-data-dir={profile}"]


class QuietHandler(SimpleHTTPRequestHandler):
    def log_message(self, *_):
        pass


def serve(site):
    """Serves this folder until the script ends, and returns its address."""
    server = ThreadingHTTPServer(("127.0.0.1", 0), partial(QuietHandler, directory=site))
    threading.Thread(target=server.serve_forever, daemon=True).start()
    return f"http://127.0.0.1:{server.server_port}/"


class Tab:
    """A tab with a software GPU."""

    def __init__(self, chromium):
        # Chromium reads commands from descriptor 3, and answers on 4.
        self.process = subprocess.Popen(
            ["sh", "-c", 'exec "$@" 3<&0 4>&1 >/dev/null 2>&1', "sh", *chromium,
             "--remote-debugging-pipe", "--enable-unsafe-webgpu", "--enable-unsafe-swiftshader",
             "--use-webgpu-adapter=swiftshader", "--use-angle=swiftshader",
             "--enable-features=Vulkan", "--use-vulkan=swiftshader"],
            stdin=subprocess.PIPE, stdout=subprocess.PIPE,
        )
        self.calls, self.session = 0, {}
        tab = self.call("Target.createTarget", url="about:blank")
        self.session = self.call("Target.attachToTarget", **tab, flatten=True)

    def __enter__(self):
        return self

    def __exit__(self, *_):
        self.session = {}
        self.call("Browser.close")
        self.process.wait()

    def open_pool(self):
        self.call("Page.enable")
        self.call("Page.addScriptToEvaluateOnNewDocument", source=SKIP_DRAWING)
        self.call("Page.navigate", url=serve(os.environ["SITE"]))

    def call(self, method, **params):
        self.calls += 1
        command = {"id": self.calls, "method": method, "params": params, **self.session}
        self.process.stdin.write(json.dumps(command).encode() + b"\0")
        self.process.stdin.flush()
        while True:
            reply = json.loads(b"".join(iter(lambda: self.process.stdout.read(1) or b"\0", b"\0")))
            if reply.get("id") == self.calls:
                assert "error" not in reply, reply
                return reply["result"]

    def ask(self, expression):
        reply = self.call("Runtime.evaluate",
                          expression=expression, returnByValue=True, awaitPromise=True)
        assert "exceptionDetails" not in reply, reply
        return reply["result"].get("value")

    def wait_for(self, expression):
        deadline = time.monotonic() + 60
        while not (value := self.ask(expression)):
            assert time.monotonic() < deadline, f"never true: {expression}"
            time.sleep(0.05)
        return value

    # The game steps at least once in a frame, however busy this machine is.
    def wait_frames(self, count):
        self.ask(f"(async () => {{ for (let k = 0; k < {count}; k++) "
                 "await new Promise(requestAnimationFrame) })()")

    def press(self, label):
        self.wait_for(f"""(button => button && (button.click(), true))(
          [...document.querySelectorAll("button")]
            .findLast(it => (it.ariaLabel ?? it.textContent) == "{label}"))""")
        self.wait_frames(3)

    def supplies(self):
        """A trial's breath and flicks."""
        return self.ask('[...document.querySelectorAll(".left b")].map(it => +it.textContent)')
