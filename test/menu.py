#!/usr/bin/env python3
"""The browser's menu doesn't open over the pool, or over the words that lie on it.

A page test can't tell whether an event's default was prevented, so this asks Chromium.
"""
import os
import re
import shutil
import subprocess
import tempfile
import threading
from functools import partial
from http.server import SimpleHTTPRequestHandler, ThreadingHTTPServer
from pathlib import Path

# dispatchEvent returns true if the browser would go on to open its menu.
PROBE = """
const timer = setInterval(() => {
  if (!document.querySelector("canvas")) return;
  clearInterval(timer);
  const opens = ([x, y]) => document.elementFromPoint(x * innerWidth, y * innerHeight)
    .dispatchEvent(new MouseEvent("contextmenu", { bubbles: true, cancelable: true, button: 2 }));
  document.title = "menus: " + [[0.05, 0.05], [0.3, 0.3], [0.5, 0.97]].filter(opens).length;
}, 10);
"""

chromium = os.environ.get("CHROME_PATH") or os.environ.get("CHROME") or shutil.which("chromium")
if not chromium:
    Path(os.environ["SKIP_FILE"]).write_text("there's no Chromium")
    raise SystemExit

# Chromium keeps its sandbox, unless this machine has turned that off for Stet's own tests.
sandbox = ["--no-sandbox"] if os.environ.get("STET_NO_BROWSER_SANDBOX") == "1" else []

with tempfile.TemporaryDirectory(ignore_cleanup_errors=True) as folder:
    site = shutil.copytree(os.environ["SITE"], Path(folder, "site"))
    (site / "probe.js").write_text(PROBE)
    index = site / "index.html"
    index.write_text(index.read_text().replace("</head>", '<script src="/probe.js"></script></head>'))

    handler = partial(SimpleHTTPRequestHandler, directory=site)
    server = ThreadingHTTPServer(("127.0.0.1", 0), handler)
    threading.Thread(target=server.serve_forever, daemon=True).start()
    page = subprocess.run(
        [chromium, "--headless", *sandbox, "--disable-background-networking",
         f"--user-data-dir={folder}/profile", "--virtual-time-budget=3000", "--dump-dom",
         f"http://127.0.0.1:{server.server_port}/"],
        capture_output=True, text=True, timeout=120, check=True,
    ).stdout

title = re.search("<title>(.*)</title>", page)[1]
assert title == "menus: 0", title
