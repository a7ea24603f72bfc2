#!/usr/bin/env python3
"""The browser's menu doesn't open over the pool, or over the words that lie on it.

A page test can't tell whether an event's default was prevented, so this asks Chromium.
"""
import os
import re
import shutil
import subprocess
import tempfile
from pathlib import Path

import chromium

# dispatchEvent returns true if the browser would go on to open its menu.
PROBE = """
const timer = setInterval(() => {
  if (!document.querySelector("canvas")) return;
  clearInterval(timer);
  const opens = ([x, y]) => document.elementFromPoint(x * innerWidth, y * innerHeight)
    .dispatchEvent(new MouseEvent("contextmenu", { bubbles: true, cancelable: true, button: 2 }));
  document.title = "menus: " + [[0.05, 0.05], [0.3, 0.3], [0.5, 0.97]].filter(opens).length;
}, 10);
"""

with chromium.command() as command, tempfile.TemporaryDirectory() as folder:
    site = shutil.copytree(os.environ["SITE"], Path(folder, "site"))
    (site / "probe.js").write_text(PROBE)
    index = site / "index.html"
    index.write_text(index.read_text().replace("</head>", '<script src="/probe.js"></script></head>'))

    page = subprocess.run(
        [*command, "--virtual-time-budget=3000", "--dump-dom", chromium.serve(site)],
        capture_output=True, text=True, timeout=120, check=True,
    ).stdout

title = re.search("<title>(.*)</title>", page)[1]
assert title == "menus: 0", title
