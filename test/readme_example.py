#!/usr/bin/env python3
"""Runs the example in README.md on the built server, and checks that it prints what's shown there."""
import os
import re
import subprocess
from pathlib import Path

from service import ADMIN, serving

readme = (Path(__file__).resolve().parent.parent / "README.md").read_text(encoding="utf-8")
[example], [shown] = (re.findall(rf"^```{kind}\n(.*?)^```", readme, re.M | re.S) for kind in ("sh", "text"))

with serving():
    printed = subprocess.check_output(["sh", "-e"], input=example, env={**os.environ, "ADMIN_TOKEN": ADMIN},
                                      encoding="utf-8")
assert printed == shown, printed
