#!/usr/bin/env python3
"""Runs README.md's example, and expects the output that it shows."""
import os
import re
import subprocess

from trees import PROGRAM

with open(os.path.join(os.path.dirname(__file__), "..", "README.md")) as readme:
    steps = re.findall(r"^    \$ (.*)\n((?:    [^$].*\n)*)", readme.read(), re.MULTILINE)
assert any("--update" in command for command, _ in steps)

os.mkdir("tmp")
os.symlink(PROGRAM, "tmp/main")
for command, shown in steps:
    result = subprocess.run(command, shell=True, capture_output=True, text=True, timeout=60)
    assert result.stdout.splitlines() == [line.strip() for line in shown.splitlines()], result
    assert result.stderr == "", result
