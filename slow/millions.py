#!/usr/bin/env python3
"""Copies two million entries in nested folders, and then a million in one folder.

Run it in an empty folder with 20 GB free, with the built program's path in PROGRAM.
"""
import os
import subprocess
import sys
import time

sys.path.insert(0, os.path.join(os.path.dirname(os.path.abspath(__file__)), "..", "test"))
from trees import describe, make_wide_tree, run

for folders, files_each in [(20_000, 100), (1, 1_000_000)]:
    make_wide_tree("from", folders, files_each)
    os.sync()
    start = time.monotonic()
    output = run("from", "to").stdout
    count = folders * (files_each + 1)
    print(f"{count} entries took {time.monotonic() - start:.1f} s")
    assert output == f"{count} copied, 0 failed\n{count} compared, 0 differences\n"
    assert describe("to") == describe("from")
    subprocess.run("chmod -R u+w from to && rm -r from to", shell=True, check=True)
