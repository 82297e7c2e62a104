#!/usr/bin/env python3
"""Copies two million entries in nested folders, and then a million in one folder, and updates each.

Run it in an empty folder with 20 GB free, with the built program's path in PROGRAM.
"""
import os
import subprocess
import sys
import time

sys.path.insert(0, os.path.join(os.path.dirname(os.path.abspath(__file__)), "..", "test"))
from trees import describe, make_wide_tree, run, write


def timed(*arguments):
    start = time.monotonic()
    return run(*arguments).stdout, time.monotonic() - start


for folders, files_each in [(20_000, 100), (1, 1_000_000)]:
    make_wide_tree("from", folders, files_each)
    os.sync()
    output, seconds = timed("from", "to")
    count = folders * (files_each + 1)
    print(f"{count} entries took {seconds:.1f} s")
    assert output == f"{count} copied, 0 failed\n{count} compared, 0 differences\n"
    assert describe("to") == describe("from")

    # With a snapshot, the coordinator has to hear of every file.
    for has_snapshot in [False, True]:
        if has_snapshot:
            subprocess.run("cp -al to snap && sync", shell=True, check=True)
        _, comparing = timed("--compare-only", "from", "to")
        write("from/file0", os.urandom(8))
        output, updating = timed("--update", "from", "to")
        print(f"  comparing took {comparing:.1f} s, and updating {updating:.1f} s")
        assert output.startswith(f"1 copied, {count - 1} kept, 0 removed, 0 failed\n")
        assert updating <= 3 * comparing

    os.mkdir("empty")
    output, seconds = timed("--update", "--delete", "empty", "to")
    print(f"  deleting took {seconds:.1f} s")
    assert output.startswith(f"0 copied, 1 kept, {count - 1} removed, 0 failed\n")
    subprocess.run("chmod -R u+w from snap && rm -r from to snap empty", shell=True, check=True)
