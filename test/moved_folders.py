#!/usr/bin/env python3
"""Moves a folder out of the destination while an update is changing it."""
import os
import subprocess
import time

from trees import PROGRAM, with_faults, write

COUNT = 3000
start = os.getcwd()

# This leaves half a minute for the move.
slowly = with_faults("unlinkat,renameat,renameat2:delay_enter=10000")


def begin(case, folders):
    os.chdir(start)
    os.makedirs(f"{case}/from")
    os.chdir(case)
    for folder in folders:
        os.makedirs(folder)
        for number in range(COUNT):
            write(f"{folder}/{number}", folder.encode())


def files_in(folder):
    return {(entry.name, entry.inode()) for entry in os.scandir(folder) if entry.name.isdigit()}


def update(options, busy, moved, saved):
    """Moves `moved` to `saved` once files have begun to go from `busy`, which is at or below it."""
    had = files_in(busy)
    command = [*slowly, PROGRAM, "-j", "1", "--update", *options, "from", "to"]
    with subprocess.Popen(command, stdout=subprocess.PIPE, stderr=subprocess.PIPE) as process:
        while len(had - files_in(busy)) < 5:
            assert process.poll() is None
            time.sleep(0.01)
        os.rename(moved, saved)
        rescued = busy.replace(moved, saved)
        had = files_in(rescued)
        output, log = process.communicate(timeout=300)
    lost = had - files_in(rescued)
    assert had and len(lost) <= 1, f"{len(lost)} of {len(had)} rescued files were lost"
    assert len(os.listdir(rescued)) == len(files_in(rescued))
    return process.returncode, output.decode().splitlines()[1:-1], log.decode()


begin("rescued", ["to/old"])
assert update(["--delete"], "to/old", "to/old", "saved") == (0, [], "")

begin("into the source", ["to/old"])
result = update(["--delete"], "to/old", "to/old", "from/old")
assert result[0] == 1 and "old: missing from the copy" in result[1] and result[2] == "", result

begin("from above", ["to/old/a/b"])
assert update(["--delete"], "to/old/a/b", "to/old", "saved") == (0, [], "")

begin("replaced", ["from/docs", "to/docs"])
code, differences, log = update([], "to/docs", "to/docs", "saved")
assert (code, differences) == (1, ["docs: missing from the copy"]) and "can't copy docs/" in log
