#!/usr/bin/env python3
"""Kills real workers and whole runs in the middle of an update."""
import os
import shutil
import subprocess
import time

from trees import PROGRAM, describe, make_wide_tree, run, with_faults, write

make_wide_tree("from", folders=12, files_each=10)
make_wide_tree("old", folders=15, files_each=11)
source, snapshot = describe("from"), describe("old")

# Each worker is killed at its fourth such call. With one at a time, no task is given up.
for call in ["renameat,renameat2", "linkat", "utimensat"]:
    subprocess.run(["cp", "-al", "old", call], check=True)
    killer = with_faults(f"{call}:signal=KILL:when=4")
    assert "died" in run("-j", "1", "--update", "--delete", "from", call, prefix=killer).stderr
    assert describe(call) == source and describe("old") == snapshot, call

# A task that's given up leaves the old version, and no scratch file.
os.makedirs("new/folder")
write("new/folder/data", b"old")
run("new", "to")
write("new/folder/data", b"new")
before = describe("to")
killer = with_faults("renameat,renameat2:signal=KILL")
assert "5 workers died" in run("--update", "new", "to", code=1, prefix=killer).stderr
assert describe("to") == before

# This takes no space, and keeps the worker busy until the run is killed.
for is_folder_lost in [False, True]:
    os.truncate("new/folder/data", 1 << 36)
    process = subprocess.Popen([PROGRAM, "--update", "new", "to"])
    try:
        deadline = time.monotonic() + 30
        while len(os.listdir("to/folder")) == 1:
            assert time.monotonic() < deadline
            time.sleep(0.01)
    finally:
        process.kill()
        process.wait()
    assert os.stat("to").st_mode & 0o777 == 0o700 and os.path.getsize("to/folder/data") == 3

    if is_folder_lost:
        shutil.rmtree("new/folder")
    else:
        write("new/folder/data", b"new")
    assert " 0 removed" in run("--update", "new", "to", code=int(is_folder_lost)).stdout
    assert os.listdir("to/folder") == ["data"]
