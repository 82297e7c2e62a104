#!/usr/bin/env python3
"""Removes the destination during a copy and makes another, which may be given the same inode."""
import os
import shutil
import signal
import subprocess
import time

from trees import PROGRAM, describe, write


def wait_until(condition):
    deadline = time.monotonic() + 30
    while not condition():
        assert time.monotonic() < deadline
        time.sleep(0.01)


def read(path):
    with open(path) as file:
        return file.read()


# This takes no space, and keeps the worker busy until it's killed.
os.mkdir("from")
write("from/data")
os.truncate("from/data", 1 << 36)

process = subprocess.Popen([PROGRAM, "-j", "1", "from", "to"], stderr=subprocess.PIPE, text=True)
try:
    wait_until(lambda: os.path.exists("to/data"))
    process.send_signal(signal.SIGSTOP)
    wait_until(lambda: "(stopped)" in read(f"/proc/{process.pid}/status"))
    worker = int(read(f"/proc/{process.pid}/task/{process.pid}/children"))
    os.kill(worker, signal.SIGKILL)
    wait_until(lambda: "(zombie)" in read(f"/proc/{worker}/status"))

    shutil.rmtree("to")
    os.mkdir("to")
    write("to/data", b"mine")
    expected = describe("to")
    process.send_signal(signal.SIGCONT)
    log = process.communicate(timeout=30)[1]
finally:
    process.kill()
assert process.returncode == 2 and '"to" was replaced during the run' in log, log
assert describe("to") == expected
