#!/usr/bin/env python3
"""Kills real workers in the middle of a copy."""
import os
import random
import resource
import signal
import subprocess

from trees import PROGRAM, describe, make_wide_tree, run


def workers_of(process):
    with open(f"/proc/{process.pid}/task/{process.pid}/children") as file:
        return [int(word) for word in file.read().split()]


make_wide_tree("from", folders=200, files_each=100)
command = [PROGRAM, "-v", "-j", "3", "from", "to"]
process = subprocess.Popen(command, stderr=subprocess.PIPE, text=True)

# Four deaths are too few for any task to be given up, however they fall.
deaths = 0
for number, line in enumerate(process.stderr):
    deaths += "died" in line
    if number in (10, 18, 26, 34):
        os.kill(random.choice(workers_of(process)), signal.SIGKILL)
assert process.wait() == 0 and deaths > 0
assert describe("to") == describe("from")


def allow_few_files():
    resource.setrlimit(resource.RLIMIT_NOFILE, (64, 64))


assert "going on with" in run("-j", "500", "from", "crowded", preexec_fn=allow_few_files).stderr
assert describe("crowded") == describe("from")
