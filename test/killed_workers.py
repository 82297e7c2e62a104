#!/usr/bin/env python3
"""Kills real workers in the middle of a copy."""
import contextlib
import os
import random
import resource
import signal
import socket
import subprocess

from trees import PROGRAM, describe, make_wide_tree, run


def kill_a_worker(process):
    with open(f"/proc/{process.pid}/task/{process.pid}/children") as file:
        workers = file.read().split()

    # There are none for a moment between the copy and the comparison.
    with contextlib.suppress(IndexError, ProcessLookupError):
        os.kill(int(random.choice(workers)), signal.SIGKILL)


make_wide_tree("from", folders=200, files_each=100)

# The log's buffer only holds a few lines, so the copy can't finish while this script is delayed.
log, log_input = socket.socketpair()
log_input.setsockopt(socket.SOL_SOCKET, socket.SO_SNDBUF, 1)
process = subprocess.Popen([PROGRAM, "-v", "-j", "3", "from", "to"], stderr=log_input)
log_input.close()

# Four deaths are too few for any task to be given up, however they fall.
deaths = 0
for number, line in enumerate(log.makefile("rb", buffering=0)):
    deaths += b"died" in line
    if number in (10, 18, 26, 34):
        kill_a_worker(process)
assert process.wait() == 0 and deaths > 0
assert describe("to") == describe("from")


def allow_few_files():
    resource.setrlimit(resource.RLIMIT_NOFILE, (64, 64))


assert "going on with" in run("-j", "500", "from", "crowded", preexec_fn=allow_few_files).stderr
assert describe("crowded") == describe("from")
