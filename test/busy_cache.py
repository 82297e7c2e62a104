#!/usr/bin/env python3
"""Updates a copy while other programs use an excluded folder in it."""
import fcntl
import os
import signal
import threading

from trees import run, skip, write

os.mkdir("from")
os.makedirs("to/cache")
write("from/a")
write("to/cache/f")
run("--update", "--exclude", "cache", "from", "to")


def update():
    output = run("--update", "--exclude", "cache", "from", "to").stdout
    assert output == "0 copied, 2 kept, 0 removed, 0 failed\n2 compared, 0 differences\n"


def churn():
    while not done.is_set():
        os.mkdir("to/cache/new")
        os.rename("to/cache/new", "to/cache/cur")


done = threading.Event()
threading.Thread(target=churn).start()
try:
    for _ in range(200):
        update()
finally:
    done.set()

# Whoever opens a leased file makes the system signal its holder, and waits for an answer.
signal.signal(signal.SIGIO, signal.SIG_IGN)
leased = os.open("to/cache/f", os.O_RDWR)
try:
    fcntl.fcntl(leased, fcntl.F_SETLEASE, fcntl.F_WRLCK)
except OSError as error:
    skip(f"this disk doesn't give leases: {error}")
update()
assert fcntl.fcntl(leased, fcntl.F_GETLEASE) == fcntl.F_WRLCK, "the lease was broken"
