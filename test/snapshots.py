#!/usr/bin/env python3
"""Copies, compares and updates a year of daily snapshots of one large file."""
import os
import shutil

from trees import bytes_read, run, write

SIZE = 16 << 20
DAYS = sorted(f"day{day}" for day in range(1, 366))

os.makedirs("from/day1")
write("from/day1/disk", bytes(SIZE))
for day in DAYS[1:]:
    os.mkdir(f"from/{day}")
    os.link("from/day1/disk", f"from/{day}/disk")


def run_reading(times, *options, code=0):
    """Returns the lines printed, and checks that no more than that many files' worth was read."""
    before = bytes_read()
    output = run("-j", "8", *options, "from", "to", code=code).stdout
    files = (bytes_read() - before) / SIZE
    assert files < times + 0.5, f"{options} read the file {files:.0f} times"
    return output.splitlines()


def change_last_byte(path):
    info = os.stat(path)
    with open(path, "r+b") as file:
        file.seek(SIZE - 1)
        file.write(b"x")
    os.utime(path, ns=(info.st_atime_ns, info.st_mtime_ns))


same = "731 compared, 0 differences"
assert run_reading(3) == ["731 copied, 0 failed", same]
assert run_reading(2, "--compare-only") == [same]
assert run_reading(4, "--update") == ["0 copied, 731 kept, 0 removed, 0 failed", same]

change_last_byte("to/day1/disk")
listed = [f"{day}/disk: different contents" for day in DAYS]
assert run_reading(2, "--compare-only", code=1) == [*listed, "731 compared, 365 differences"]
assert run_reading(5, "--update") == ["365 copied, 366 kept, 0 removed, 0 failed", same]

# There are now two pairs of files, and a broken link takes a second walk.
folder = os.stat("to/day200")
os.remove("to/day200/disk")
shutil.copy2("from/day200/disk", "to/day200/disk")
change_last_byte("to/day200/disk")
os.utime("to/day200", ns=(folder.st_atime_ns, folder.st_mtime_ns))
assert run_reading(8, "--compare-only", code=1) == [
    "day200/disk: different contents",
    "day200/disk: shares a file with day1/disk only in the source",
    "731 compared, 2 differences",
]
