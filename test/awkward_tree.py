#!/usr/bin/env python3
"""Copies a tree of awkward entries with several numbers of workers."""
import os

from trees import describe, run, write


def make_deep_folders():
    """Makes paths that are longer than a system call takes, with a hard link at the bottom."""
    folder = os.open("from", os.O_RDONLY)
    for _ in range(40):
        os.mkdir("d" * 255, dir_fd=folder)
        folder = os.open("d" * 255, os.O_RDONLY, dir_fd=folder)
    os.link("from/plain", "deep", dst_dir_fd=folder)


os.makedirs("from/locked/inner")
write("from/plain", b"plain")
write("from/large", os.urandom(3_000_001))
write(b"from/\xff\n\x1b -x", b"an odd name")
write("from/locked/inner/one", b"shared", 0o444)
write("from/program")
with open("from/sparse", "wb") as sparse:
    sparse.seek(5_000_000)
    sparse.write(b"between two holes")
    sparse.truncate(20_000_001)
write("outside", b"its other name isn't in the tree")
os.link("outside", "from/inside")
os.link("from/locked/inner/one", "from/two")
os.symlink(b"./no//such/./\xfe/", "from/dangling")
os.symlink("/", "from/root")
os.symlink("loop", "from/loop")
os.link("from/loop", "from/locked/loop", follow_symlinks=False)
os.mkfifo("from/pipe")
os.link("from/pipe", "from/locked/pipe")
os.mkdir("from/sticky")
os.link("from/plain", "from/sticky/plain")
make_deep_folders()
if os.geteuid() == 0:
    for name in ["program", "plain", "dangling", "locked", "pipe", "sticky"]:
        os.lchown(f"from/{name}", 1234, 5678)
for name, mode in [("program", 0o6755), ("sticky", 0o1777), ("locked", 0o2555), ("", 0o555)]:
    os.chmod(f"from/{name}", mode)
os.utime("from/locked", ns=(0, -1_000_000_001))
os.utime("from/dangling", ns=(0, 5_000_000_000_123_456_789), follow_symlinks=False)

expected = describe("from")
for workers in ["1", "2", "7"]:
    assert run("-j", workers, "from", f"to{workers}").stderr == ""
    assert describe(f"to{workers}") == expected
    assert os.stat(f"to{workers}/sparse").st_blocks <= os.stat("from/sparse").st_blocks
assert describe("from") == expected
