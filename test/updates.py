#!/usr/bin/env python3
"""Updates faithful copies after each kind of change, as an ordinary user."""
import os
import resource
import shutil
import signal
import subprocess

from trees import describe, run, without_privileges, write

prefix = without_privileges()


def begin(case):
    """Enters a new folder, in which "to" is a faithful copy of "from"."""
    os.chdir(start)
    os.makedirs(f"{case}/from/docs")
    os.chdir(case)
    for name in ["a", "b", "c", "d", "big", "docs/inner"]:
        write(f"from/{name}", b"equal")
        os.utime(f"from/{name}", (1000, 1000))
    os.chmod("from/docs", 0o555)
    run("from", "to", prefix=prefix)


def update(first_line, *options):
    source = describe("from")
    assert run("--update", *options, "from", "to", prefix=prefix).stdout.startswith(first_line)
    assert describe("to") == source == describe("from")


def inodes():
    return {path: os.lstat(f"to/{path}").st_ino for path in describe("to")}


def relink(original, name):
    os.remove(name)
    os.link(original, name)


start = os.getcwd()

begin("one byte")
write("to/a", b"equaL")
os.utime("to/a", (1000, 1000))
before = inodes()
update("1 copied, 7 kept, 0 removed, 0 failed\n")
assert [path for path, inode in inodes().items() if inode != before[path]] == ["./a"]

begin("snapshot")
subprocess.run(["cp", "-al", "to", "snap"], check=True)
snapshot = describe("snap")
write("from/a", b"other")
os.chmod("from/b", 0o600)
os.utime("from/c", (2000, 2000))
os.link("from/d", "from/new name")
update("4 copied, 5 kept, 0 removed, 0 failed\n")
assert describe("snap") == snapshot and os.path.samefile("to/new name", "snap/d")

begin("links")
relink("from/a", "from/b")
update("1 copied, 7 kept, 0 removed, 0 failed\n")
os.remove("from/b")
shutil.copy2("from/a", "from/b")
relink("from/c", "from/d")
update("2 copied, 6 kept, 0 removed, 0 failed\n")

begin("no copy")
subprocess.run(["cp", "-alf", "from/a", "from/b", "to"], check=True)
update("2 copied, 6 kept, 0 removed, 0 failed\n")
assert os.stat("from/a").st_nlink == os.stat("from/b").st_nlink == 1

for options in [[], ["--delete"]]:
    begin(f"symbolic link {options}")
    os.chmod("to/docs", 0o755)
    os.rename("to/docs", "elsewhere")
    write("elsewhere/mine")
    os.symlink("../elsewhere", "to/docs")
    elsewhere = describe("elsewhere")
    update("2 copied, 6 kept, 0 removed, 0 failed\n", *options)
    assert describe("elsewhere") == elsewhere

for mode in [0o555, 0o300, 0o100, 0]:
    begin(f"read-only {mode}")
    os.chmod("from/docs", 0o755)
    write("from/docs/new")
    os.chmod("from/docs", 0o555)
    os.makedirs("to/old/inner")
    for path in ["to/old/inner", "to/old", "to/docs", "to"]:
        os.chmod(path, mode)
    update("1 copied, 8 kept, 2 removed, 0 failed\n", "--delete")


def limit_size():
    signal.signal(signal.SIGXFSZ, signal.SIG_IGN)
    resource.setrlimit(resource.RLIMIT_FSIZE, (100_000, 100_000))


for size in [200_000, 2_000_000]:
    begin(f"full disk {size}")
    write("from/big", b"x" * size)
    before = describe("to")
    result = run("--update", "from", "to", code=1, prefix=prefix, preexec_fn=limit_size)
    assert result.stdout.startswith("0 copied, 7 kept, 0 removed, 1 failed\n"), result
    assert "can't copy big" in result.stderr and describe("to") == before
