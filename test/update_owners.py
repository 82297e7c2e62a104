#!/usr/bin/env python3
"""Updates folders that belong to other people, as root and as an ordinary user."""
import os
import socket

from trees import describe, run, skip, without_privileges, write

if os.geteuid() != 0:
    skip("it takes root to make someone else's folders")
prefix = without_privileges()

# In a folder like /tmp, other people's files, links and extra names are replaced and removed too.
for top, contents in [("from", b"new"), ("to", b"old")]:
    for folder in [f"{top}/sticky", f"{top}/sticky/only {top}"]:
        os.makedirs(folder)
        write(f"{folder}/file", contents)
        os.link(f"{folder}/file", f"{folder}/second name")
        os.symlink(contents, f"{folder}/link")
        os.mkfifo(f"{folder}/pipe {top}")
    for path in describe(top):
        os.lchown(f"{top}/{path}", 1234, 5678)
        if os.path.isdir(f"{top}/{path}"):
            os.chmod(f"{top}/{path}", 0o1777)

before = describe("to")
result = run("--update", "from", "to", code=2, prefix=prefix)
assert "can't be made private" in result.stderr and describe("to") == before
assert " 6 removed, 0 failed\n" in run("--update", "--delete", "from", "to").stdout
assert describe("to") == describe("from")

# Someone else's folder and a socket are kept if they're right, but what's theirs can't be removed.
for top in ["mine", "copy"]:
    os.makedirs(f"{top}/theirs")
    socket.socket(socket.AF_UNIX).bind(f"{top}/socket")
    for name in ["theirs", "socket"]:
        os.utime(f"{top}/{name}", (1000, 1000))
os.makedirs("copy/old/theirs")
for path in ["copy/old/theirs/file", "copy/old/file"]:
    write(path)
for path in ["copy/theirs", "copy/old/theirs"]:
    os.chown(path, 1234, 5678)

result = run("--update", "--delete", "--ignore-owners", "mine", "copy", code=1, prefix=prefix)
assert result.stdout.splitlines() == [
    "0 copied, 3 kept, 1 removed, 3 failed",
    "old: not in the source",
    "4 compared, 1 difference",
], result
assert result.stderr.splitlines() == [
    "manyhands: can't remove old: the folder isn't empty",
    "manyhands: can't remove old/theirs: the folder isn't empty",
    "manyhands: can't remove old/theirs/file: access is denied",
]

# A new disk's mount point has such a folder, which can't even be read.
os.makedirs("disk/lost+found", 0o700)
os.chown("disk/lost+found", 1234, 5678)
os.mkdir("empty")
assert run("--update", "empty", "disk", code=1, prefix=prefix).stdout.splitlines() == [
    "0 copied, 1 kept, 0 removed, 0 failed",
    "lost+found: not in the source",
    "2 compared, 1 difference",
]
