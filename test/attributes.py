#!/usr/bin/env python3
"""Copies extended attributes and access lists, into a folder that has a default list."""
import os

from trees import describe, run, set_list, skip, write


def let_read(path, kind, user):
    set_list(path, kind, owner=5, users={user: 4}, group=5, mask=5, others=0)


os.makedirs("from/folder")
os.mkdir("shared")
write("from/folder/plain")
write("from/tagged")
try:
    os.setxattr("from/tagged", "user.colour", b"\0red")
    os.setxattr("from/folder", "user.empty", b"")
except OSError as error:
    skip(f"this disk doesn't take extended attributes: {error}")
let_read("from/tagged", "access", 11)
let_read("from/folder", "default", 12)
let_read("shared", "default", 13)

# A list doesn't bring these bits with it.
write("from/program")
os.mkdir("from/sticky")
for name, mode in [("program", 0o6550), ("sticky", 0o1550)]:
    let_read(f"from/{name}", "access", 11)
    os.chmod(f"from/{name}", mode)

run("from", "shared/to")
assert describe("shared/to") == describe("from")

os.setxattr("shared/to/folder", "user.empty", b"changed")
assert "folder: different attributes\n" in run("--compare-only", "from", "shared/to", code=1).stdout

# This name is UTF-8, but has a character that Stet also uses to stand for a bad byte.
os.setxattr("from/tagged", "user.\U0010feff", b"kept")
run("from", "odd")
assert describe("odd") == describe("from")

# The program can't read an attribute whose name isn't UTF-8. It keeps the file, and says so.
os.setxattr("from/tagged", b"user.\xff", b"lost")
assert "tagged: can't be compared" in run("from", "partly", code=1).stdout
assert os.getxattr("partly/tagged", "user.colour") == b"\0red"
