#!/usr/bin/env python3
"""Copies extended attributes and access lists, into a folder that has a default list."""
import os
import struct

from trees import describe, run, skip, write


def access_list(user):
    """Returns Linux's encoding of a list that also lets that user read."""
    entries = [(0x01, 5, -1), (0x02, 4, user), (0x04, 5, -1), (0x10, 5, -1), (0x20, 0, -1)]
    return struct.pack("<I", 2) + b"".join(struct.pack("<HHi", *entry) for entry in entries)


os.makedirs("from/folder")
os.mkdir("shared")
write("from/folder/plain")
write("from/tagged")
try:
    os.setxattr("from/tagged", "user.colour", b"\0red")
    os.setxattr("from/folder", "user.empty", b"")
    os.setxattr("from/tagged", "system.posix_acl_access", access_list(11))
    os.setxattr("from/folder", "system.posix_acl_default", access_list(12))
    os.setxattr("shared", "system.posix_acl_default", access_list(13))
except OSError as error:
    skip(f"this disk doesn't take extended attributes: {error}")

# A list doesn't bring these bits with it.
write("from/program")
os.mkdir("from/sticky")
for name, mode in [("program", 0o6550), ("sticky", 0o1550)]:
    os.setxattr(f"from/{name}", "system.posix_acl_access", access_list(11))
    os.chmod(f"from/{name}", mode)

run("from", "shared/to")
assert describe("shared/to") == describe("from")

os.setxattr("shared/to/folder", "user.empty", b"changed")
assert "folder: different attributes\n" in run("--compare-only", "from", "shared/to", code=1).stdout

# This name is UTF-8, but has a character that Stet also uses to stand for a bad byte.
os.setxattr("from/tagged", "user.\U0010feff", b"kept")
run("from", "odd")
assert describe("odd") == describe("from")

# The program can't read an attribute whose name isn't UTF-8. It keeps the file, and says so.
os.setxattr("from/tagged", b"user.\xff", b"lost")
assert "tagged: can't be compared" in run("from", "partly", code=1).stdout
assert os.getxattr("partly/tagged", "user.colour") == b"\0red"
