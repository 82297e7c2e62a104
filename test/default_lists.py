#!/usr/bin/env python3
"""Copies into folders whose default access lists give a new folder's owner too few rights."""
import os
import struct

from trees import describe, make_wide_tree, run, skip, without_privileges

prefix = without_privileges()
make_wide_tree("from", folders=3, files_each=10)
for rights in [0o4, 0o5, 0o6, 0o7]:
    entries = [(0x01, rights, -1), (0x04, 7, -1), (0x20, 7, -1)]
    default = struct.pack("<I", 2) + b"".join(struct.pack("<HHi", *entry) for entry in entries)
    os.mkdir(f"parent{rights}")
    try:
        os.setxattr(f"parent{rights}", "system.posix_acl_default", default)
    except OSError as error:
        skip(f"this disk doesn't take access lists: {error}")

    run("from", f"parent{rights}/to", prefix=prefix)
    assert describe(f"parent{rights}/to") == describe("from")
