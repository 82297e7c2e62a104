#!/usr/bin/env python3
"""Copies a tree with entries that can't be copied, under an ordinary user's restrictions."""
import os
import socket

from trees import describe, make_wide_tree, run, without_privileges, write

prefix = without_privileges()
os.makedirs("from/closed")
os.mkdir("from/unsearchable", 0o644)
make_wide_tree("from/read-only", folders=12, files_each=10)
write("from/secret")
os.link("from/secret", "from/secret too")
socket.socket(socket.AF_UNIX).bind("from/socket")
expected = describe("from")
os.chmod("from/closed", 0)
os.chmod("from/secret", 0)

failures = {
    "closed": "access is denied",
    "secret": "access is denied",
    "secret too": "access is denied",
    "socket": "devices and sockets can't be copied",
}
for name in failures:
    del expected[f"./{name}"]

# The last mask would shut the user out of each folder that the copy makes.
for workers, umask in [("1", 0o022), ("5", 0o022), ("2", 0o777)]:
    result = run("-j", workers, "from", f"to{workers}", code=1, prefix=prefix, umask=umask)
    assert describe(f"to{workers}") == expected
    assert result.stderr.splitlines() == [
        f"manyhands: can't copy {name}: {reason}" for name, reason in failures.items()
    ]
    assert result.stdout.splitlines() == [
        "134 copied, 4 failed",
        *(f"{name}: missing from the copy" for name in failures),
        "138 compared, 4 differences",
    ]
