#!/usr/bin/env python3
"""Leaves out sockets, closed folders and awkward names, as an ordinary user."""
import os
import socket

from trees import describe, make_wide_tree, run, with_faults, without_privileges, write

prefix = without_privileges()
make_wide_tree("from", folders=12, files_each=10)
os.chmod("from", 0o755)
write("from/\xff")  # This is the character, and only the byte is excluded.
os.utime("from", (1000, 1000))
expected = describe("from")

# Patterns reach the workers as the bytes that were typed.
awkward = [b"\xff", b"-v", b"--", b"a b\nc", b"\\?[a]", "\U0010feff".encode()]
for name in [*awkward, "\xe9".encode()]:
    write(b"from/" + name)
socket.socket(socket.AF_UNIX).bind("from/agent.sock")
os.mkdir("from/cache", 0)
os.utime("from", (1000, 1000))
patterns = [*awkward, b"*\xa9", "*.sock", "cache", "lost+found"]
options = [word for pattern in patterns for word in ["--exclude", pattern]]

count = len(expected)
compared = f"{count} compared, 0 differences\n"
assert run(*options, "from", "to", prefix=prefix).stdout == f"{count} copied, 0 failed\n{compared}"
assert describe("to") == expected

# A new disk's own folder can't be read by this user, and would go if it were tried while empty.
os.makedirs("disk/lost+found", 0)
if os.geteuid() == 0:
    os.chown("disk/lost+found", 1234, 5678)
    os.chmod("disk/lost+found", 0o700)
before = os.stat("disk/lost+found")
for copied in [count - 1, 0]:
    output = run(*options, "--update", "--delete", "from", "disk", prefix=prefix).stdout
    assert output == f"{copied} copied, {count - copied} kept, 0 removed, 0 failed\n{compared}"
    after = os.stat("disk/lost+found")
    assert (after.st_ino, after.st_ctime_ns) == (before.st_ino, before.st_ctime_ns)
assert run(*options, "--compare-only", "from", "disk", prefix=prefix).stdout == compared

assert "--exclude" in run("--exclude", "", "from", "other", code=2).stderr
assert not os.path.exists("other")

# Nor does that folder stop the closing sync, on a disk that can only sync one file at a time.
no_disk_sync = [*with_faults("syncfs:error=EINVAL"), *prefix]
run(*options, "--update", "from", "disk", prefix=no_disk_sync)
