#!/usr/bin/env python3
"""Updates folders whose access lists and attributes have changed."""
import os

from trees import describe, run, set_list, with_faults, write


def let_in(path, kind, user):
    set_list(path, kind, owner=7, users={user: 7}, group=0, mask=7, others=0)


# Each folder's name says whom its lists name in the two trees. Nothing may inherit a default one.
users = [(old, new) for old in [None, 11] for new in [None, 11, 12]]
for old, new in users:
    for top, user in [("to", old), ("from", new)]:
        folder = f"{top}/{old} {new}"
        os.makedirs(folder)
        write(f"{folder}/changed", top.encode())
        os.mkdir(f"{folder}/{top}")
        os.chmod(folder, 0o770)
        if user:
            let_in(folder, "access", user)
            let_in(folder, "default", user)
        os.setxattr(folder, "user.tree", top.encode())
let_in("to", "access", 13)
let_in("to", "default", 13)
run("--update", "--delete", "from", "to")
assert describe("to") == describe("from")

# A file is replaced for a stale attribute, but a folder keeps it.
for path in ["to", "to/11 11/changed"]:
    os.setxattr(path, "user.stale", b"")
assert run("--update", "from", "to", code=1).stdout.splitlines() == [
    "1 copied, 18 kept, 0 removed, 0 failed",
    ".: different attributes",
    "19 compared, 1 difference",
]

# A kept folder becomes private if it can't get its original's list.
let_in("from/None None", "access", 11)
run("--update", "from", "to", code=1, prefix=with_faults("fsetxattr:error=EOPNOTSUPP"))
assert os.stat("to/None None").st_mode & 0o777 == 0o700
