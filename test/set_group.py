#!/usr/bin/env python3
"""Copies into a set-group-id folder as a user outside that group, while workers are killed."""
import os

from trees import describe, make_wide_tree, run, skip, with_faults, without_privileges

if os.geteuid() != 0 or 44 in os.getgroups():
    skip("it takes root to make someone else's tree, and a folder of a group that one isn't in")
prefix = without_privileges()

make_wide_tree("from", folders=25, files_each=10)
for path in describe("from"):
    os.chown(f"from/{path}", 1234, 5678)
os.mkdir("team")
os.chown("team", -1, 44)
os.chmod("team", 0o2775)

run("--ignore-owners", "from", "team/undisturbed", prefix=prefix)
expected = describe("team/undisturbed")
assert {details[3] for details in expected.values()} == {44}

# Each worker is killed as it comes to make its third folder, or third link, or to set a third time.
# With one at a time, a retry soon gets a new worker, so no task is given up.
for call in ["mkdirat", "linkat", "utimensat"]:
    killer = with_faults(f"{call}:signal=KILL:when=3")
    result = run("-j", "1", "--ignore-owners", "from", f"team/{call}", prefix=killer + prefix)
    assert "died" in result.stderr
    assert describe(f"team/{call}") == expected, call

# A folder that's made with the right mode keeps its bit, which this user couldn't set again.
for path in ["team/mine", "team/mine/a", "team/mine/b"]:
    os.mkdir(path, 0o700)
run("team/mine", "team/copy", prefix=prefix)
killer = with_faults("utimensat:signal=KILL:when=2")
assert "died" in run("-j", "1", "team/mine", "team/retried", prefix=killer + prefix).stderr
assert describe("team/retried") == describe("team/copy") == describe("team/mine")
