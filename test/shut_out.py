#!/usr/bin/env python3
"""Copies hard links between folders whose final modes shut the user out of the copy."""
import os

from trees import describe, run, skip, without_privileges, write

if os.geteuid() != 0:
    skip("it takes root to make someone else's folders")
prefix = without_privileges()

# The user may enter each source folder as "other", but will own its copy, and so be shut out of it
# unless the owner may both read and search. Whichever name is copied first, the rest come later.
modes = [0o055, 0o155, 0o455, 0o555, 0o655]
os.mkdir("from")
for number in range(40):
    os.makedirs(f"from/{number}/inner")
    write(f"from/{number}/inner/file", b"%d" % number)
    if number > 0:
        os.link(f"from/{number - 1}/inner/file", f"from/{number}/inner/link")
for number in range(40):
    os.chown(f"from/{number}", 1234, 5678)
    os.chmod(f"from/{number}", modes[number % len(modes)])


def without_owners(top):
    return {path: details[:2] + details[4:] for path, details in describe(top).items()}


for workers in ["1", "4"]:
    # The comparison is shut out too, and says so.
    result = run("-j", workers, "--ignore-owners", "from", f"to{workers}", code=1, prefix=prefix)
    assert result.stderr == "" and result.stdout.startswith("160 copied, 0 failed\n"), result
    assert without_owners(f"to{workers}") == without_owners("from")
