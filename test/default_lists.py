#!/usr/bin/env python3
"""Copies into folders whose default access lists give a new folder's owner too few rights."""
import os

from trees import describe, make_wide_tree, run, set_list, without_privileges

prefix = without_privileges()
make_wide_tree("from", folders=3, files_each=10)
for rights in [0o4, 0o5, 0o6, 0o7]:
    os.mkdir(f"parent{rights}")
    set_list(f"parent{rights}", "default", owner=rights, group=7, others=7)
    run("from", f"parent{rights}/to", prefix=prefix)
    assert describe(f"parent{rights}/to") == describe("from")
