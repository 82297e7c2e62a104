#!/usr/bin/env python3
"""Checks the mode and access list of a folder that --delete can't remove, with and without root."""
import itertools
import os

from trees import run, set_list, without_privileges, write

start = os.getcwd()
cases = itertools.product([[], without_privileges()], [0o555, 0o1777, 0o2570], [False, True])
for number, (prefix, mode, gives_way) in enumerate(cases):
    os.makedirs(f"{start}/{number}/from")
    os.chdir(f"{start}/{number}")
    os.makedirs("to/etc")
    for path in ["to/etc/x", "to/etc/site.conf", *(["from/etc"] if gives_way else [])]:
        write(path)
    set_list("to/etc", "access", owner=7, users={11: 7}, group=0, mask=7, others=0)
    os.chmod("to/etc", mode)
    had = os.getxattr("to/etc", "system.posix_acl_access")

    run("--update", "--delete", "--exclude", "*.conf", "from", "to", code=1, prefix=prefix)
    assert os.listdir("to/etc") == ["site.conf"]
    assert os.stat("to/etc").st_mode & 0o7777 == mode, oct(os.stat("to/etc").st_mode)
    assert os.getxattr("to/etc", "system.posix_acl_access") == had
