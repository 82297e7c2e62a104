#!/usr/bin/env python3
"""Checks which names stay joined to those that the source lacks, with one worker and with four."""
import os
import subprocess

from trees import run, write

FOLDERS = range(1, 41)


def make_file(path):
    write(path, b"equal")
    os.utime(path, (1000, 1000))


def join(first, names):
    for name in names:
        if os.path.exists(name):
            os.remove(name)
        os.link(first, name)


def split_in_the_source(top):
    join(f"{top}/1/f", [f"{top}/extra", *(f"{top}/{folder}/f" for folder in FOLDERS[1:])])


def joined_in_the_source(top):
    for folder in FOLDERS:
        os.remove(f"{top}/{folder}/f")
        make_file(f"{top}/{folder}/f")
        os.link(f"{top}/{folder}/f", f"{top}/extra{folder}")


def links_after(prepare, workers):
    """Returns each extra name with a name of the source that shares its file."""
    subprocess.run("rm -rf to && cp -a from to", shell=True, check=True)
    prepare("to")
    run("-j", str(workers), "--update", "from", "to", code=1)
    names = {os.stat(f"to/{folder}/f").st_ino: f"{folder}/f" for folder in reversed(FOLDERS)}
    extras = [entry for entry in os.scandir("to") if entry.name.startswith("extra")]
    return {entry.name: names[entry.inode()] for entry in extras if entry.inode() in names}


for folder in FOLDERS:
    os.makedirs(f"from/{folder}")
    for name in ["f", *range(30)]:
        make_file(f"from/{folder}/{name}")

for prepare in [split_in_the_source, joined_in_the_source]:
    if prepare is joined_in_the_source:
        join("from/1/f", [f"from/{folder}/f" for folder in FOLDERS[1:]])
    expected = links_after(prepare, workers=1)
    assert expected in [{"extra": "1/f"}, {"extra1": "1/f"}], expected
    for _ in range(40):
        found = links_after(prepare, workers=4)
        assert found == expected, (found, expected)
