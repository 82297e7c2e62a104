#!/usr/bin/env python3
"""Draws trees of shared files, and checks what's listed and how much is read."""
import os
import random
import subprocess

from trees import PROGRAM, bytes_read, describe, write

LARGE, SMALL = (1 << 20) + 1, 200_000


def make_tree(top, size, files, endings):
    """Gives each name its file. The files differ in their last byte at most."""
    first_names = {}
    for name, file in files.items():
        path = f"{top}/{name}"
        os.makedirs(os.path.dirname(path), exist_ok=True)
        if first_names.setdefault(file, path) == path:
            write(path, bytes(size - 1) + endings[file])
            os.utime(path, (1000, 1000))
        else:
            os.link(first_names[file], path)


for seed in range(24):
    rng = random.Random(seed)
    size, workers = rng.choice([LARGE, SMALL]), rng.choice([1, 3, 6])
    names = [f"{rng.randrange(8)}/{number}" for number in range(150)]
    originals = {name: rng.randrange(3) for name in names}
    stray_share = rng.choice([0, 0.02])
    duplicates = {
        name: rng.randrange(5) if rng.random() < stray_share else originals[name] for name in names
    }
    left, right = ([rng.choice([b"a", b"a", b"b"]) for _ in range(5)] for _ in range(2))
    source, copy = f"from{seed}", f"to{seed}"
    make_tree(source, size, originals, left)
    make_tree(copy, size, duplicates, right)

    # Each pair of files is read once in a walk, or by each worker if they're small. A broken link
    # takes a second walk, and an update may also copy each original. Messages are read too.
    pairs = {(originals[name], duplicates[name]) for name in names}
    each_walk = len(pairs) * 2 * size * (1 if size == LARGE else workers) + 300_000

    def lines(limit, *options):
        before = bytes_read()
        command = [PROGRAM, "-j", str(workers), *options, source, copy]
        output = subprocess.run(command, capture_output=True, text=True, timeout=300).stdout
        total = bytes_read() - before
        assert total <= limit, f"seed {seed}: {options} read {total} bytes, and not {limit}"
        return output.splitlines()

    listed = lines(2 * each_walk, "--compare-only")
    assert [line for line in listed if line.endswith(": different contents")] == [
        f"{name}: different contents"
        for name in sorted(names)
        if left[originals[name]] != right[duplicates[name]]
    ], seed
    assert lines(2 * each_walk + 3 * size, "--update")[-1].endswith(" 0 differences"), seed
    assert describe(copy) == describe(source), seed
