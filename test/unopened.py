#!/usr/bin/env python3
"""Has the system report each open of an excluded entry, in every kind of run on drawn trees."""
import ctypes
import os
import random
import subprocess

from trees import PROGRAM, skip, with_faults, write

IN_OPEN = 0x20
libc = ctypes.CDLL(None)
no_disk_sync = with_faults("syncfs:error=EINVAL")


def make_tree(top, size, rng):
    """Returns the paths that are excluded, or are inside such a folder."""
    os.mkdir(top)
    folders, paths = [top], []
    for number in range(size):
        paths.append(f"{rng.choice(folders)}/{number}{rng.choice(['', '', '.skip'])}")
        if rng.random() < 0.4:
            os.mkdir(paths[-1])
            folders.append(paths[-1])
        else:
            write(paths[-1], rng.randbytes(1))
    return [path for path in paths if ".skip" in path]


for seed in range(48):
    rng = random.Random(seed)
    source, old_copy = f"from{seed}", f"to{seed}"
    size = rng.choice([8, 30, 150])
    excluded = make_tree(source, size, rng) + make_tree(old_copy, size, rng)

    watcher = libc.inotify_init1(os.O_NONBLOCK)
    watches = [libc.inotify_add_watch(watcher, path.encode(), IN_OPEN) for path in excluded]
    if -1 in [watcher, *watches]:
        skip("files can't be watched here")
    operands = [
        ["--update", source, old_copy],
        ["--update", "--delete", source, old_copy],
        ["--compare-only", source, old_copy],
        [source, f"new{seed}"],
    ][seed % 4]
    command = [*rng.choice([[], no_disk_sync]), PROGRAM, "--exclude", "*.skip", *operands]
    result = subprocess.run(command, capture_output=True, text=True, timeout=300)
    assert " compared, " in result.stdout, result
    try:
        assert not os.read(watcher, 4096), f"an excluded entry was opened by {operands}"
    except BlockingIOError:
        os.close(watcher)
