"""Makes a tree like a server's home folders and package stores, to time the program on.

    python3 slow/home_tree.py FOLDER [ENTRIES]
"""
import os
import random
import sys

MAX_DEPTH = 12


def make_home_tree(top, entries):
    rng = random.Random(1)
    noise = rng.randbytes(2 << 20)
    os.mkdir(top)
    folders, parents = [top], [(top, 0)]
    for number in range(1, max(entries * 6 // 100, 1)):
        parent, depth = rng.choice(parents)
        folders.append(f"{parent}/pkg-{number:x}")
        os.mkdir(folders[-1])
        if depth + 1 < MAX_DEPTH:
            parents.append((folders[-1], depth + 1))

    files, extra_names = [], []
    homes = sorted(rng.randrange(len(folders)) for _ in range(entries - len(folders)))
    for number, home in enumerate(homes):
        path = f"{folders[home]}/item_{number:x}.dat"
        kind = rng.random()
        if kind < 0.2:
            extra_names.append(path)
        elif kind < 0.23:
            os.symlink(f"../item_{rng.randrange(entries):x}.dat", path)
        else:
            is_large = rng.random() < 0.001
            size = rng.randrange(1 << 20) if is_large else int(rng.lognormvariate(6.9, 1.15))
            start = rng.randrange(1 << 20)
            with open(path, "wb", buffering=0) as file:
                file.write(noise[start : start + min(size, 1 << 20)])
            files.append(path)
    for path in extra_names:
        os.link(rng.choice(files), path)
    for folder in rng.sample(folders, len(folders) // 10):
        os.chmod(folder, 0o555)


if __name__ == "__main__":
    make_home_tree(sys.argv[1], int(sys.argv[2]) if len(sys.argv) > 2 else 1_000_000)
