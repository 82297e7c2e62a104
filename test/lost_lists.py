#!/usr/bin/env python3
"""Copies entries that have access lists to what seems to be a disk that doesn't take them."""
import os
import stat

from trees import describe, run, set_list, with_faults, write


def give_rights(path, mode, user_rights, kind="access"):
    """Gives user 1234 those rights, and the group none. The mode's middle digit is the mask."""
    owner, mask, others = (mode >> 6 & 7, mode >> 3 & 7, mode & 7)
    set_list(path, kind, owner=owner, users={1234: user_rights}, group=0, mask=mask, others=others)


def make_folder(path, mode=0o755):
    os.mkdir(path)
    os.chmod(path, mode)


def check(top, modes, differences):
    """Expects a copy with no attributes and these modes, that's like the source in all else."""
    expected = describe(top)
    for details in expected.values():
        details[5] = {}
    for path, mode in modes.items():
        expected[path][1] = stat.S_IFMT(expected[path][1]) | mode

    # The disk refuses a list, or has no room for it, or can't map its user, or drops it silently.
    for answer in ["error=EOPNOTSUPP", "error=ENOSPC", "error=EINVAL", "retval=0"]:
        result = run(top, f"{top} {answer}", code=1, prefix=with_faults(f"fsetxattr:{answer}"))
        assert describe(f"{top} {answer}") == expected, (top, answer)
        assert result.stdout.splitlines() == [
            f"{len(expected)} copied, 0 failed",
            *differences,
            f"{len(expected)} compared, {len(differences)} difference"
            + ("" if len(differences) == 1 else "s"),
        ], result


def both_differ(*paths):
    return [f"{path}: different {aspect}" for path in paths for aspect in ["mode", "attributes"]]


make_folder("file")
write("file/salaries", b"secret")
give_rights("file/salaries", 0o660, user_rights=6)
check("file", {"./salaries": 0o600}, both_differ("salaries"))

make_folder("two names")
os.link("file/salaries", "two names/a")
os.link("file/salaries", "two names/b")
check("two names", {"./a": 0o600, "./b": 0o600}, both_differ("a", "b"))

make_folder("shut out")
write("shut out/news")
give_rights("shut out/news", 0o644, user_rights=0)
check("shut out", {"./news": 0o600}, both_differ("news"))

make_folder("private")
write("private/diary")
give_rights("private/diary", 0o400, user_rights=4)
check("private", {"./diary": 0o400}, ["diary: different attributes"])

make_folder("folder")
make_folder("folder/d", 0o2770)
write("folder/d/plain", mode=0o644)
give_rights("folder/d", 0o770, user_rights=7)
check("folder", {"./d": 0o2700, "./d/plain": 0o644}, both_differ("d"))

make_folder("top", 0o2770)
write("top/plain", mode=0o644)
give_rights("top", 0o770, user_rights=7)
check("top", {".": 0o2700, "./plain": 0o644}, both_differ("."))

make_folder("default")
make_folder("default/d")
give_rights("default/d", 0o770, user_rights=7, kind="default")
check("default", {"./d": 0o755}, ["d: different attributes"])
