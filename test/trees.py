"""Helpers for the scripts that run the built program on real trees."""
import hashlib
import os
import shutil
import stat
import struct
import subprocess
import sys

PROGRAM = os.environ["PROGRAM"]


def run(*arguments, code=0, prefix=(), **options):
    result = subprocess.run(
        [*prefix, PROGRAM, *arguments], capture_output=True, text=True, timeout=900, **options
    )
    assert result.returncode == code, result
    return result


def bytes_read():
    """Counts what this process has read, with each child and worker that has been waited for."""
    if not os.path.exists("/proc/self/io"):
        skip("reads aren't counted here")
    with open("/proc/self/io") as counts:
        return int(counts.readline().removeprefix("rchar:"))


def skip(reason):
    write(os.environ["SKIP_FILE"], reason.encode())
    sys.exit(0)


def without_privileges():
    """Returns a prefix for `run`. Modes don't bind root until it gives up its capabilities."""
    prefix = ["setpriv", "--bounding-set=-all", "--inh-caps=-all"] if os.geteuid() == 0 else []
    if prefix and (not shutil.which("setpriv") or subprocess.call([*prefix, "true"]) != 0):
        skip("root can't give up its capabilities here")
    return prefix


def with_faults(*faults):
    """Returns a prefix for `run` that tampers with system calls, as "fchmod:error=EPERM" does.

    Each process counts its own calls for a "when".
    """
    prefix = ["strace", "-f", "-o", os.devnull, *(f"--inject={fault}" for fault in faults)]
    if not shutil.which("strace") or subprocess.call([*prefix, "true"]) != 0:
        skip("strace can't be used here")
    return prefix


def write(path, contents=b"", mode=0o644):
    with open(path, "wb") as file:
        file.write(contents)
    os.chmod(path, mode)


def set_list(path, kind, owner, group, others, users=None, mask=None):
    """Sets the "access" or "default" list. Rights are a mode's digit, and `users` maps ids to them.

    A list that names users needs a mask.
    """
    entries = [
        (0x01, owner, -1),
        *((0x02, rights, user) for user, rights in sorted((users or {}).items())),
        (0x04, group, -1),
        *([] if mask is None else [(0x10, mask, -1)]),
        (0x20, others, -1),
    ]
    value = struct.pack("<I", 2) + b"".join(struct.pack("<HHi", *entry) for entry in entries)
    try:
        os.setxattr(path, f"system.posix_acl_{kind}", value)
    except OSError as error:
        skip(f"this disk doesn't take access lists: {error}")


def make_wide_tree(top, folders, files_each):
    """Makes nested read-only folders. Each tenth name is a hard link into the folder before."""
    paths = []
    for number in range(folders):
        paths.append(f"{paths[(number - 1) // 10]}/folder{number}" if paths else top)
        os.mkdir(paths[-1])
        for index in range(files_each):
            path = f"{paths[-1]}/file{index}"
            if number > 0 and index % 10 == 9:
                os.link(f"{paths[-2]}/file{index - 1}", path)
            else:
                write(path, path.encode())
    for path in paths:
        os.chmod(path, 0o555)


def describe(top):
    """Maps each path to all that a copy has to keep, without the program's help."""
    found, first_names = {}, {}

    def visit(folder, name, path):
        info = os.lstat(name, dir_fd=folder)
        first_name = first_names.setdefault(info.st_ino, path)
        found[path] = [first_name, info.st_mode, info.st_uid, info.st_gid, info.st_mtime_ns]
        if stat.S_ISLNK(info.st_mode):
            found[path].append(os.readlink(name, dir_fd=folder))
        if not (stat.S_ISREG(info.st_mode) or stat.S_ISDIR(info.st_mode)):
            return
        handle = os.open(name, os.O_RDONLY, dir_fd=folder)
        found[path].append({key: os.getxattr(handle, key) for key in os.listxattr(handle)})
        if stat.S_ISDIR(info.st_mode):
            for child in sorted(os.listdir(handle)):
                visit(handle, child, f"{path}/{child}")
        else:
            found[path].append(hashlib.sha1(os.read(handle, info.st_size + 1)).digest())
        os.close(handle)

    visit(None, top, ".")
    return found
