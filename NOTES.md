# Notes

## Rules that must always hold
Where these speak of a tree or its names, they leave out what's excluded, and hold in full for the
rest. What's mounted in the destination counts as the destination's, as README.md's limits say.

1. Names that shared one file in the source share one file in the copy, and no others do.
2. A folder gets its final mode and time only after everything inside it is settled, which means
   copied, or reported as not copied.
3. I get the same tree for any number of workers. Here that takes in the names which the source
   lacks, and excluded ones.
4. When a worker dies, none of its work is lost. If a whole copy or update is killed at any point,
   `--update` finishes it, and leaves no scratch files, even if a pattern such as `.*` matches their
   names. That leaves out a folder that's now excluded, or is append-only.
5. If the copy differs from the source, I'm told where, and the run doesn't exit with 0. So an
   update with `--delete` that exits with 0 leaves the same tree as a new copy would, whatever was
   there and whichever workers die. "The same" is as the comparison judges it.
6. My source is never changed, and an update changes nothing else outside the destination. A
   snapshot that shares files with it by hard links keeps its contents, modes, owners, modification
   times and attributes. Once a folder has been moved out of the destination, nothing more changes
   in it, apart from the one entry that each worker is just dealing with.
7. Without `--update`, nothing that I already had is overwritten. Without `--delete`, no name that
   the source lacks is removed, scratch files aside.
8. Unless a folder is involved, a name that's being replaced always holds its whole old version or
   its whole new one.
9. If a file or folder loses its access list, nobody but its owner has rights to its copy at any
   moment, even if a worker dies.
10. No excluded entry of mine is opened, copied, replaced or removed, and nor is anything inside
    one.
11. A folder that can't be removed ends with the mode and access list that it had, within the limits
    that README.md gives.

## Other rules

### The two folders
- SOURCE has to be a folder, or a link to one. No link inside it is followed, but mounted disks are
  entered. DESTINATION's parent has to exist.
- Once either path leads to another folder than the run began with, no worker can be started, so
  the run exits with 2 unless its comparison is already under way.
- The source isn't frozen. What changes in it during a run may show up as a difference.
- The copy is private to its user until its top folder is finalized, so an update by root takes over
  the top until then.
- A copy that takes over half a second syncs the destination's whole disk as it goes, and exits with
  2 if that fails. The closing sync comes before the comparison, which may still read from the
  system's cache.

### Workers
- A worker that's alive is waited for, however long it takes.
- If a worker can't be started, the run goes on with those that it has, or exits with 2 if it has
  none.
- A task that's given up, because its workers keep dying, is reported as failed. It may leave a
  partial file, but in an update it leaves the old version.
- Killing the coordinator kills its workers, and the unfinished copy stays.

### What's copied
- An entry that can't be copied is left out, and the rest is still copied. A folder that can't be
  listed is left out with all that's in it, and an update leaves its old copy as it was, unless it's
  the top.
- A file keeps its holes if it takes less space than its size. Holes aren't compared.
- Access times, and flags such as `chattr` sets, are neither kept nor compared.
- An owner or an extended attribute that can't be set doesn't fail its entry, but is listed as a
  difference. An entry that's copied, and whose owner can't be kept, loses its set-id bits.
- An attribute whose name isn't UTF-8 is left out, and its entry is listed as "can't be compared".
- An access list counts as lost unless the same list can be read back from the copy.
- The copy doesn't inherit a default access list from the folder that it's put in.

### Comparing and printing
- What one reading of two shared files shows holds for all their names in that walk, even if a file
  changes in between. Files of up to 1 MiB are read once by each worker, and those under 16 KiB
  under each name.
- In a printed path, a backslash, a control character or a byte that isn't UTF-8 is written as
  `\xNN`.

### Updates
- An update keeps a device or a socket that's the same as its original, although it can't make one.
- An update removes a file, or an empty folder, that's named `.manyhands-scratch-` and 32 hex
  digits, unless the source has it. That goes for the folders that the source lacks too, up to any
  other disk or excluded folder. It doesn't count as removed.
- Each folder that stays because something in it can't be removed counts as failed too. What
  `--delete` was to remove from a folder that's moved away counts as neither removed nor failed.
- On a disk that ignores case, an entry fails if its name leads to one that's spelled otherwise and
  that stays, as an excluded one does.
- Nothing stops two updates of one destination from running at once. Each may make the other's
  entries fail, or end its privacy early.

### Excluded names
- The argument after `--exclude` is always its pattern, even if it begins with a dash. It needn't be
  UTF-8.
- Each name of a shared file is excluded or not by itself. A kept file may go on sharing with an
  excluded name in the destination, as with a snapshot.
