# Notes

## Open questions
None.

## Rules that must always hold
Where these speak of a tree or its names, they leave out what's excluded. What's mounted in the
destination counts as the destination's, as README.md's limits say.

1. Names that shared one file in the source share one file in the copy, and no others do.
2. A folder gets its final mode and time only after everything inside it is settled, which means
   copied, or reported as not copied.
3. I get the same tree for any number of workers. Here that takes in the names which the source
   lacks, and excluded ones.
4. When a worker dies, none of its work is lost.
5. If the copy differs from the source, I'm told where, and the run doesn't exit with 0.
6. My source is never changed. Without `--update`, nothing that I already had is overwritten.
7. If a file or folder loses its access list, nobody but its owner has rights to its copy at any
   moment, even if a worker dies.
8. An update changes nothing outside the destination. A snapshot that shares files with it by hard
   links keeps its contents, modes, owners, modification times and attributes. Once a folder has
   been moved out of the destination, nothing more changes in it, apart from the one entry that each
   worker is just dealing with.
9. An update with `--delete` that exits with 0 leaves the same tree as a new copy would, whatever
   was there, for any number of workers, and whichever die. "The same" is as the comparison judges
   it.
10. Without `--delete`, no name that the source lacks is removed, scratch files aside.
11. Unless a folder is involved, a name that's being replaced always holds its whole old version or
    its whole new one.
12. If a copy or an update is killed at any point, `--update` finishes it, and leaves no scratch
    files, even if a pattern such as `.*` matches their names. That leaves out a folder that's now
    excluded, or is append-only.
13. No excluded entry of mine is opened, copied, replaced or removed, and nor is anything inside
    one.
14. What isn't excluded is copied and compared as faithfully as without `--exclude`.
15. A folder that can't be removed ends with the mode and access list that it had, within the limits
    that README.md gives.

## Other rules
- An entry that can't be copied is reported and left out, and the rest is still copied. A folder
  that can't be listed is left out with all that's in it.
- A task is given up once five workers have died holding it. It may leave a partial file, which is
  reported as failed. In an update it leaves the old version.
- A worker that's alive is waited for, however long it takes.
- If a worker can't be started, the run goes on with those that it has, or exits with 2 if it has
  none.
- Killing the coordinator kills its workers. The unfinished copy stays, until it's updated.
- The copy is private to its user until its top folder is finalized, so an update by root takes over
  the top until then. It's synced to the disk before the comparison, which may still read from the
  system's cache.
- A copy that takes over half a second also syncs the destination's whole disk as it goes. If that
  fails, the run exits with 2.
- A comparison that finds a broken hard link walks the trees again, to name it. If that walk doesn't
  find one, as when a tree has changed meanwhile, the top is listed as "can't be compared".
- SOURCE has to be a folder, or a link to one. No link inside it is followed, but mounted disks are
  entered. DESTINATION's parent has to exist.
- A run keeps to the two folders that it began with. Once either path leads elsewhere, no worker can
  be started, so the run exits with 2 unless its comparison is already under way.
- What `--delete` was to remove from a folder that's moved away counts as neither removed nor
  failed.
- The source isn't frozen. What changes in it during a run may show up as a difference.
- What one reading of two shared files shows holds for all their names in that walk, even if a file
  changes in between. Files of up to 1 MiB are read once by each worker, and those under 16 KiB
  under each name.
- A file keeps its holes if it takes less space than its size. Holes aren't compared.
- Flags such as `chattr` sets are neither copied nor compared.
- Access times aren't kept or compared, since reading changes them in both trees.
- An owner or an extended attribute that can't be set doesn't fail its entry, but is listed as a
  difference. An entry that's copied, and whose owner can't be kept, loses its set-id bits.
- An access list counts as lost unless the same list can be read back from the copy.
- An attribute whose name isn't UTF-8 is left out, and its entry is listed as "can't be compared".
- The copy doesn't inherit a default access list from the folder that it's put in.
- In a printed path, a backslash, a control character or a byte that isn't UTF-8 is written as
  `\xNN`.
- An update keeps a device or a socket that's the same as its original, although it can't make one.
- An update leaves the copy of a folder that can't be listed as it was, with all that's in it, but
  the top may be left private.
- An update removes a file, or an empty folder, that's named `.manyhands-scratch-` and 32 hex
  digits, unless the source has it, whatever pattern matches it. That goes for the folders that the
  source lacks too, up to any other disk or excluded folder. It doesn't count as removed.
- Each path that can't be removed counts as failed, and so does each folder that stays because of
  it, or because it holds an excluded entry. The excluded entry isn't counted or named.
- On a disk that ignores case, an entry fails if its name leads to one that's spelled otherwise and
  that stays, as an excluded one does.
- The argument after `--exclude` is always its pattern, even if it begins with a dash. It needn't be
  UTF-8.
- Each name of a shared file is excluded or not by itself. A kept file may go on sharing with an
  excluded name in the destination, as with a snapshot.
- A destination inside the source is refused even if it's excluded, and so is an update's source
  inside its destination.
- Nothing stops two updates of one destination from running at once. Each may make the other's
  entries fail, or end its privacy early.
