# Notes

## Open questions
- Should a copy also be made private when it loses another kind of list, such as NFSv4's
  `system.nfs4_acl`? Only POSIX lists count now, and the others are ordinary attributes. Every entry
  on an NFSv4 share has one, so counting them would make the whole copy of such a share private.
- Should a file be left out if its list is lost on a disk that ignores modes, as exFAT and many SMB
  mounts do? Rule 7 can't hold there. If the disk accepts the private mode without keeping it, the
  file is copied with the disk's own mode, and is listed as different.

## Rules that must always hold
1. Names that shared one file in the source share one file in the copy, and no others do.
2. A folder gets its final mode and time only after everything inside it is settled, which means
   copied, or reported as not copied.
3. I get the same tree for any number of workers.
4. When a worker dies, none of its work is lost.
5. If the copy differs from the source, I'm told where, and the run doesn't exit with 0.
6. My source is never changed, and nothing that I already had is overwritten.
7. If a file or folder loses its access list, nobody but its owner has rights to its copy at any
   moment, even if a worker dies.

## Other rules
- An entry that can't be copied is reported and left out, and the rest is still copied. A folder
  that can't be listed is left out with all that's in it.
- A task is given up once five workers have died holding it. It may leave a partial file, which is
  reported as failed.
- A worker that's alive is waited for, however long it takes.
- If a worker can't be started, the run goes on with those that it has, or exits with 2 if it has
  none.
- Killing the coordinator kills its workers. The unfinished copy stays, and has to be removed before
  another try.
- The copy is private to its user until its top folder is finalized. It's synced to the disk before
  the comparison, which may still read from the system's cache.
- A copy that takes over half a second also syncs the destination's whole disk as it goes. If that
  fails, the run exits with 2.
- A comparison that finds a broken hard link walks the trees again, to name it. If that walk doesn't
  find one, as when a tree has changed meanwhile, the top is listed as "can't be compared".
- SOURCE has to be a folder, or a link to one. No link inside it is followed, but mounted disks are
  entered. DESTINATION's parent has to exist.
- A run keeps to the two folders that it began with. Once either path leads elsewhere, no worker can
  be started, so the run exits with 2 unless its comparison is already under way.
- The source isn't frozen. What changes in it during a run may show up as a difference.
- A file keeps its holes if it takes less space than its size. Holes aren't compared.
- Flags such as `chattr` sets are neither copied nor compared.
- Access times aren't kept or compared, since reading changes them in both trees.
- An owner or an extended attribute that can't be set doesn't fail its entry, but is listed as a
  difference. An entry whose owner can't be kept loses its set-id bits.
- An access list counts as lost unless the same list can be read back from the copy.
- An attribute whose name isn't UTF-8 is left out, and its entry is listed as "can't be compared".
- The copy doesn't inherit a default access list from the folder that it's put in.
- In a printed path, a backslash, a control character or a byte that isn't UTF-8 is written as `\xNN`.
