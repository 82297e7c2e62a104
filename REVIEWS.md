# Reviews

## 2027-01-07, of 7a7d36c

### What I tried
- About 11,000 generated copies and updates, on ext4 and tmpfs, against a model of my own. They
  mixed patterns, `--delete`, hard links, snapshots, access lists, odd modes and killed workers,
  with and without root's privileges. The only mismatches were tasks given up after five deaths,
  which were reported.
- Patterns that look like options or aren't UTF-8, one tree inside the other under odd names, tops
  reached through links, extreme times, limits on open files and file size, and two updates at once.
- 500,000 entries with up to 1,000 patterns, and 1,500 nested folders. No run took over 13 s.
- Excluded entries that are closed, special, leased, huge or in use.

I couldn't mount anything, so mounts and disks that ignore case are untried. Below, "a disk that
can't be synced as a whole" (FUSE, SMB, a container's overlay) was imitated by
`strace -f --inject=syncfs:error=EINVAL`.

### Bugs
None of these loses data.

**1. `--delete` shuts other users out of an excluded entry, without saying so.**

    mkdir -p from to/run to/etc
    touch to/run/app.sock to/etc/site.conf
    chmod 1777 to/run; chmod 555 to/etc
    tmp/main --update --delete --exclude '*.sock' --exclude '*.conf' from to

- Right: both folders stay, count as failed, and keep their modes. The ticket leaves excluded
  entries alone, and NOTES.md only lets a folder be left private "if its mode was in the way". Here
  neither holds anything to remove, and 1777 is in nobody's way.
- Seen: `to/run` becomes 1700 and `to/etc` 0700, with or without root's privileges, so no other user
  can reach `app.sock` or `site.conf` any more. The output only says that the folders can't be
  removed and aren't in the source. A folder of 0755 keeps its mode.

**2. What's in an excluded folder of the destination can make an update fail, or take far longer.**

    mkdir -p from to/cache; echo a > from/a
    timeout 8 sh -c 'while :; do mkdir to/cache/new; mv -T to/cache/new to/cache/cur; done' &
    for i in $(seq 500); do tmp/main --update --exclude cache from to; done

- Right: every run prints its counts and `2 compared, 0 differences`, and exits with 0 at once.
  `cache` is excluded with all that's inside, and README.md said that its inside is never reached.
- Seen: 29 of the 500 runs exited with 2 and just `manyhands: "to": it's busy`, with no counts and
  no comparison. strace shows the run opening and syncing excluded files and folders.
- With a quiet `cache`, and another process holding a write lease on `to/cache/f` (as Samba takes
  one), the update broke the lease, and waited 45 s for a holder that didn't answer.
- On ext4 I only got the failure with a small destination, and never with 100 files in it. On a disk
  that can't be synced as a whole, it failed with 2,000 files too (2 runs of 60). There, updating
  one file beside an excluded cache of a million took 43 s, against 0.01 s on plain ext4.

**3. On a disk that can't be synced as a whole, someone else's closed folder stops an update.** This
was only seen on the imitation. Without privileges, run `--update from to`, where `to/lost+found` is
another user's, has mode 0700 and isn't excluded.

- Right: exit code 1, the counts, and `lost+found: not in the source`, as README.md says and as it
  does on ext4.
- Seen: exit code 2 and just `manyhands: "to": access is denied`, which names the wrong folder.
  There are no counts and no comparison.

### For the owner to decide
- **Should a folder that stays get its mode back?** Where a mode really is in the way of `--delete`,
  as with a 0555 folder that holds `x` and an excluded `site.conf`, the folder is left at 0700.
  NOTES.md says so, but the run doesn't, and others lose `site.conf` as in bug 1.
- **Should `--update --ignore-owners` keep a set-id program that has another owner?** I copied a
  4755 file of root's, gave the original to user 1234 with the same mode, and updated as root. The
  copy stayed set-user-id root, with exit code 0. A new copy never has set-id bits under another
  owner.
- **Should an update tidy a folder that was excluded after a kill?** This is NOTES.md's open
  question. I killed an update inside `cache` (0555), and updated again with `--exclude cache`. That
  exited with 0, and left not only the scratch file but also `cache` at 0700.
- **Should the README warn that an excluded file can be exposed?** `to` was 0700 and held an
  excluded `site.conf` of 0644. The update gave `to` the source's 0755, so everyone can now read
  that file.
