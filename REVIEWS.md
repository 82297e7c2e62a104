# Reviews
Each bug and question below has since been mended, or settled as a limit that README.md gives.

## 2027-01-07, of 3fa455e
The code is the same as in the review below, whose bugs and questions aren't repeated here.

### What I tried
- About 5,200 copies and updates with one kind of system call failed or killed by strace, at each
  place in turn. 41 hung after a failed `read`. In those that I traced it was a worker's pipe, which
  I know no real way to make fail. None of the rest claimed a false match, lost a file's old version
  or changed a snapshot, and a further update finished each.
- Syncs, writes and listings that stall for 70 to 150 s, six kinds of signal, and workers that die
  while the coordinator is stopped.
- Odd names and paths for the tops, sticky and write-only parents, a working folder that's closed or
  deleted, closed standard streams, and an update that replaces the running program.
- Empty, huge and privileged attributes, capabilities, the largest owner ids, and `chattr` flags.
- One file with 500,000 names, more names than ext4 allows, and 200,000 folders of mode 0400.

Mounts, other kinds of disk than ext4 and tmpfs, and real second users are still untried. "Without
privileges" means root under `setpriv --bounding-set=-all --inh-caps=-all`.

### Bugs
**1. `--delete` goes on emptying a folder that has been moved out of the destination, even into the
source.** That's what someone would do who sees, during a run, that they still want the folder.

    mkdir -p from to/old; (cd to/old; seq 200000 | xargs touch)
    tmp/main --update --delete from to &
    sleep 0.5; mv to/old saved; ls saved | wc -l; wait; ls saved | wc -l

- Right: `saved` keeps what it held once it was moved, or at worst the run stops and says so.
  NOTES.md's rule 8 is that an update changes nothing outside the destination, and README.md says
  that the runtime refuses any write outside the destination's path.
- Seen: `saved` held about 135,000 files after the move, and none at the end. The run printed
  `200000 removed, 0 failed` and `0 differences`, and exited with 0.
- With `mv to/old from/old`, it deleted about 129,000 files from the source, against rule 6, so
  neither tree has them. It only said `old: missing from the copy`.
- It takes a move while that folder is being emptied. `rm -r` deletes them too, but reports an error
  and makes no such promise.

**2. A large file with many names takes minutes, since it's read in full for each name.** A year of
daily snapshots is such a tree.

    mkdir -p from/day1; head -c 8G /dev/urandom > from/day1/disk.img
    for i in $(seq 2 365); do cp -al from/day1 from/day$i; done
    tmp/main from to; tmp/main --update from to; tmp/main --compare-only from to

- Right: about the time that `day1` takes alone, since each tree holds just one file. Alone, it's
  compared in 0.9 s, and an update with nothing to do takes 1.6 s. README.md's limits don't name
  this.
- Seen: 78 s to compare, 156 s for that update, and 98 s to copy, where `cp -a` and `sync` took
  11 s. That's with both files in memory. A 10 MiB file with 100 names made a copy read 2,010 MiB.

**3. An update's counts are wrong once a worker has died.**

    mkdir -p from to/old; (cd to/old; seq 200000 | xargs touch)
    tmp/main --update --delete from to & sleep 1; pkill -KILL -P $!; wait

- Right: `200000 removed`, or a word that the counts are incomplete. README.md lists "counts
  rightly" among what's tried with kills, and the count is the only record of what was deleted.
- Seen: `0 copied, 1 kept, 66981 removed, 0 failed`, with all 200,000 gone. The death is logged.
- What a dead worker had replaced counts as kept. An update of `14 copied, 5 kept, 4 removed` said
  `10 copied, 9 kept, 1 removed` after four deaths.

**4. Which names share a file after an update depends on the number of workers.** Here the copy's
equal files were joined to save space, and the source lacks one of those names.

    mkdir from; echo x > f
    for d in $(seq 40); do mkdir from/$d; cp -p f from/$d; (cd from/$d; touch $(seq 30)); done
    cp -a from to; cp -p f to/extra; for d in $(seq 40); do ln -f to/extra to/$d/f; done
    tmp/main -j 4 --update from to; find to -samefile to/extra

- Right: the same tree for any number of workers, as SPEC.md and rule 3 say.
- Seen: with `-j 1`, `extra` always stayed joined to `34/f`. With `-j 4` some runs left it joined
  to `1/f`, `38/f` or `40/f`. So a later edit to `extra` changes a different file of the copy.

**5. A source whose top can't be listed leaves the whole copy private.** Copy `from` (0755) to `to`,
run `chmod 311 from`, and then `--update from to` without privileges.

- Right: `to` keeps 0755. NOTES.md says that the copy of a folder that can't be listed is left as
  it was. That holds for a folder below the top, and for a top of 0100 or 0444, which exits with 2.
- Seen: exit code 1, `can't copy .: access is denied`, and `to` at 0700, so other users lose all
  of it.

### For the owner to decide
- **Should the count of differences have commas?** It's the only count that does, as in
  `20001 compared, 20,000 differences`. A script that takes the digits before "differences" reads 0.
- **Should an update try to write in an append-only folder (`chattr +a`)?** It can't add a new file
  there, and each run leaves more scratch files that it can't remove: three for two new files. They
  are listed.
- **Should output that can't be written exit with 2?** With standard output on a full disk
  (`>/dev/full`), the copy is made, and the exit code is 101, which README.md doesn't give.

## 2027-01-07, of 7a7d36c

### What I tried
- About 11,000 generated copies and updates, on ext4 and tmpfs, against a model of my own. They
  mixed patterns, `--delete`, hard links, snapshots, access lists, odd modes and killed workers,
  with and without root's privileges. The only mismatches were tasks given up after five deaths,
  which were reported.
- Patterns that look like options or aren't UTF-8, one tree inside the other under odd names, tops
  reached through links, extreme times, limits on open files and file size, and two updates at once.
- 500,000 entries with up to 1,000 patterns, and 1,500 nested folders. No run took over 13 s.
- Excluded entries that are closed, special, leased, huge or in use.

I couldn't mount anything, so mounts and disks that ignore case are untried. Below, "a disk that
can't be synced as a whole" (FUSE, SMB, a container's overlay) was imitated by
`strace -f --inject=syncfs:error=EINVAL`.

### Bugs
None of these loses data.

**1. `--delete` shuts other users out of an excluded entry, without saying so.**

    mkdir -p from to/run to/etc
    touch to/run/app.sock to/etc/site.conf
    chmod 1777 to/run; chmod 555 to/etc
    tmp/main --update --delete --exclude '*.sock' --exclude '*.conf' from to

- Right: both folders stay, count as failed, and keep their modes. The ticket leaves excluded
  entries alone, and NOTES.md only lets a folder be left private "if its mode was in the way". Here
  neither holds anything to remove, and 1777 is in nobody's way.
- Seen: `to/run` becomes 1700 and `to/etc` 0700, with or without root's privileges, so no other user
  can reach `app.sock` or `site.conf` any more. The output only says that the folders can't be
  removed and aren't in the source. A folder of 0755 keeps its mode.

**2. What's in an excluded folder of the destination can make an update fail, or take far longer.**

    mkdir -p from to/cache; echo a > from/a
    timeout 8 sh -c 'while :; do mkdir to/cache/new; mv -T to/cache/new to/cache/cur; done' &
    for i in $(seq 500); do tmp/main --update --exclude cache from to; done

- Right: every run prints its counts and `2 compared, 0 differences`, and exits with 0 at once.
  `cache` is excluded with all that's inside, and README.md said that its inside is never reached.
- Seen: 29 of the 500 runs exited with 2 and just `manyhands: "to": it's busy`, with no counts and
  no comparison. strace shows the run opening and syncing excluded files and folders.
- With a quiet `cache`, and another process holding a write lease on `to/cache/f` (as Samba takes
  one), the update broke the lease, and waited 45 s for a holder that didn't answer.
- On ext4 I only got the failure with a small destination, and never with 100 files in it. On a disk
  that can't be synced as a whole, it failed with 2,000 files too (2 runs of 60). There, updating
  one file beside an excluded cache of a million took 43 s, against 0.01 s on plain ext4.

**3. On a disk that can't be synced as a whole, someone else's closed folder stops an update.** This
was only seen on the imitation. Without privileges, run `--update from to`, where `to/lost+found` is
another user's, has mode 0700 and isn't excluded.

- Right: exit code 1, the counts, and `lost+found: not in the source`, as README.md says and as it
  does on ext4.
- Seen: exit code 2 and just `manyhands: "to": access is denied`, which names the wrong folder.
  There are no counts and no comparison.

### For the owner to decide
- **Should a folder that stays get its mode back?** Where a mode really is in the way of `--delete`,
  as with a 0555 folder that holds `x` and an excluded `site.conf`, the folder is left at 0700.
  NOTES.md says so, but the run doesn't, and others lose `site.conf` as in bug 1.
- **Should `--update --ignore-owners` keep a set-id program that has another owner?** I copied a
  4755 file of root's, gave the original to user 1234 with the same mode, and updated as root. The
  copy stayed set-user-id root, with exit code 0. A new copy never has set-id bits under another
  owner.
- **Should an update tidy a folder that was excluded after a kill?** This is NOTES.md's open
  question. I killed an update inside `cache` (0555), and updated again with `--exclude cache`. That
  exited with 0, and left not only the scratch file but also `cache` at 0700.
- **Should the README warn that an excluded file can be exposed?** `to` was 0700 and held an
  excluded `site.conf` of 0644. The update gave `to` the source's 0755, so everyone can now read
  that file.
