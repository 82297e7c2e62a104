# manyhands

manyhands copies a folder that holds a great many small files, such as a server's home folders, and
can later bring the copy up to date. It runs on Linux, and shares the work among several processes
to keep a fast disk busy. When it's done, it reads both trees again and lists every difference.

The copy keeps contents, hard links, symbolic links, named pipes, holes, modes, owners and
modification times. Files and folders also keep their extended attributes and access lists.

## Copying a tree and updating the copy
Run `stet build` in this folder, which writes the program to `tmp/main`. Then make a small tree, and
copy it to a folder that doesn't exist yet. The counts include the folders.

    $ mkdir -p tmp/notes/old
    $ echo one > tmp/notes/a.txt
    $ echo two > tmp/notes/old/b.txt
    $ tmp/main tmp/notes tmp/backup
    4 copied, 0 failed
    4 compared, 0 differences

Now change the tree, and bring the copy up to date with `--update`. What the source has lost stays
in the copy, and is listed as a difference.

    $ echo changed > tmp/notes/a.txt
    $ rm -r tmp/notes/old
    $ tmp/main --update tmp/notes tmp/backup
    1 copied, 1 kept, 0 removed, 0 failed
    old: not in the source
    3 compared, 1 difference

Add `--delete` to remove it too. Before you update a copy that matters, read
[what can cost you data](#what-can-cost-you-data).

    $ tmp/main --update --delete tmp/notes tmp/backup
    0 copied, 2 kept, 2 removed, 0 failed
    2 compared, 0 differences

| Option | What it does |
|-|-|
| `--compare-only` | It compares two folders, and changes nothing. |
| `--exclude PATTERN` | It leaves out the names that match, such as `'*.tmp'`. |
| `--ignore-owners` | It doesn't count another owner as a difference. Only root can keep other people's files theirs, so anyone else may want this. |
| `-j N` | It runs N workers. The default is one for each CPU. |
| `-v` | It logs each batch of work. |

Differences go to standard output, sorted by path, and entries that couldn't be copied go to
standard error. Only the count of differences has commas, as in `20,000`. The exit code is 0 for a
faithful copy, 1 if an entry failed or differs, and 2 if the run couldn't be carried out. It's 101
if the output can't be written.

A copy or an update is refused, and changes nothing, if either folder is the other or is inside it,
even under an excluded name. A copy is also refused if the destination exists. An update is refused
if the destination isn't a folder or a link to one, or can't be made private.

If an access list can't be put on a file's or folder's copy, that copy gives its group and others no
rights, so 0644 becomes 0600. It counts as copied, and is listed as different. What's inside such a
folder keeps its own mode. Losing a default list, or another attribute, changes no mode.

### What an update does
An update makes the destination into what a new copy would be, and makes it if it's missing. So it
also finishes a run that was killed. It reads every byte, and with little changed it takes two to
three times as long as `--compare-only`. It follows no symbolic link inside the destination.

- An entry other than a folder is kept if it has no difference. Otherwise a new one is made under a
  scratch name, and takes its place in one step. If that can't be made, the old one stays. A
  snapshot that shares the copy's files, as after `cp -al`, stays as it was.
- Hard links are joined and split to match the source, and a link to its own original is replaced.
  Where equal names can't all be kept, they're taken in the byte order of their paths. Each is kept,
  with its file's other names, unless that would wrongly join it to, or split it from, a kept one.
- A folder in both trees gets the source's mode, owner, time and attributes. A stale access list
  goes, but any other attribute that the original lacks stays, and is listed.
- A folder that holds anything only gives way to another kind of entry with `--delete`.
- What can't be removed counts as failed, and such a folder keeps its mode and access list. If its
  mode is in the way, it's private while it's being emptied, and a kill of the run or of that worker
  leaves it so.

### Leaving names out
You can give `--exclude` many times, in any kind of run. A pattern is matched against an entry's
whole name, at any depth below the top of either tree. `*` stands for any bytes or none, even a
leading dot. All else stands for itself, and case counts. A pattern that's empty or has a `/` is
refused.

An excluded entry, with all that's inside, isn't opened, copied, compared, counted or listed, so it
may be unreadable or in use. Even `--delete` leaves it alone, so `--exclude lost+found` suits a new
disk. A folder that holds one is emptied of the rest, stays, and counts as failed.

## Limits

### What can cost you data
- **An update changes whatever is mounted in the destination, even a part of the source,** as a bind
  mount can be. That goes for a mount at the top, or at a name in both trees. Only the source's top,
  and a folder that is its own original, are refused.
- **A power cut during an update may leave neither version of a file** on some disks, since
  replacements aren't synced one by one. A kill can't do that. After a power cut, update again.
- **Moving the destination during a run rescues nothing,** since a run keeps to the folder that it
  began with. Moving a folder out of it does, but the one entry that each worker is just dealing
  with may still change, and a folder that the run had made private stays so. The run goes on, and
  reports what it then can't copy.
- **A later edit to the source can change the copy.** An update keeps a hard link to some other file
  of the source, if it's equal to its own original.

### What can give others too many rights
- An update can expose an excluded file, since the folders around it get the source's modes.
- With `--ignore-owners`, an update keeps a set-id program whose owner differs from its original's,
  so it goes on running as the old owner.
- A disk that ignores modes, as exFAT and many SMB mounts do, can't keep a new copy private, even
  where an access list is lost. An update is refused there, unless that disk's modes are private.
- Only POSIX access lists count. Any other kind, such as NFSv4's, is an ordinary attribute, so
  losing one changes no mode.
- The attributes and access lists of pipes and symbolic links are neither copied nor compared. A
  pipe that has an access list keeps its mode, so its group may gain rights, with nothing listed.

### What's refused or fails
- Devices and sockets are reported as not copied.
- An update has to own the destination, or be able to take it over as root can. So it's refused on
  a share that maps this user to another. A destination whose mode doesn't let its owner read it has
  to be named directly, and not through a link.
- `--delete` doesn't empty a disk that's mounted on a folder which the source lacks. The folder is
  reported as not removed.
- An update can't add a file to an append-only folder (`chattr +a`). Each try leaves scratch files
  there, which are listed.
- On a disk that can't be synced as a whole, such as FUSE or SMB, someone else's closed entry in the
  destination makes an update exit with 2 before its counts and comparison. Exclude it.

### What a troubled run can leave behind
- Once a worker has died, an update's counts may be wrong. What it had removed isn't counted, and
  what it had replaced counts as kept.
- If a run is killed inside a folder, an update that excludes that folder doesn't tidy it. It may
  keep scratch files and stay private, until an update that doesn't exclude it.
- If the source's top can be opened but not listed, as with mode 0311, an update exits with 1 and
  leaves the destination's top private.
- Linux drops a folder's set-group-id bit when someone outside its group changes its mode. So if
  such a user has to make a folder private to empty it, and it stays, it doesn't get that bit back.

### What's slow
- Holes are read in full, at about 1 s for each GB, so a sparse 1 TB takes a quarter of an hour.
- Time grows with the square of a tree's depth. 1,000 nested folders take under 1 s, 4,000 take
  about 15 s, and 16,000 take over 200 s.

## What's proved and what's only tested
In short, the order of the work and the final verdict are proved, and what happens on the disk is
mostly only tested. It's proved that a file's other names are linked to its first copy, that a
folder isn't given its final mode and time while a task inside it is unfinished, and that no task is
lost when a worker dies. It's proved that a run only exits with 0 if no worker reported a failure or
a difference that counts. That the copy really comes out faithful, and the same for any number of
workers, is only tested. So is that an update harms nothing outside the destination.

`stet prove --thorough` checks the proofs, and `stet test --thorough --scripts` runs the tests.

### What's proved
One process, the coordinator, hands tasks to the workers, and the two sides are proved apart. Below,
a folder's names are those that aren't excluded.

- **Hard links.** A file with several names is copied by one name at a time, and not again once that
  has worked. Its other names are linked to the path of that copy. That a worker reports the right
  file for a name is only tested.
- **Folders.** In a new copy, each name that a worker lists is copied by it or handed back to the
  coordinator. A folder waits until each that's handed back is copied, kept or reported as failed.
  If its mode, as it was listed, might shut this user out, it waits until only folders are left.
- **Dead workers.** No task is lost, and taking over a dead worker's batch doubles none. A task is
  only given up at its fifth death, alone in its batch. While an entry is unfinished, some task is
  ready or under way, although in an update that's only proved for the last part, which deals with
  hard links. It isn't proved that a worker ever answers, that its death is noticed, or that a task
  asks only once for its turn at a large file.
- **Batches.** A batch has one task, or no more than fit in 50 ms at its worker's last speed.
  Measuring that speed is only tested.
- **Access lists and set-id bits.** A file that has an access list, and every folder below a new
  copy's top, is created private. The step that finishes it only opens it up if the system showed no
  list on the original, or the same list was read back from the copy. The step that finishes an
  entry only sets set-id bits once the copy has the original's owner and group. That no other step
  does either is only tested, and what an update keeps isn't covered.
- **Keeping.** A folder that exists is only taken over with `--update`. A worker only offers to keep
  an entry that it found to be the same, and that isn't the original itself. Of the shared names
  that the coordinator hears of, it keeps each that breaks no link with a kept one whose path comes
  first. That it hears of each, and that those answers are acted on, is only tested.
- **Replacing and removing.** A new file or link is only renamed once making it has succeeded.
  Without `--delete`, a task removes nothing but scratch files and what has the task's own name. In
  a folder, a worker clears only names which the original's listing lacks. That it replaces the
  right entry, and that removal stays below those names, is only tested.
- **Excluded names.** A name is excluded exactly when a pattern stands for the whole of it. A worker
  that lists a folder neither copies, updates, compares nor hands back such a name. The step that
  removes what the source lacks spares it too, unless it's a scratch file's. That each step gets
  your patterns, and that no excluded entry is opened, replaced or removed in another way, is only
  tested.
- **The comparison.** A name that only one folder lists is reported. Two entries pass only if they
  have the same kind, mode, owner and time, and the same contents, attributes, target or device. A
  broken link among the names that workers report always leads to a listed difference. If a second
  walk can't find it again, the top is listed as "can't be compared". Reading the entries, telling
  whether their contents, attributes or targets are equal, carrying that over to a file's other
  names, and naming the right paths are only tested.
- **The exit code** of a run that reaches its end is 0 exactly when no task failed or was given up,
  and no worker reported another failure, a difference or a broken link, apart from owners under
  `--ignore-owners`. Each difference of the last walk is printed.

### What's checked on every run
The runtime lets no process open a path outside the destination to change it, and each worker checks
that the two paths still lead to the folders that the run began with. The run stops if an answer is
for a task that isn't under way, if a copy's answer doesn't suit its task, or if a shared name that
has to be replaced is in a folder that hasn't waited.

### What's only tested
All else is only tested, on a simulated machine with generated trees, kills and pauses, and on a
real disk by the scripts in `test/`. That includes:

- what the workers read from the disk and do to it, even in a dead worker's task;
- that a task reaches a worker, and that its answer comes back whole;
- the refusals, the counts, the wording, and telling a scratch file from one of yours;
- that an update is private until it ends, leaves no scratch files, and spares a snapshot or a
  folder that's moved away;
- the closing sync, and that a shared file isn't read again for each name.

Mounts, and disks that take no access lists or can't be synced as a whole, are only imitated. The
scripts that need strace are skipped without it. `slow/millions.py`, which you run by hand, copies,
updates and deletes two million entries.

## Finding your way in the code
The coordinator starts copies of itself as workers, and sends them batches through pipes
(`src/pool`). A worker that lists a folder also deals with the small files in it.

| Job | In the coordinator | In a worker |
|-|-|-|
| Copying | `plan`, `entries`, `writeback` | `copier` |
| Updating | `update`, `candidates`, on top of a plan | `updater`, `remover` |
| Comparing | `comparison` | `comparer` |
| Reading a shared file once | `turns` | `readings` |

Workers reach entries through `src/tree`, and share the simple changes in `src/changes`. The tests
in `src/end_to_end/` run the whole program. NOTES.md has the rules that a change has to keep.
