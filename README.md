# manyhands

Copies a tree of millions of small entries with several worker processes, on Linux, and then lists
any differences between the source and the copy. It keeps contents, hard links, symbolic links,
named pipes, holes, modes, owners and modification times, and the extended attributes and access
lists of files and folders.

    stet build                                # writes tmp/main
    tmp/main src tmp/copy                     # copies src to the new folder tmp/copy, and compares
    tmp/main -j 16 -v src tmp/other           # with 16 workers, logging each batch
    tmp/main --compare-only src tmp/copy      # only compares
    tmp/main --update --delete src tmp/copy   # brings the copy up to date, and compares
    tmp/main --exclude '*.tests' src tmp/few  # leaves out the names that end in .tests

There's one worker for each CPU by default. Only root can keep other people's files theirs, so
anyone else may want `--ignore-owners`.

Differences go to standard output, sorted by path, as in `docs/a.txt: different contents`. Entries
that couldn't be copied go to standard error. The exit code is 0 for a faithful copy, 1 if an entry
failed or differs, and 2 if the run couldn't be carried out. It's 101 if the output can't be
written, as on a full disk. The count of differences has commas, as in `20,000`, and no other does.

If a file's or folder's access list can't be put on its copy, the copy gives its group and others no
rights, so 0660 and 0644 become 0600, and 2770 becomes 2700. It counts as copied, and is listed as
different. What's inside such a folder keeps its own mode. Losing only a folder's default list, or
another attribute, changes no mode.

## Updating a copy
Without `--update`, a destination that exists is refused. With it, that folder is made into what a
new copy would be, and a missing one is made. It also finishes a copy or an update that was killed.
The first line is like `3 copied, 5 kept, 2 removed, 0 failed`.

- An entry other than a folder is kept, unwritten, if the comparison would find no difference in it,
  so every byte is read. Any other is made under a scratch name, which then takes its place in one
  step. If it can't be made, the old one stays. A snapshot that shares files with the copy, as after
  `cp -al`, stays as it was.
- Hard links are joined and split to match the source. A hard link to its own original is replaced.
  Where equal names can't all be kept, they're taken in the order of their paths, byte by byte, and
  each is kept unless that would wrongly join it to, or split it from, one that's kept already. So
  `1/f` is kept before `10/f` and `2/f`, and stays joined to any other names that its file has.
- A folder in both trees is kept, and gets the source's mode, owner, time and attributes. A stale
  access list goes. Any other attribute that its original lacks stays, and is listed.
- Names that the source lacks stay, and are listed. `--delete` removes them, and lets a folder that
  holds anything give way to another kind of entry. What can't be removed counts as failed.
- A folder that can't be removed ends with the mode and access list that it had. If its mode is in
  the way, it's private while it's being emptied, and a kill of the run or of that worker leaves it
  so.
- No symbolic link inside the destination is followed.

An update exits with 2, and changes nothing, if the destination isn't a folder or a link to one, if
it can't be made private, or if either folder is the other or is inside it. With little changed in a
million entries, it takes two to three times as long as `--compare-only`.

## Leaving names out
`--exclude PATTERN` works with a copy, an update and `--compare-only`, and may be given many times.
A pattern is matched against an entry's whole name, at any depth, in both trees. The top is never
excluded. `*` stands for any bytes or none, even a leading dot. All else stands for itself, and case
counts. So `*.tmp` matches `.tmp`, and `.*` matches hidden files. A pattern that's empty or has a
`/` exits with 2, and changes nothing.

- An excluded entry, with all that's inside, isn't opened, copied, compared, counted or listed. So
  it needn't be readable, and other programs may go on using it.
- An update leaves the destination's excluded entries alone, even with `--delete`, so
  `--exclude lost+found` suits a new disk. It still removes its own scratch files beside them.
- If `--delete` would remove a folder that holds an excluded entry at any depth, it removes the
  rest. That folder stays, and counts as failed.
- **An update can expose an excluded file,** since the folders around it get the source's modes.
- If a run is killed inside a folder, an update that excludes that folder doesn't tidy it. It may
  keep scratch files and stay private, until an update that doesn't exclude it.

## Limits
- Devices and sockets are reported as not copied.
- The attributes and access lists of pipes and symbolic links are neither copied nor compared, and
  don't count as differences. A pipe that has an access list keeps its mode, so its group may gain
  rights, with nothing listed.
- Holes are read in full, at about 1 s for each GB, so a sparse file of 1 TB takes a quarter of an
  hour.
- Very deep trees are slow, since time grows with the square of the depth. 1,000 nested folders take
  under 1 s, 4,000 take about 15 s, and 16,000 take over 200 s.
- Only POSIX access lists count. Any other kind, such as NFSv4's, is an ordinary attribute, so
  losing one changes no mode.
- A disk that ignores modes, as exFAT and many SMB mounts do, can't keep a new copy private, even
  where an access list is lost. An update is refused there, unless that disk's modes are private.
- An update has to own the destination, or be able to take it over as root can. So it's refused on
  a share that maps this user to another. A destination whose mode doesn't let its owner read it has
  to be named directly, and not through a link.
- An update keeps a hard link to some other file of the source, if it's equal to its own original.
  A later edit to that other file then changes the copy too.
- `--delete` doesn't empty a disk that's mounted on a folder which the source lacks. The folder is
  reported as not removed.
- Linux drops a folder's set-group-id bit when someone outside its group changes its mode. So if
  such a user has to make a folder private to empty it, and it stays, it doesn't get that bit back.
- What's mounted at DESTINATION, or at a name in both trees, counts as the destination's. **An update
  changes it, even if it's a part of the source,** as a bind mount can be. Only the source's top,
  and a folder that is its own original, are refused.
- If you move a folder out of the destination during a run, the one entry that each worker is just
  dealing with may still change in it. Nothing else does, so a folder that the run had made private
  stays so. The run goes on, and reports what it then can't copy. **Moving the destination itself
  rescues nothing,** since a run keeps to the folder that it began with.
- **With `--ignore-owners`, an update keeps a set-id program whose owner differs** from its
  original's, so it goes on running as the old owner.
- Once a worker has died, an update's counts may be wrong. What it had removed isn't counted, and
  what it had replaced counts as kept.
- If the source's top can be opened but not listed, as with mode 0311, an update exits with 1 and
  leaves the destination's top private.
- An update can't add a file to an append-only folder (`chattr +a`). Each try leaves scratch files
  there, which are listed.
- On a disk that can't be synced as a whole, such as FUSE or SMB, someone else's closed entry in the
  destination makes an update exit with 2 before its counts and comparison. Exclude it.
- An update doesn't sync its replacements one by one. So a power cut, unlike a kill, may leave
  neither version of a file on some disks. After one, update again.

## How it works
The coordinator starts copies of itself as workers, and talks to them through pipes (`src/pool`).
A worker that lists a folder also copies the small files in it, and hands the other names back.
`src/plan` and `src/entries` track what must wait: the extra names of a file wait for its first
copy, and a folder gets its mode and time once it's filled, or at the end if its mode might shut
this user out. The disk is synced as the copy goes on (`src/writeback`), and again when it ends.

An update follows the same plan (`src/update`), with workers that compare before they copy
(`src/updater`) and clear what the source lacks (`src/remover`). The coordinator decides which
shared files are kept once every name has been seen (`src/candidates`), and copies none until then.
Each worker is started with the patterns, and passes over the names that they match
(`src/exclusions`).

Each worker's batches are sized to take
50 ms (`src/pace`), and a dead worker's batch goes to the others (`src/backlog`). The comparison
then walks both trees with new workers, and reads every byte (`src/comparison`).

Files with many names aren't read again for each, in a comparison or an update. A worker remembers
how they compared (`src/readings`), and asks before it reads large ones. The first task to ask reads
them, and the others wait for its answer (`src/turns`). A difference is listed under every name.

## What's proved
The coordinator and the workers are proved apart. That a task reaches a worker, and that its answer
comes back whole and is matched to it, is only tested. So is telling a scratch file from one of
yours by its name.

Below, a folder's names are those that aren't excluded. A worker *hands back* a name to have it
dealt with in a task of its own. An entry is *settled* once it's copied, kept or reported as failed,
and a folder is *finalized* when it gets its own mode, owner and time.

**Hard links**
- A file with several names is copied by one name at a time, and not again once that has worked.
- Each other name is linked to the very path at which that first copy was finished or kept, and that
  path never changes.
- A name belongs to the file that its worker reported. That the worker reports the right one, and
  finds the place on the disk that a path leads to, is only tested.

**Folders**
- In a new copy, each name that a folder's worker lists is either copied by it or handed back. The
  folder waits for each that's handed back. Getting that list from the system is only tested.
- In a new copy, the worker that makes a folder changes no mode, owner or attribute as it does so,
  apart from copying the entries inside.
- A folder is only handed out to be finalized when nothing inside it is unsettled, and an entry is
  only settled by its own task ending or being given up.
- A folder is only finalized early if its mode lets this user read and search the copy, whether or
  not its owner can be kept. If it's someone else's, it also has no access list. Any other waits
  until only folders are left, and no file turns up after that. This goes by the mode that the
  original had when it was listed.

**Access lists**
- A file that has an access list is created with no rights for its group or others, and so is every
  folder below a new copy's top.
- The step that finishes a file or folder only sets a mode with such a right if the system listed no
  access list for the original, or the same list was read back from the copy. That no other step
  opens it up, and that a copy which keeps its list gets its whole mode, is only tested.

**Finishing**
- While any entry is unsettled, some task is ready or under way. In an update that's proved for its
  last part, which deals with hard links. An entry has at most two tasks.
- No task is lost, whichever workers die. So when the workers are done, every entry is settled.
  It isn't proved that a worker ever answers, that its death is noticed, or that a task which has
  asked for its turn doesn't ask again.
- Taking over a dead worker's batch doubles no task. A task is only given up at its fifth death, and
  alone in its batch.
- After each batch, a worker's limit is set to one task, or to no more than fits in 50 ms at that
  batch's speed, and no batch is over its worker's limit. Measuring that speed is only tested.

**Updates**
- A folder that exists is only taken over with `--update`, and tasks only have leave to delete with
  `--delete`.
- A worker only offers to keep an entry that it found to be the same, by the comparison's own rule,
  and that isn't the original itself. If either file has other names, it leaves the decision to the
  coordinator. That keeps a name exactly when it breaks no link with a kept name whose path comes
  first, in whatever order it hears of them. That it hears of each, and that it and the workers then
  act on those answers, is only tested.
- A file or link is made under a scratch name, and is only renamed once making it has succeeded.
  That it then replaces the right entry, and leaves a snapshot as it was, is only tested.
- Without `--delete`, a task removes nothing but scratch files and what has the task's own name.
- A worker only starts on a folder once it has listed the original, and clears only names which that
  listing lacks. That removal stays below those names is only tested.

**Excluded names**
- A name is excluded exactly when a pattern stands for the whole of it, with `*` for any bytes.
- A worker that lists a folder of the source neither copies, updates nor hands back an excluded
  name. The comparison drops exactly the excluded names from both listings.
- The step that removes an entry which the source lacks removes no excluded name, unless it's a
  scratch file's. It neither lists an excluded folder nor changes its mode. That the folder around
  it ends with its own mode is only tested.
- That no excluded entry is replaced or removed in any other way is only tested, as when a folder
  gives way to a file, or a disk ignores case. So is that each step gets your patterns, and that
  nothing inside an excluded folder is copied, compared or removed.

**The comparison**
- A name that only one of two folders lists is reported as missing or extra. Each that both list is
  found to be the same or is handed back, and is counted once. Each that's handed back gets a task,
  unless a broken link makes the walk start over.
- The full check of an entry notes no difference exactly when the two have the same kind, mode,
  owner and time, and the same contents, attributes, target or device. The quick check of a folder's
  small files passes nothing that this would refuse. Reading the two entries, and telling whether
  their contents, attributes or targets are equal, is only tested. So is carrying that answer over
  to a file's other names.
- Both checks report each name that has another hard link in either tree, unless its two entries
  differ in kind or can't be read. A broken link among those names is found exactly when there is
  one, and always leads to a listed difference. The trees are walked again to name it, and if that
  finds none, the top is listed as not comparable. That the right paths are named is only tested.
- The verdict is "the same" exactly when no worker reported a difference or a broken link, apart
  from owners under `--ignore-owners`. Each difference of the last walk is printed. Its wording is
  only tested.

**The exit code** of a run that reaches its end is 0 exactly when that verdict is "the same" and no
entry's task failed or was given up. In an update, no worker may have reported any other failure
either, such as a path that it couldn't remove.

**Set-id bits.** The step that finishes an entry only sets them once the copy has the original's
owner and group. That a new file gets them in no other way is only tested. What an update keeps
isn't covered: with `--ignore-owners`, a kept program stays set-id although its owner differs.

## What's checked on every run
- The runtime lets no process open a path outside the destination to change it. Each worker checks
  that the two paths still lead to the folders that the run began with (`src/top`).
- The run stops if an answer is for a task that isn't under way, or a copy's answer doesn't suit its
  task. It also stops if a shared name that has to be replaced is in a folder that hasn't waited.

## What's only tested
- What the workers do to the disk, including when they take over a dead worker's task.
- That the tree is the same for any number of workers, and when workers are killed. That's tried on
  a simulated machine, and with real processes by the scripts in `test/`. That includes the group
  that a copy inherits in a set-group-id folder.
- What happens on a disk that takes no access lists. The tests imitate one, with a fake and with
  strace. The scripts that need strace are skipped without it.
- That a destination which exists, or is inside the source, is refused, and an update's refusals.
- That an update leaves a faithful copy whatever was there, harms nothing outside, is private until
  it ends, leaves no scratch files, and counts rightly if no worker dies. That's tried on generated
  pairs of trees, with kills and pauses on a simulated machine, and on a real disk. Mounts are only
  tried on a fake one.
- That a folder which leaves the destination is spared. An open folder follows a move, so a worker
  looks up each entry that it changes from the top (`src/tree`).
- That no excluded entry is opened, and that the closing sync covers the rest. A disk that can't be
  synced as a whole is imitated, with a fake and with strace.
- That a shared file isn't read again for each name.
- Size: `slow/millions.py` copies two million entries, and then a million in one folder. It
  also times an update of each, and deletes them.
