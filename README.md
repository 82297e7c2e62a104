# manyhands

Copies a tree of millions of small entries with several worker processes, on Linux, and then lists
any differences between the source and the copy. It keeps contents, hard links, symbolic links,
named pipes, holes, modes, owners, modification times, extended attributes and access lists.

    stet build                                # writes tmp/main
    tmp/main src tmp/copy                     # copies src to the new folder tmp/copy, and compares
    tmp/main -j 16 -v src tmp/other           # with 16 workers, logging each batch
    tmp/main --compare-only src tmp/copy      # only compares

There's one worker for each CPU by default. Only root can keep other people's files theirs, so
anyone else may want `--ignore-owners`.

Differences go to standard output, sorted by path, as in `docs/a.txt: different contents`. Entries
that couldn't be copied go to standard error. The exit code is 0 for a faithful copy, 1 if an entry
failed or differs, and 2 if the run couldn't be carried out.

## How it works
The coordinator starts copies of itself as workers, and talks to them through pipes (`src/pool`).
A worker that lists a folder also copies the small files in it, and hands the other names back.
`src/plan` tracks what must wait: the extra names of a file wait for its first copy, and a folder
gets its mode and time once it's filled, or at the end if its mode might shut this user out. The
disk is synced as the copy goes on (`src/writeback`), and again when it ends.

Each worker's batches are sized to take
50 ms (`src/pace`), and a dead worker's batch goes to the others (`src/backlog`). The comparison
then walks both trees with new workers, and reads every byte (`src/comparison`).

## What's proved
These are about the coordinator's decisions, given what its workers tell it. Passing the tasks to the
workers, and matching their answers to the tasks, is only tested.
- A folder is only handed out to be finalized when nothing inside it is unsettled, and an entry is
  only settled by its own task ending or being given up. That covers the names that a folder's
  worker hands back. That it has copied all the others is only tested.
- A file with several names is copied by one name at a time, and not again once that has worked.
  Its other names are linked only to that finished copy. Telling which file a name belongs to, and
  remembering the path of its copy, are only tested.
- Taking over a dead worker's batch neither loses nor doubles a task. A task is only given up at its
  fifth death, and alone in its batch. Noticing the death is only tested.
- A worker's batch size is one, or fits in 50 ms at the speed of its last batch. Measuring that speed
  is only tested.
- The comparison's check of hard links finds a broken link if there's any among the names that it's
  given, and no false one. Gathering those names, starting that check when a quicker one by numbers
  finds a broken link, and listing what it finds are only tested.
- A copy that runs to its end exits with 0 exactly when both the copying and the comparison reported
  success. That those two reports are right is only tested.

It's also proved that the mode chosen for an entry whose owner can't be kept has no set-id bits.

## What's checked on every run
- The runtime refuses any write outside the destination, in the workers too.
- The run stops if a waiting entry is handed out, or if an entry is never settled.

## What's only tested
- What the workers do to the disk, and that the comparison notices each kind of difference.
- That the tree is the same for any number of workers, and when workers are killed. That's tried on
  a simulated machine, and with real processes by the scripts in `test/`.
- That a destination which exists, or is inside the source, is refused.
- Size: `slow/millions.py` copies two million entries, and then a million in one folder.
