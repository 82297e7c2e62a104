// Decides the order of a copy: which entries can be worked on now, and which must wait. It learns
// the tree from the workers' outcomes, and forgets each entry once that is settled.
import ./entries { Entries, Entry, Stage }
import ./first_copies { FirstCopies }
import ./protocol { Action, Child, CopyOutcome, CopyTask, Failure, FileKey, Id, Listing, Work }

type FirstCopy { first_name: Id, extra_names: List<Id> = [] }

pub type Plan {
  entries: Entries,
  copies: FirstCopies,
  under_way: Map<FileKey, FirstCopy> = Map(),
  pub readonly is_postponing: Bool,
  pub readonly entry_count: Int = 1,
  pub readonly failures: List<Failure> = [],
}
  // A file is copied by one name at a time, and never once it has a copy.
  claim every id: Id {
    if @entries.stage(id) is some(:first_name(file)) { @under_way.get(file)?.first_name == id }
  }
  // A name only waits for a first copy that's being made, and that has the name on its list.
  claim every id: Id {
    if @entries.stage(id) is some(:waiting(file)) { @under_way.has(file) }
  }
  claim every file, first in @under_way { @entries.stage(first.first_name) == :first_name(file) }
  claim every file, first in @under_way {
    every id: Id {
      first.extra_names.count_of(id) == if @entries.stage(id) == :waiting(file) { 1 } else { 0 }
    }
  }
  claim every file, _ in @under_way { @copies.path_of(file) is none }
  claim @is_postponing or every id: Id { not waits_for_resume(@entries, id) }
  // An extra name is only linked to a whole copy.
  claim every id: Id {
    if @entries.stage(id) is some(:linking(file)) { @copies.path_of(file) is not none }
  }
  // The path of a file's first copy never changes, so all its names are linked to the same one.
  claim every method {
    every file: FileKey {
      if (old @copies).path_of(file) is some(first) { @copies.path_of(file) == first }
    }
  }
  claim every method except [record, give_up, advance] { @failures == old @failures }
  // Once only folders are left, no name turns up that would have to be linked into one. (A folder
  // that's still having its children added was unvisited when that began.)
  claim every method except [add_child] {
    if (old @entries).are_all_folders() { @entries.are_all_folders() }
  }

spec fn waits_for_resume(entries: Entries, id: Id) -> Bool {
  entries.stage(id) is some(:postponed(_)) or entries.expects_late_names(id)
}

// A plan that's postponing copies no file with several names until `resume`, since any of those
// names may yet be found to have a copy to `adopt`.
pub fn Plan.new(is_postponing: Bool = false) -> Plan {
  claim result.is_postponing == is_postponing
  claim every id: Id { not result.entries.is_taken(id) }
  claim every file: FileKey { result.copies.path_of(file) is none }

  Plan { entries: Entries.new(), copies: FirstCopies.new(), is_postponing }
}

// Takes what the destination already has at that path as the file's first copy, unless it has one.
pub fn Plan.adopt(edit self, file: FileKey, path: [u8]) {
  require not @under_way.has(file)
  claim identical(@entries, old @entries)
  claim @copies.path_of(file) == ((old @copies).path_of(file) else path)
  claim every other: FileKey {
    other == file or @copies.path_of(other) == (old @copies).path_of(other)
  }

  if not @copies.has(file) { @copies.add(file, path) }
}

pub fn Plan.folder_of(self, id: Id) -> Id {
  @entries.unsettled[id].parent else panic("the top is in no folder")
}

// Keeps a folder waiting until `resume`, so that `add_late` can add to it. Call this before
// recording the outcome of the folder's own visit, or of a task inside it.
pub fn Plan.expect_late_names(edit self, folder: Id) {
  require @is_postponing and not @entries.only_folders_are_left()
  require @entries.unsettled.get(folder)?.stage is some(:unvisited | :filling)
  claim @entries.expects_late_names(folder)
  claim every id: Id { @entries.is_taken(id) == (old @entries).is_taken(id) }

  @entries.expect_late_names(folder)
}

// Adds to a folder that has been listed, and is still waiting for something.
pub fn Plan.add_late(edit self, folder: Id, child: Child) {
  require @is_postponing and not @entries.only_folders_are_left()
  require @entries.unsettled.get(folder)?.stage == :filling
  claim @entries.waits_for(folder, child)
  claim every id: Id { @entries.is_taken(id) == (old @entries).is_taken(id) }

  _ = @add_child(folder, child)
}

// The files that a name waits for, which are the only ones whose copies need adopting.
pub fn Plan.postponed_files(self) -> Set<FileKey> {
  claim every _, entry in @entries.unsettled {
    if entry.stage is :postponed(file) { result.has(file) }
  }

  var files = Set<FileKey>()
  for _, entry in @entries.unsettled {
    if entry.stage is :postponed(file) { _ = files.add(file) }
  }

  files
}

// Gives the postponed names their turn, and ends the wait for more.
pub fn Plan.resume(edit self) {
  claim not @is_postponing
  claim every id: Id { @entries.is_taken(id) == (old @entries).is_taken(id) }

  // In this order, the names in one folder stay together.
  ids = @entries.unsettled.keys().sorted()
  for done, id in ids {
    invariant every other: Id {
      if waits_for_resume(@entries, other) { ids[done..].has(other) }
    }

    if @entries.unsettled[id].stage is :postponed(file) { @place_name(id, file) }
    if @entries.unsettled[id].expects_late_names { @entries.stop_expecting(id) }
  }

  @is_postponing = false
}

pub fn Plan.is_finished(self) -> Bool {
  // An unfinished plan always has a task that's ready or under way, unless it's yet to be resumed.
  claim result or @is_postponing or @ready_count() > 0 or any id: Id { @entries.is_taken(id) }
  claim result == every id: Id { @entries.stage(id) is none }

  proof if not @entries.unsettled.is_empty()
      and not @entries.has_ready()
      and every id: Id { not @entries.is_taken(id) } {
    entries.only_a_name_can_stall(@entries)
  }

  @entries.unsettled.is_empty()
}

pub Plan is Work {
  spec fn has_ready(self) -> Bool { @entries.has_ready() }
  spec fn is_under_way(self, id: Id) -> Bool { @entries.is_taken(id) }
  fn ready_count(self) -> Size { @entries.ready_count() }

  fn take_ready(edit self) -> Id? {
    // A task that's ready is handed out, and is under way from then on.
    claim (result is not none) == ((old self).ready_count() > 0)
    claim every id: Id {
      @entries.is_taken(id) == (result == id or (old @entries).is_taken(id))
    }

    // A folder that may shut this user out is only handed out when nothing but folders is left.
    claim if result is some(id) and @entries.unsettled[id].would_shut() {
      @entries.are_all_folders()
    }

    @entries.take_ready()
  }

  fn task(self, id: Id, is_retry: Bool) -> CopyTask {
    claim result == CopyTask { ..@task_for(id), is_retry }

    CopyTask { ..@task_for(id), is_retry }
  }

  fn record(edit self, id: Id, take outcome: CopyOutcome) {
    claim Plan.advance(id: id, outcome: outcome) returned _

    @advance(id, outcome)
  }

  fn give_up(edit self, id: Id, reason: Str) {
    claim @entries.stage(id) is none and @failures.last()?.path == (old @entries).unsettled[id].path

    @advance(id, :failed(reason))
  }
}

fn Plan.task_for(self, id: Id) -> CopyTask {
  // A folder is finalized only after everything inside it is settled.
  claim if result.action is :finalize {
    every _, entry in @entries.unsettled { entry.parent != id }
  }

  claim if result.action is :link_to(first) {
    @entries.stage(id) is some(:linking(file)) and @copies.path_of(file) == first
  }

  claim (result.action is :copy_first) == (@entries.stage(id) is some(:first_name(_)))
  claim (result.action is :finalize) == (@entries.stage(id) == :filled)
  claim result.path == @entries.unsettled[id].path

  entry = @entries.unsettled[id]
  action: Action = match entry.stage {
    :unvisited => :visit
    :filled => :finalize
    :first_name(_) => :copy_first
    :linking(file) => :link_to(@copies.get(file) else panic("a name is linked to a whole copy"))
    :filling | :postponed(_) | :waiting(_) => panic("an entry that waits is never handed out")
  }

  CopyTask { path: entry.path, action }
}

fn Plan.advance(edit self, id: Id, take outcome: CopyOutcome) {
  require @entries.unsettled.get(id) is some(entry)
    and entry.is_taken
    and can_end_with(entry.stage, outcome)

  // A first copy only counts once a worker has finished it, and is at the path of that task.
  claim every file: FileKey {
    if old outcome is :done and (old @entries).stage(id) == :first_name(file) {
      @copies.path_of(file) == (old @entries).unsettled[id].path
    } else {
      @copies.path_of(file) == (old @copies).path_of(file)
    }
  }

  // A folder waits for every name that its worker left.
  claim if old outcome is :folder(listing) {
    @entries.unsettled.get(id)?.children_left == listing.rest.size
      and every child in listing.rest { @entries.waits_for(id, child) }
  }

  // Whether a folder stays open is what its worker said, and no other outcome changes that.
  claim if old outcome is :folder(listing) {
    @entries.unsettled.get(id)?.stays_open == listing.stays_open
  }

  claim every other, was in (old @entries).unsettled {
    other == id or @entries.unsettled.get(other)?.stays_open == was.stays_open
  }

  // An outcome ends its own task, and no other.
  claim every other: Id {
    @entries.is_taken(other) == (other != id and (old @entries).is_taken(other))
  }

  // An entry is visited once, and the outcome of its second task settles it at the latest.
  claim (old @entries).stage(id) == :unvisited or @entries.stage(id) is none
  claim every other, was in (old @entries).unsettled {
    if @entries.stage(other) == :unvisited { other != id and was.stage is :unvisited }
  }

  // A name belongs to the file that its worker said, and keeps that file and its own path.
  claim if old outcome is :shared(file) {
    @entries.stage(id) is some(stage) and stage.file() == file
  }

  claim every other, was in (old @entries).unsettled {
    if @entries.unsettled.get(other) is some(entry) {
      entry.path == was.path and (other == id or entry.stage.file() == was.stage.file())
    }
  }

  // Each failure is kept for the report, and nothing else is.
  claim if old outcome is :failed(reason) {
    @failures == old @failures + [Failure { path: (old @entries).unsettled[id].path, reason }]
  } else {
    @failures == old @failures
  }

  // An entry is only settled by its own outcome.
  claim every other, _ in (old @entries).unsettled {
    @entries.unsettled.has(other) or (other == id and old outcome is :done | :failed(_))
  }

  match take outcome {
    :done => @settle(id, is_copied: true)
    :shared(file) => @add_name(id, file)
    :folder(listing) => @open_folder(id, listing)
    :failed(reason) => {
      @failures.push(Failure { path: @entries.unsettled[id].path, reason })
      @settle(id, is_copied: false)
    }
  }
}

fn can_end_with(stage: Stage, outcome: CopyOutcome) -> Bool {
  match stage {
    :unvisited => true
    :first_name(_) | :linking(_) | :filled => outcome is :done | :failed(_)
    :postponed(_) | :waiting(_) | :filling => false
  }
}

fn Plan.add_name(edit self, id: Id, file: FileKey) {
  proved require @entries.stage(id) == :unvisited and @entries.is_taken(id)
  claim @entries.stage(id) is some(stage) and stage.file() == file
  claim identical(@copies, old @copies)
  claim @entries.unsettled.get(id) is some(entry)
    and entry == Entry { ..(old @entries).unsettled[id], stage: entry.stage, is_taken: false }
  claim every other: Id {
    other == id or @entries.unsettled.get(other) == (old @entries).unsettled.get(other)
  }

  if @is_postponing { @entries.move_on(id, :postponed(file)) } else { @place_name(id, file) }
}

// Decides whether this name of a file is copied, is linked or has to wait.
fn Plan.place_name(edit self, id: Id, file: FileKey) {
  proved require (@entries.stage(id) == :unvisited and @entries.is_taken(id))
    or @entries.stage(id) == :postponed(file)
  claim @entries.stage(id) is not some(:postponed(_))
  claim @entries.stage(id) is some(stage) and stage.file() == file
  claim identical(@copies, old @copies)
  claim @entries.unsettled.get(id) is some(entry)
    and entry == Entry { ..(old @entries).unsettled[id], stage: entry.stage, is_taken: false }
  claim every other: Id {
    other == id or @entries.unsettled.get(other) == (old @entries).unsettled.get(other)
  }

  if @under_way.has(file) {
    @entries.move_on(id, :waiting(file))
    @under_way[file].extra_names.push(id)
  } else if @copies.has(file) {
    @entries.move_on(id, :linking(file))
  } else {
    @entries.move_on(id, :first_name(file))
    @under_way[file] = FirstCopy { first_name: id }
  }
}

fn Plan.open_folder(edit self, id: Id, listing: Listing) {
  proved require @entries.stage(id) == :unvisited and @entries.is_taken(id)
  claim identical(@copies, old @copies)
  claim every other, was in (old @entries).unsettled {
    other == id or @entries.unsettled.get(other) == was
  }

  claim every other: Id {
    @entries.is_taken(other) == (other != id and (old @entries).is_taken(other))
  }

  claim @entries.stage(id) != :unvisited
  claim @entries.unsettled.get(id)?.path == (old @entries).unsettled[id].path
  claim @entries.unsettled.get(id)?.stays_open == listing.stays_open
  claim @entries.unsettled.get(id)?.children_left == listing.rest.size
  claim every child in listing.rest { @entries.waits_for(id, child) }

  @entries.open_folder(id, listing.stays_open)
  @entry_count += listing.copied_count + listing.rest.size
  spec path = @entries.unsettled[id].path
  spec var ids = List<Id>()
  for index, child in listing.rest {
    invariant @entries.unsettled.get(id) == Entry {
      ..(old @entries).unsettled[id],
      stage: :filling,
      children_left: index,
      stays_open: listing.stays_open,
    }

    invariant every other: Id { @entries.is_taken(other) == (old @entries).is_taken(other) }
    invariant ids.size == index and every at in 0..index {
      @entries.unsettled.get(ids[at]) is some(entry)
        and ids[at] != id
        and entry.stands_for(listing.rest[at], id, path)
    }

    _child_id = @add_child(id, child)
    spec ids = ids + [_child_id]
  }

  @entries.end_listing(id)
}

fn Plan.add_child(edit self, parent: Id, child: Child) -> Id {
  proved require @entries.stage(parent) == :filling
  spec folder = (old @entries).unsettled[parent]
  claim identical(@copies, old @copies)
  claim not (old @entries).unsettled.has(result)
  claim @entries.unsettled.get(result) is some(entry)
    and entry.stands_for(child, parent, folder.path)
    and not entry.is_taken
  claim @entries.unsettled.get(parent)
    == Entry { ..folder, children_left: folder.children_left + 1 }
  claim every other: Id {
    other == result
      or other == parent
      or @entries.unsettled.get(other) == (old @entries).unsettled.get(other)
  }

  id = @entries.add_child(parent, child.name)
  if child.file is some(file) { @add_name(id, file) } else { @entries.move_on(id, :unvisited) }
  id
}

fn Plan.settle(edit self, id: Id, is_copied: Bool) {
  proved require @entries.stage(id) != :filling and @entries.is_taken(id)
  claim every other: Id {
    other == id or @entries.unsettled.has(other) == (old @entries).unsettled.has(other)
  }

  claim not @entries.unsettled.has(id)
  claim every other, entry in @entries.unsettled {
    (old @entries).unsettled.get(other) is some(was)
      and entry.stays_open == was.stays_open
      and entry.path == was.path
      and entry.stage.file() == was.stage.file()
      and entry.is_taken == was.is_taken
      and (entry.stage is :unvisited) == (was.stage is :unvisited)
  }

  claim every file: FileKey {
    if is_copied and (old @entries).stage(id) == :first_name(file) {
      @copies.path_of(file) == (old @entries).unsettled[id].path
    } else {
      @copies.path_of(file) == (old @copies).path_of(file)
    }
  }

  entry = @entries.settle(id)
  :first_name(file) = entry.stage else return
  first_copy = @under_way.swap_remove(file) else panic("a first name has a copy under way")
  var extra_names = take first_copy.extra_names
  if is_copied {
    @copies.add(file, entry.path)
    @entries.release_names(extra_names, file)
  } else if extra_names.pop() is some(successor) {
    // Another name takes its place, so that the result doesn't depend on which came first.
    prove @entries.stage(successor) == :waiting(file) and not @entries.is_taken(successor)
    @entries.move_on(successor, :first_name(file))
    @under_way[file] = FirstCopy { first_name: successor, extra_names }
  }
}
