// Decides the order of a copy: which entries can be worked on now, and which must wait. It learns
// the tree from the workers' outcomes, and forgets each entry once that is settled.
import ./first_copies { FirstCopies }
import ./protocol {
  Action, CopyOutcome, CopyTask, FileKey, Id, Listing, TreePath, Work, path_below,
}

type Stage =
  | unvisited
  | first_name(FileKey)  // The one name by which a file with several is being copied.
  | waiting(FileKey)     // An extra name that waits for the first copy.
  | linking(FileKey)     // An extra name whose first copy is whole.
  | filling              // A folder that waits for the entries inside it.
  | filled               // A folder that only lacks its final mode and time.

type Entry {
  parent: Id?,
  path: TreePath,
  stage: Stage = :unvisited,
  children_left: Int = 0,
  stays_open: Bool = false,
}

type FirstCopy { first_name: Id, extra_names: List<Id> = [] }

pub data Failure { path: TreePath, reason: Text }

pub type Plan {
  unsettled: Map<Id, Entry>,
  ready: List<Id>,  // A stack, so that the walk goes deep first and few entries are held at once.
  held_back: List<Id> = [],  // Filled folders that have to wait until `only_folders_are_left`.
  unsettled_folders: Int = 0,
  copies: FirstCopies,
  under_way: Map<FileKey, FirstCopy> = Map(),
  pub readonly entry_count: Int,
  pub readonly failures: List<Failure> = [],
}
  claim every id, _ in @unsettled { id < @entry_count }
  // Every folder above an unsettled entry is still waiting.
  claim every _, entry in @unsettled {
    if entry.parent is some(parent) { @unsettled.get(parent)?.stage == :filling }
  }
  claim every id, entry in @unsettled {
    entry.children_left == @unsettled.values().count(child => child.parent == id)
  }
  claim @unsettled_folders == @unsettled.values().count(entry => entry.stage is :filling | :filled)
  // A file is copied by one name at a time, and never once it has a copy.
  claim every id, entry in @unsettled {
    if entry.stage is :first_name(file) { @under_way.get(file)?.first_name == id }
  }
  claim every file, _ in @under_way { @copies.path_of(file) is none }
  // An extra name is only linked to a whole copy.
  claim every _, entry in @unsettled {
    if entry.stage is :linking(file) { @copies.path_of(file) is not none }
  }
  // The path of a file's first copy never changes, so all its names are linked to the same one.
  claim every method {
    every file: FileKey {
      if (old @copies).path_of(file) is some(first) { @copies.path_of(file) == first }
    }
  }

pub fn Plan.new() -> Plan {
  claim every file: FileKey { result.copies.path_of(file) is none }

  var unsettled = Map<Id, Entry>()
  unsettled[0] = Entry { parent: none, path: [] }
  Plan { unsettled, ready: [0], copies: FirstCopies.new(), entry_count: 1 }
}

pub fn Plan.is_finished(self) -> Bool { @unsettled.is_empty() }

// A folder's final mode may shut this user out, and a name that's found later may have to be linked
// to a file inside it. So such a folder is finalized only when nothing but folders is left.
fn Plan.only_folders_are_left(self) -> Bool {
  claim result == @unsettled.values().all(entry => entry.stage is :filling | :filled)

  @unsettled_folders == @unsettled.size
}

pub Plan is Work {
  fn ready_count(self) -> Size {
    @ready.size + if @only_folders_are_left() { @held_back.size } else { 0 }
  }

  fn take_ready(edit self) -> Id? {
    if @ready.is_empty() and @only_folders_are_left() { @held_back.pop() } else { @ready.pop() }
  }

  fn task(self, id: Id, is_retry: Bool) -> CopyTask { CopyTask { ..@task_for(id), is_retry } }
  fn record(edit self, id: Id, take outcome: CopyOutcome) { @advance(id, outcome) }
  fn give_up(edit self, id: Id, reason: Str) { @advance(id, :failed(reason)) }
}

fn Plan.task_for(self, id: Id) -> CopyTask {
  // A folder is finalized only after everything inside it is settled.
  claim if result.action is :finalize {
    every _, entry in @unsettled { entry.parent != id }
  }

  claim if result.action is :link_to(first) {
    @unsettled[id].stage is :linking(file) and @copies.path_of(file) == first
  }

  claim (result.action is :copy_first) == (@unsettled[id].stage is :first_name(_))
  claim result.path == @unsettled[id].path

  entry = @unsettled[id]
  action: Action = match entry.stage {
    :unvisited => :visit
    :filled => :finalize
    :first_name(_) => :copy_first
    :linking(file) => :link_to(@copies.get(file) else panic("a name is linked to a whole copy"))
    :filling | :waiting(_) => panic("an entry that waits is never handed out")
  }

  CopyTask { path: entry.path, action }
}

fn Plan.advance(edit self, id: Id, take outcome: CopyOutcome) {
  require @unsettled.get(id) is some(entry) and can_end_with(entry.stage, outcome)

  // A first copy only counts once a worker has finished it, and is at the path of that task.
  claim every file: FileKey {
    if old outcome is :done and (old @unsettled)[id].stage == :first_name(file) {
      @copies.path_of(file) == (old @unsettled)[id].path
    } else {
      @copies.path_of(file) == (old @copies).path_of(file)
    }
  }

  // A folder waits for every name that its worker left.
  claim if old outcome is :folder(listing) {
    @unsettled.get(id)?.children_left == listing.rest.size
  }

  // An entry is only settled by its own outcome.
  claim every other, _ in old @unsettled {
    @unsettled.has(other) or (other == id and old outcome is :done | :failed(_))
  }

  match take outcome {
    :done => @settle(id, is_copied: true)
    :shared(file) => @add_name(id, file)
    :folder(listing) => @open_folder(id, listing)
    :failed(reason) => {
      @failures.push(Failure { path: @unsettled[id].path, reason })
      @settle(id, is_copied: false)
    }
  }
}

fn can_end_with(stage: Stage, outcome: CopyOutcome) -> Bool {
  match stage {
    :unvisited => true
    :first_name(_) | :linking(_) | :filled => outcome is :done | :failed(_)
    :waiting(_) | :filling => false
  }
}

// Decides whether this name of a file is copied, is linked or has to wait.
fn Plan.add_name(edit self, id: Id, file: FileKey) {
  require @unsettled.get(id) is some(entry)
    and (entry.stage == :unvisited or entry.stage == :waiting(file))
  claim identical(@copies, old @copies)
  claim every other: Id { @unsettled.has(other) == (old @unsettled).has(other) }

  if @under_way.has(file) {
    @unsettled[id].stage = :waiting(file)
    @under_way[file].extra_names.push(id)
    return
  }

  if @copies.has(file) {
    @unsettled[id].stage = :linking(file)
  } else {
    @unsettled[id].stage = :first_name(file)
    @under_way[file] = FirstCopy { first_name: id }
  }

  @ready.push(id)
}

fn Plan.open_folder(edit self, id: Id, listing: Listing) {
  proved require @unsettled.get(id)?.stage == :unvisited
  claim identical(@copies, old @copies)
  claim every other, _ in old @unsettled { @unsettled.has(other) }
  claim @unsettled.get(id)?.children_left == listing.rest.size

  @unsettled[id].stage = :filling
  @unsettled[id].stays_open = listing.stays_open
  @unsettled_folders += 1
  @entry_count += listing.copied_count
  for index, child in listing.rest {
    invariant @unsettled.get(id)?.children_left == index

    child_id = @add_child(id, child.name)
    if child.file is some(file) { @add_name(child_id, file) } else { @ready.push(child_id) }
  }

  @release_if_filled(id)
}

fn Plan.add_child(edit self, parent: Id, name: [u8]) -> Id {
  proved require @unsettled.get(parent)?.stage == :filling
  claim @unsettled.get(parent)?.stage == :filling
  claim identical(@copies, old @copies)
  claim every other, _ in old @unsettled { @unsettled.has(other) }

  id = @entry_count
  @entry_count += 1
  @unsettled[parent].children_left += 1
  @unsettled[id] = Entry { parent, path: path_below(@unsettled[parent].path, name) }
  id
}

fn Plan.settle(edit self, id: Id, is_copied: Bool) {
  proved require @unsettled.get(id)?.stage != :filling
  claim every other: Id {
    other == id or @unsettled.has(other) == (old @unsettled).has(other)
  }

  claim every file: FileKey {
    if is_copied and (old @unsettled).get(id)?.stage == :first_name(file) {
      @copies.path_of(file) == (old @unsettled)[id].path
    } else {
      @copies.path_of(file) == (old @copies).path_of(file)
    }
  }

  entry = @unsettled.swap_remove(id) else panic("an entry is settled once")
  if entry.stage is :filled { @unsettled_folders -= 1 }
  if entry.parent is some(parent) {
    @unsettled[parent].children_left -= 1
    @release_if_filled(parent)
  }

  :first_name(file) = entry.stage else return
  first_copy = @under_way.swap_remove(file) else panic("a first name has a copy under way")
  var extra_names = take first_copy.extra_names
  if is_copied {
    @copies.add(file, entry.path)
    for extra in extra_names { @add_name(extra, file) }
  } else if extra_names.pop() is some(successor) {
    // Another name takes its place, so that the result doesn't depend on which came first.
    @add_name(successor, file)
    @under_way[file].extra_names = extra_names
  }
}

fn Plan.release_if_filled(edit self, id: Id) {
  proved require @unsettled.get(id)?.stage == :filling

  if @unsettled[id].children_left > 0 { return }
  @unsettled[id].stage = :filled
  if @unsettled[id].stays_open { @ready.push(id) } else { @held_back.push(id) }
}
