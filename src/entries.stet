// The entries of a copy that aren't settled yet, and the order in which they're handed out. It
// keeps each folder waiting for what's inside it. What a file's names wait for is up to src/plan.
import ./protocol { Child, FileKey, Id, TreePath, joined, path_below }

pub type Stage =
  | unvisited
  | postponed(FileKey)   // A name whose file may yet turn out to have a copy that can be kept.
  | first_name(FileKey)  // The one name by which a file with several is being copied.
  | waiting(FileKey)     // An extra name that waits for the first copy.
  | linking(FileKey)     // An extra name whose first copy is whole.
  | filling              // A folder that waits for the entries inside it.
  | filled               // A folder that only lacks its final mode and time.

// The file that a name is known to share with others.
pub spec fn Stage.file(self) -> FileKey? {
  match self {
    :postponed(file) | :first_name(file) | :waiting(file) | :linking(file) => file
    :unvisited | :filling | :filled => none
  }
}

// A name that has no task until the plan moves it on.
pub fn Stage.is_parked(self) -> Bool { self is :postponed(_) | :waiting(_) }

pub data Entry {
  parent: Id?,
  path: TreePath,
  stage: Stage = :unvisited,
  children_left: Int = 0,
  stays_open: Bool = false,
  expects_late_names: Bool = false,  // A folder that waits, since names may yet be added to it.
  is_taken: Bool = false,  // Its task is under way, or the plan has yet to say what comes next.
}

// A folder that only lacks a final mode which may shut this user out.
pub spec fn Entry.would_shut(self) -> Bool { @stage is :filled and not @stays_open }

// One that expects late names doesn't count, since it stands for the files that may yet come.
spec fn Entry.counts_as_folder(self) -> Bool {
  @stage is :filling | :filled and not @expects_late_names
}

// It has a task that nobody has taken.
spec fn Entry.is_due(self) -> Bool {
  not @is_taken and not @stage.is_parked() and @stage is not :filling
}

type Queues {
  ready: List<Id>,  // A stack, so that the walk goes deep first and few entries are held at once.
  held_back: List<Id> = [],  // Filled folders that have to wait until `only_folders_are_left`.
}

pub type Entries {
  pub readonly unsettled: Map<Id, Entry>,
  pub readonly next_id: Id,
  folder_count: Int = 0,
  queues: Queues,
}
  claim every id, _ in @unsettled { id < @next_id }
  // Every folder above an unsettled entry is still waiting.
  claim every _, entry in @unsettled {
    if entry.parent is some(parent) { @unsettled.get(parent)?.stage == :filling }
  }
  claim every id, entry in @unsettled {
    entry.children_left == @unsettled.values().count(child => child.parent == id)
  }
  // A folder only waits for something, and never for itself.
  claim every _, entry in @unsettled {
    if entry.stage is :filling and not entry.is_taken {
      entry.children_left > 0 or entry.expects_late_names
    }
  }
  claim every _, entry in @unsettled { not (entry.stage is :filled and entry.expects_late_names) }
  claim every id, entry in @unsettled {
    if entry.parent is some(parent) { parent < id }
  }
  claim every _, entry in @unsettled { not (entry.stage.is_parked() and entry.is_taken) }
  claim @folder_count == @unsettled.values().count(entry => entry.counts_as_folder())
  // Each task that's due is in the right queue, once, and the queues hold nothing else.
  claim every id: Id {
    @queues.ready.count_of(id)
      == if @unsettled.get(id) is some(entry) and entry.is_due() and not entry.would_shut() {
        1
      } else {
        0
      }
  }
  claim every id: Id {
    @queues.held_back.count_of(id)
      == if @unsettled.get(id) is some(entry) and entry.is_due() and entry.would_shut() {
        1
      } else {
        0
      }
  }

pub spec fn Entries.stage(self, id: Id) -> Stage? { @unsettled.get(id)?.stage }
pub spec fn Entries.is_taken(self, id: Id) -> Bool { @unsettled.get(id)?.is_taken == true }

pub spec fn Entries.expects_late_names(self, id: Id) -> Bool {
  @unsettled.get(id)?.expects_late_names == true
}

// The folder has an unsettled entry with that child's name and file.
pub spec fn Entries.waits_for(self, folder: Id, child: Child) -> Bool {
  @unsettled.get(folder) is some(outer)
    and any _, entry in @unsettled { entry.stands_for(child, folder, outer.path) }
}

pub spec fn Entry.stands_for(self, child: Child, folder: Id, folder_path: [u8]) -> Bool {
  @parent == folder and @path == joined(folder_path, child.name) and @stage.file() == child.file
}

pub spec fn Entries.are_all_folders(self) -> Bool {
  every _, entry in @unsettled { entry.counts_as_folder() }
}

pub spec fn Entries.has_ready(self) -> Bool {
  not @queues.ready.is_empty() or (@are_all_folders() and not @queues.held_back.is_empty())
}

// With nothing ready or taken, what's left is held up by a name that's postponed, is expected or
// waits for a first copy, and no first copy is being made.
pub proof fn only_a_name_can_stall(entries: Entries) {
  require not entries.unsettled.is_empty() and not entries.has_ready()
  require every id: Id { not entries.is_taken(id) }
  claim any _, entry in entries.unsettled { entry.stage.is_parked() or entry.expects_late_names }
  claim every _, entry in entries.unsettled { entry.stage is not :first_name(_) }

  // Any other entry would be in a queue. So would a held-back folder, if only folders were left.
  if entries.are_all_folders() {
    not_all_are_filling(entries, entries.unsettled.entry_list()[0].key)
  }
}

// Going down from a folder that waits leads to an entry that doesn't wait for children.
proof fn not_all_are_filling(entries: Entries, id: Id) {
  require entries.unsettled.has(id)
  decreases entries.next_id - id
  claim any _, entry in entries.unsettled {
    entry.stage is not :filling or entry.is_taken or entry.expects_late_names
  }

  if entries.unsettled.entry_list().first_where(child => child.value.parent == id) is some(child) {
    not_all_are_filling(entries, child.key)
  }
}

// Starts with the top of the tree.
pub fn Entries.new() -> Entries {
  claim every id: Id {
    not result.is_taken(id) and not result.expects_late_names(id)
  }

  claim every id: Id {
    result.stage(id) == if id == 0 { some(Stage.unvisited) } else { none }
  }

  var unsettled = Map<Id, Entry>()
  unsettled[0] = Entry { parent: none, path: [] }
  Entries { unsettled, next_id: 1, queues: Queues { ready: [0] } }
}

// A folder's final mode may shut this user out, and a name that's found later may have to be linked
// to a file inside it. So such a folder is finalized only when nothing but folders is left.
pub fn Entries.only_folders_are_left(self) -> Bool {
  claim result == @are_all_folders()

  @folder_count == @unsettled.size
}

pub fn Entries.ready_count(self) -> Size {
  claim (result > 0) == @has_ready()

  @queues.ready.size + if @only_folders_are_left() { @queues.held_back.size } else { 0 }
}

pub fn Entries.take_ready(edit self) -> Id? {
  claim (result is not none) == (old self).has_ready()

  // It never hands out an entry that waits, or one that's taken already.
  claim if result is some(id) {
    (old @unsettled).get(id) is some(entry)
      and entry.is_due()
      and @unsettled.get(id) == Entry { ..entry, is_taken: true }
  }

  // A folder that may shut this user out waits until only folders are left.
  claim if result is some(id) and @unsettled[id].would_shut() { @are_all_folders() }
  claim every other: Id {
    result == other or @unsettled.get(other) == (old @unsettled).get(other)
  }

  id = try if @queues.ready.is_empty() and @only_folders_are_left() {
    @queues.held_back.pop()
  } else {
    @queues.ready.pop()
  }

  @unsettled[id].is_taken = true
  id
}

// Gives an entry that isn't a folder its next stage, and queues it unless that's to wait.
pub fn Entries.move_on(edit self, id: Id, stage: Stage) {
  proved require (@stage(id) == :unvisited and @is_taken(id))
    or @stage(id) is some(:postponed(_) | :waiting(_))
  proved require stage is not :filling | :filled
  claim @unsettled.get(id) == Entry { ..(old @unsettled)[id], stage, is_taken: false }
  claim every other: Id {
    other == id or @unsettled.get(other) == (old @unsettled).get(other)
  }

  edit entry = @unsettled[id]
  (entry.stage, entry.is_taken) = (stage, false)
  if not stage.is_parked() { @queues.ready.push(id) }
}

// Queues the names that were waiting for a file's first copy.
pub fn Entries.release_names(edit self, names: [Id], file: FileKey) {
  proved require every id: Id {
    names.count_of(id) == if @stage(id) == :waiting(file) { 1 } else { 0 }
  }

  claim every id: Id {
    @unsettled.get(id)
      == if (old self).stage(id) == :waiting(file) {
        some(Entry { ..(old @unsettled)[id], stage: :linking(file) })
      } else {
        (old @unsettled).get(id)
      }
  }

  for done, name in names {
    invariant every id: Id {
      @unsettled.get(id)
        == if names[..done].has(id) {
          some(Entry { ..(old @unsettled)[id], stage: :linking(file) })
        } else {
          (old @unsettled).get(id)
        }
    }

    @move_on(name, :linking(file))
  }
}

pub fn Entries.open_folder(edit self, id: Id, stays_open: Bool) {
  proved require @stage(id) == :unvisited and @is_taken(id)
  claim @unsettled.get(id)
    == Entry { ..(old @unsettled)[id], stage: :filling, children_left: 0, stays_open }
  claim every other: Id {
    other == id or @unsettled.get(other) == (old @unsettled).get(other)
  }

  @unsettled[id].stage = :filling
  @unsettled[id].stays_open = stays_open
  if not @unsettled[id].expects_late_names { @folder_count += 1 }
}

// Keeps a folder waiting until `stop_expecting`, even if nothing inside it is unsettled.
pub fn Entries.expect_late_names(edit self, id: Id) {
  proved require @stage(id) is some(:unvisited | :filling)
  claim @unsettled.get(id) == Entry { ..(old @unsettled)[id], expects_late_names: true }
  claim every other: Id {
    other == id or @unsettled.get(other) == (old @unsettled).get(other)
  }

  edit folder = @unsettled[id]
  if folder.stage is :filling and not folder.expects_late_names { @folder_count -= 1 }
  folder.expects_late_names = true
}

pub fn Entries.stop_expecting(edit self, id: Id) {
  proved require @expects_late_names(id)
  spec was = (old @unsettled)[id]
  claim @unsettled.get(id) is some(entry)
    and entry == Entry { ..was, stage: entry.stage, expects_late_names: false }
    and (entry.stage == was.stage or (was.stage is :filling and entry.stage is :filled))
  claim every other: Id {
    other == id or @unsettled.get(other) == (old @unsettled).get(other)
  }

  @unsettled[id].expects_late_names = false
  if @unsettled[id].stage is not :filling { return }
  @folder_count += 1
  @queues.release_if_filled(id, edit @unsettled[id])
}

// The new entry counts as taken until it's moved on.
pub fn Entries.add_child(edit self, parent: Id, name: [u8]) -> Id {
  proved require @stage(parent) == :filling
  spec folder = (old @unsettled)[parent]
  claim not (old @unsettled).has(result)
  claim @unsettled.get(result) == Entry { parent, path: joined(folder.path, name), is_taken: true }
  claim @unsettled.get(parent) == Entry { ..folder, children_left: folder.children_left + 1 }
  claim every other: Id {
    other == result or other == parent or @unsettled.get(other) == (old @unsettled).get(other)
  }

  id = @next_id
  @next_id += 1
  @unsettled[parent].children_left += 1
  @unsettled[id] = Entry { parent, path: path_below(@unsettled[parent].path, name), is_taken: true }
  id
}

// Says that all of a folder's children have been added.
pub fn Entries.end_listing(edit self, id: Id) {
  proved require @stage(id) == :filling and @is_taken(id)
  claim @stage(id) is some(:filling | :filled)
  claim @unsettled[id]
    == Entry { ..(old @unsettled)[id], stage: @unsettled[id].stage, is_taken: false }
  claim every other: Id {
    other == id or @unsettled.get(other) == (old @unsettled).get(other)
  }

  @unsettled[id].is_taken = false
  @queues.release_if_filled(id, edit @unsettled[id])
}

// Forgets an entry, and returns it.
pub fn Entries.settle(edit self, id: Id) -> Entry {
  proved require @stage(id) != :filling and @is_taken(id)
  claim result == (old @unsettled)[id] and not @unsettled.has(id)
  claim every other: Id {
    other == id
      or @stage(other) == (old self).stage(other)
      or ((old self).stage(other) == :filling and @stage(other) == :filled)
  }

  claim every other, entry in @unsettled {
    (old @unsettled).get(other) is some(was)
      and entry == Entry { ..was, stage: entry.stage, children_left: entry.children_left }
  }

  entry = @unsettled.swap_remove(id) else panic("an entry is settled once")

  // No entry loses its folder.
  prove every _, child in @unsettled { child.parent != id }
  if entry.stage is :filled { @folder_count -= 1 }
  if entry.parent is some(parent) {
    @unsettled[parent].children_left -= 1
    prove @unsettled[parent].children_left
      == @unsettled.values().count(child => child.parent == parent)
    prove every _, child in @unsettled {
      child.parent != parent or @unsettled[parent].children_left > 0
    }

    @queues.release_if_filled(parent, edit @unsettled[parent])
  }

  entry
}

fn Queues.release_if_filled(edit self, id: Id, edit folder: Entry) {
  if folder.children_left > 0 or folder.is_taken or folder.expects_late_names { return }
  folder.stage = :filled
  if folder.stays_open { @ready.push(id) } else { @held_back.push(id) }
}
