// The entries of a copy that aren't settled yet, and the order in which they're handed out. It
// keeps each folder waiting for what's inside it. What a file's names wait for is up to src/plan.
import ./protocol { FileKey, Id, TreePath, path_below }

pub type Stage =
  | unvisited
  | first_name(FileKey)  // The one name by which a file with several is being copied.
  | waiting(FileKey)     // An extra name that waits for the first copy.
  | linking(FileKey)     // An extra name whose first copy is whole.
  | filling              // A folder that waits for the entries inside it.
  | filled               // A folder that only lacks its final mode and time.

pub data Entry {
  parent: Id?,
  path: TreePath,
  stage: Stage = :unvisited,
  children_left: Int = 0,
  stays_open: Bool = false,
}

type Queues {
  ready: List<Id>,  // A stack, so that the walk goes deep first and few entries are held at once.
  held_back: List<Id> = [],  // Filled folders that have to wait until `only_folders_are_left`.
}

pub type Entries {
  pub readonly unsettled: Map<Id, Entry>,
  pub readonly next_id: Id,
  folder_count: Int = 0,
  queues: Queues,
}
  claim every id, _ in @unsettled { id < @next_id }
  // Every folder above an unsettled entry is still waiting.
  claim every _, entry in @unsettled {
    if entry.parent is some(parent) { @unsettled.get(parent)?.stage == :filling }
  }
  claim every id, entry in @unsettled {
    entry.children_left == @unsettled.values().count(child => child.parent == id)
  }
  claim @folder_count == @unsettled.values().count(entry => entry.stage is :filling | :filled)

pub spec fn Entries.stage(self, id: Id) -> Stage? { @unsettled.get(id)?.stage }

// Starts with the top of the tree.
pub fn Entries.new() -> Entries {
  claim every id: Id {
    result.stage(id) == if id == 0 { some(Stage.unvisited) } else { none }
  }

  var unsettled = Map<Id, Entry>()
  unsettled[0] = Entry { parent: none, path: [] }
  Entries { unsettled, next_id: 1, queues: Queues { ready: [0] } }
}

// A folder's final mode may shut this user out, and a name that's found later may have to be linked
// to a file inside it. So such a folder is finalized only when nothing but folders is left.
fn Entries.only_folders_are_left(self) -> Bool {
  claim result == @unsettled.values().all(entry => entry.stage is :filling | :filled)

  @folder_count == @unsettled.size
}

pub fn Entries.ready_count(self) -> Size {
  @queues.ready.size + if @only_folders_are_left() { @queues.held_back.size } else { 0 }
}

pub fn Entries.take_ready(edit self) -> Id? {
  claim identical(@unsettled, old @unsettled)

  if @queues.ready.is_empty() and @only_folders_are_left() {
    @queues.held_back.pop()
  } else {
    @queues.ready.pop()
  }
}

// Gives an entry that isn't a folder its next stage, and queues it unless that's to wait.
pub fn Entries.move_on(edit self, id: Id, stage: Stage) {
  proved require @stage(id) is some(:unvisited | :waiting(_)) and stage is not :filling | :filled
  claim @unsettled.get(id) == Entry { ..(old @unsettled)[id], stage }
  claim every other: Id {
    other == id or @unsettled.get(other) == (old @unsettled).get(other)
  }

  @unsettled[id].stage = stage
  if stage is not :waiting(_) { @queues.ready.push(id) }
}

pub fn Entries.open_folder(edit self, id: Id, stays_open: Bool) {
  proved require @stage(id) == :unvisited
  claim @unsettled.get(id)
    == Entry { ..(old @unsettled)[id], stage: :filling, children_left: 0, stays_open }
  claim every other: Id {
    other == id or @unsettled.get(other) == (old @unsettled).get(other)
  }

  @unsettled[id].stage = :filling
  @unsettled[id].stays_open = stays_open
  @folder_count += 1
}

// The new entry isn't queued until it's moved on.
pub fn Entries.add_child(edit self, parent: Id, name: [u8]) -> Id {
  proved require @stage(parent) == :filling
  spec folder = (old @unsettled)[parent]
  claim not (old @unsettled).has(result)
  claim @unsettled.get(result) == Entry { parent, path: path_below(folder.path, name) }
  claim @unsettled.get(parent) == Entry { ..folder, children_left: folder.children_left + 1 }
  claim every other: Id {
    other == result or other == parent or @unsettled.get(other) == (old @unsettled).get(other)
  }

  id = @next_id
  @next_id += 1
  @unsettled[parent].children_left += 1
  @unsettled[id] = Entry { parent, path: path_below(@unsettled[parent].path, name) }
  id
}

// Says that all of a folder's children have been added.
pub fn Entries.end_listing(edit self, id: Id) {
  proved require @stage(id) == :filling
  claim @stage(id) is some(:filling | :filled)
  claim @unsettled[id] == Entry { ..(old @unsettled)[id], stage: @unsettled[id].stage }
  claim every other: Id {
    other == id or @unsettled.get(other) == (old @unsettled).get(other)
  }

  @queues.release_if_filled(id, edit @unsettled[id])
}

// Forgets an entry, and returns it.
pub fn Entries.settle(edit self, id: Id) -> Entry {
  proved require @stage(id) is some(stage) and stage != :filling
  claim result == (old @unsettled)[id] and not @unsettled.has(id)
  claim every other: Id {
    other == id
      or @stage(other) == (old self).stage(other)
      or ((old self).stage(other) == :filling and @stage(other) == :filled)
  }

  entry = @unsettled.swap_remove(id) else panic("an entry is settled once")
  if entry.stage is :filled { @folder_count -= 1 }
  if entry.parent is some(parent) {
    @unsettled[parent].children_left -= 1
    @queues.release_if_filled(parent, edit @unsettled[parent])
  }

  entry
}

fn Queues.release_if_filled(edit self, id: Id, edit folder: Entry) {
  if folder.children_left > 0 { return }
  folder.stage = :filled
  if folder.stays_open { @ready.push(id) } else { @held_back.push(id) }
}
