// Decides the order of a copy: which entries can be worked on now, and which must wait. It learns
// the tree from the workers' outcomes, and forgets each entry once that is settled.
import ./protocol { Action, CopyOutcome, CopyTask, Id, Name, TreePath, path_below }

type Stage =
  | unvisited
  | filling  // A folder that waits for the entries inside it.
  | filled   // A folder that only lacks its final mode and time.

type Entry { parent: Id?, path: TreePath, stage: Stage = :unvisited, children_left: Int = 0 }

pub data Failure { path: TreePath, reason: Text }

pub type Plan {
  unsettled: Map<Id, Entry>,
  ready: List<Id>,  // A stack, so that the walk goes deep first and few entries are held at once.
  pub readonly entry_count: Int,
  pub readonly failures: List<Failure> = [],
}
  claim every id, _ in @unsettled { id < @entry_count }
  // Every folder above an unsettled entry is still waiting.
  claim every _, entry in @unsettled {
    if entry.parent is some(parent) { @unsettled.get(parent)?.stage == :filling }
  }
  claim every id, entry in @unsettled {
    entry.children_left == @unsettled.values().count(child => child.parent == id)
  }

pub fn Plan.new() -> Plan {
  var unsettled = Map<Id, Entry>()
  unsettled[0] = Entry { parent: none, path: [] }
  Plan { unsettled, ready: [0], entry_count: 1 }
}

pub fn Plan.is_finished(self) -> Bool { @unsettled.is_empty() }

// Takes an entry that can be worked on now.
pub fn Plan.take_ready(edit self) -> Id? { @ready.pop() }

pub fn Plan.task(self, id: Id) -> CopyTask {
  // A folder is finalized only after everything inside it is settled.
  claim if result.action is :finalize {
    every _, entry in @unsettled { entry.parent != id }
  }

  entry = @unsettled[id]
  action: Action = match entry.stage {
    :unvisited => :visit
    :filled => :finalize
    :filling => panic("an entry that waits is never handed out")
  }

  CopyTask { path: entry.path, action }
}

pub fn Plan.record(edit self, id: Id, take outcome: CopyOutcome) {
  require @unsettled.get(id) is some(entry) and entry.stage is not :filling

  match take outcome {
    :done => @settle(id)
    :folder(names) => @open_folder(id, names)
    :failed(reason) => {
      @failures.push(Failure { path: @unsettled[id].path, reason })
      @settle(id)
    }
  }
}

fn Plan.open_folder(edit self, id: Id, names: [Name]) {
  @unsettled[id].stage = :filling
  for name in names { @add_child(id, name) }
  @release_if_filled(id)
}

fn Plan.add_child(edit self, parent: Id, name: [u8]) {
  proved require @unsettled.get(parent)?.stage == :filling
  claim @unsettled.get(parent)?.stage == :filling

  id = @entry_count
  @entry_count += 1
  @unsettled[parent].children_left += 1
  @unsettled[id] = Entry { parent, path: path_below(@unsettled[parent].path, name) }
  @ready.push(id)
}

fn Plan.settle(edit self, id: Id) {
  proved require @unsettled.get(id)?.stage != :filling

  entry = @unsettled.swap_remove(id) else panic("an entry is settled once")
  parent = entry.parent else return
  @unsettled[parent].children_left -= 1
  @release_if_filled(parent)
}

fn Plan.release_if_filled(edit self, id: Id) {
  if @unsettled[id].children_left > 0 { return }
  @unsettled[id].stage = :filled
  @ready.push(id)
}
