// Lets one task read each pair of large files, and tells the tasks of their other names what it
// found.
import ./protocol { FilePair, Id, Turn }

pub type Turns {
  are_same: Map<FilePair, Bool?> = Map(),  // It's none until the first task to ask has an answer.
  asked: Map<Id, FilePair> = Map(),
}

pub fn Turns.new() -> Turns { Turns {} }

// Returns whether the task can go out again now. Otherwise another is reading those files.
pub fn Turns.ask(edit self, id: Id, files: FilePair) -> Bool {
  @asked[id] = files
  if @are_same.get(files) is some(found) { return found is not none }
  @are_same[files] = none
  true
}

// A task that has asked always gets a turn, so it reads for itself if no other could.
pub fn Turns.turn_of(self, id: Id) -> Turn? {
  files = try @asked.get(id)
  Turn { files, are_same: @are_same[files] }
}

pub fn Turns.end(edit self, id: Id, are_same: Bool?) {
  if @asked.swap_remove(id) is some(files) and are_same is not none { @are_same[files] = are_same }
}
