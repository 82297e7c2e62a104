// Lets one task read each pair of large files, however many names they have. It goes like this:
//
// 1. A worker's task comes to such files, and its answer `asks` for a turn (src/readings).
// 2. The first task to ask goes out again at once, with a turn to `read`. Until there's a reading,
//    any other waits in the pool, until every worker is idle (src/pool).
// 3. The reader's answer is `done`, with a reading.
// 4. Each of the others goes out again, with a turn to `reuse` that. If there's none, as when the
//    reader failed, each gets a turn to `read`. So no task has to ask twice.
import ./protocol { FileKey, FilePair, Id, Reading, Turn }

pub type Turns {
  asked: Map<Id, FilePair> = Map(),
  begun: Set<FilePair> = Set(),  // Some task has had a turn to read these.
  are_same: Map<FilePair, Bool> = Map(),
}

pub fn Turns.new() -> Turns { Turns {} }

// Returns whether the task can go out again now. Otherwise another is reading those files.
pub fn Turns.ask(edit self, id: Id, files: FilePair) -> Bool {
  @asked[id] = files
  is_first = @begun.add(files)
  is_first or @are_same.has(files)
}

// Returns none if the task hasn't asked for one.
pub fn Turns.turn_of(self, id: Id) -> Turn? {
  files = try @asked.get(id)
  are_same = @are_same.get(files) else return :read(files)
  :reuse(Reading { files, are_same })
}

pub fn Turns.end(edit self, id: Id, reading: Reading?) {
  _ = @asked.swap_remove(id)
  if reading is some(found) { @are_same[found.files] = found.are_same }
}

test "the first to ask reads, and the others reuse that, or else read for themselves" {
  file = FileKey { device: 1, inode: 1 }
  files = FilePair { original: file, duplicate: file }
  var turns = Turns.new()
  expect turns.turn_of(1) is none
  expect turns.ask(1, files) and not turns.ask(2, files)
  expect turns.turn_of(1) == :read(files)

  reading = Reading { files, are_same: each(false, true) }
  has_read = each(false, true)
  turns.end(1, if has_read { reading } else { none })
  expect turns.turn_of(2) == if has_read { Turn.reuse(reading) } else { :read(files) }
  expect turns.ask(3, files) == has_read
}
