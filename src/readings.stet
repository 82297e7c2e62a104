// What a worker knows of the contents of files that have other names in both trees, so that it
// needn't read them under each name.
import unix { Metadata }
import ./pace
import ./protocol { FilePair, Reading, Turn }
import ./tree

// Reading a smaller file again costs about as little as looking at its name.
const min_remembered_bytes = 16 * 1024

pub type Readings { are_same: Map<FilePair, Bool> = Map(), must_ask: Bool = false }

// The task has done nothing, and waits for its turn at these files.
pub data Unread { files: FilePair }

pub fn Readings.new() -> Readings { Readings {} }

// Starts a task, which has a turn if it has asked for one.
pub fn Readings.begin(edit self, turn: Turn?) {
  @must_ask = turn is none
  if turn is some(:reuse(reading)) { @add(reading.files, reading.are_same) }
}

// What the other workers may want to know, once a task has had its turn.
pub fn Readings.share(self, turn: Turn?) -> Reading? {
  some(:read(files)) = turn else return none
  Reading { files, are_same: try @get(files) }
}

// Fails if the files are so large that just one worker should read them, and it's yet to ask.
pub fn Readings.await_turn(self, original: Metadata, duplicate: Metadata) {
  if @must_ask
      and original.size > pace.max_small_file_bytes
      and may_come_again(original, duplicate)
      and not @are_same.has(tree.pair_of(original, duplicate)) {
    fail Unread { files: tree.pair_of(original, duplicate) }
  }
}

pub fn Readings.get(self, files: FilePair) -> Bool? { @are_same.get(files) }

pub fn Readings.add(edit self, files: FilePair, are_same: Bool) { @are_same[files] = are_same }

// Whether it's worth remembering how the contents of these two compare.
pub fn may_come_again(original: Metadata, duplicate: Metadata) -> Bool {
  original.size >= min_remembered_bytes
    and tree.has_other_names(original)
    and tree.has_other_names(duplicate)
}
