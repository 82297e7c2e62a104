// What a worker knows of the contents of files that have other names in both trees, so that it
// needn't read them under each name. This is also the worker's side of taking turns (src/turns).
import unix { Metadata }
import ./pace
import ./protocol { Answer, FilePair, Reading, Request, Turn }
import ./tree

// Reading a smaller file again costs about as little as looking at its name.
const min_remembered_bytes = 16 * 1024

pub type Readings { are_same: Map<FilePair, Bool> = Map(), must_ask: Bool = false }

// The task has done nothing, and has to ask for its turn at these files.
pub data NeedsTurn { files: FilePair }

// A worker whose tasks compare files. It passes `begin_task` and `reading_of` on to its Readings.
pub trait Reader {
  type Task
  type Outcome
  begin_task(edit self, turn: Turn?)
  perform(edit self, task: Self.Task) -> Self.Outcome fails NeedsTurn
  reading_of(self, files: FilePair) -> Reading?
}

pub fn answer<R: Reader>(edit reader: R, request: Request<R.Task>) -> Answer<R.Outcome> {
  reader.begin_task(request.turn)
  outcome = reader.perform(request.task) catch needed { return :asks(needed.files) }
  :done(outcome, if request.turn is some(:read(files)) { reader.reading_of(files) } else { none })
}

pub fn Readings.new() -> Readings { Readings {} }

// Starts a task, which has a turn if it has asked for one.
pub fn Readings.begin_task(edit self, turn: Turn?) {
  @must_ask = turn is none
  if turn is some(:reuse(reading)) { @add(reading) }
}

// A task needs a turn at files so large that just one worker should read them, unless it has one.
pub fn Readings.fail_if_turn_needed(self, original: Metadata, duplicate: Metadata) {
  if @must_ask
      and original.size > pace.max_small_file_bytes
      and may_come_again(original, duplicate)
      and not @are_same.has(tree.pair_of(original, duplicate)) {
    fail NeedsTurn { files: tree.pair_of(original, duplicate) }
  }
}

pub fn Readings.get(self, files: FilePair) -> Reading? {
  Reading { files, are_same: try @are_same.get(files) }
}

pub fn Readings.add(edit self, reading: Reading) { @are_same[reading.files] = reading.are_same }

// Whether it's worth remembering how the contents of these two compare.
pub fn may_come_again(original: Metadata, duplicate: Metadata) -> Bool {
  original.size >= min_remembered_bytes
    and tree.has_other_names(original)
    and tree.has_other_names(duplicate)
}
