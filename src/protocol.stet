// What the coordinator and its workers say to each other.
import bytes { Anywhere, Bytes }

// The code with which a process exits if it can't do its job at all.
pub const fatal_exit_code = 2

// The number by which the coordinator knows an entry.
pub type Id = Int

// A supply of tasks, which may grow as their outcomes are recorded.
pub trait Work {
  type Task: Bytes<Anywhere> + Owned
  type Outcome: Bytes<Anywhere> + Owned
  spec has_ready(self) -> Bool
  spec is_under_way(self, id: Id) -> Bool

  ready_count(self) -> Size
    claim (result > 0) == @has_ready()

  take_ready(edit self) -> Id?
    claim every id: Id {
      @is_under_way(id) == (result == id or (old self).is_under_way(id))
    }

  // A retry is of a task that a dead worker may have done, wholly or in part.
  task(self, id: Id, is_retry: Bool) -> Self.Task

  record(edit self, id: Id, take outcome: Self.Outcome)
    claim every other: Id {
      @is_under_way(other) == (other != id and (old self).is_under_way(other))
    }

  give_up(edit self, id: Id, reason: Str)
    claim every other: Id {
      @is_under_way(other) == (other != id and (old self).is_under_way(other))
    }
}

// One name in a folder, as the system's bytes.
pub type Name = List<u8>

// The names from the top of a tree down to an entry, joined by slashes. The top's is empty.
pub type TreePath = List<u8>

// Identifies a file, whichever of its names it was reached by.
pub data FileKey { device: Int, inode: Int }

pub type Action =
  | visit  // Copy the entry unless it has other names. Make a folder, and start to fill it.
  | copy_first  // Copy the entry although it has other names.
  | link_to(TreePath)  // Make the entry another name for this one in the copy.
  | finalize  // Give a folder its final mode and time.

pub data CopyTask { path: TreePath, action: Action, is_retry: Bool = false }

// A name that still has to go in a folder, with its file if that's known to have other names.
pub data Child { name: Name, file: FileKey? = none }

// How far the worker that made a folder got with filling it.
pub data Listing {
  copied_count: Size = 0,
  rest: List<Child> = [],
  stays_open: Bool = false,  // This user can still reach what's inside once it's finalized.
}

pub type CopyOutcome =
  | done
  | folder(Listing)
  | shared(FileKey)  // The entry has other names, so nothing was made yet.
  | failed(Text)

pub data Failure { path: TreePath, reason: Text }

// What became of the paths that a task was to remove.
pub data Removals { count: Size = 0, failures: List<Failure> = [] }

pub data UpdateRules { may_delete: Bool, ignore_owners: Bool }

// The run's number and the entry's id make the name of the task's scratch file.
pub data UpdateTask { step: CopyTask, rules: UpdateRules, run: Size, id: Id }

// How far the worker that kept or made a folder got with the entries in it.
pub data Survey {
  is_kept: Bool,
  listing: Listing,
  kept_count: Size = 0,
  same: List<(Name, FilePair)> = [],  // As for the outcome `same`.
  failures: List<Failure> = [],
}

pub type UpdateOutcome =
  | copied
  | kept
  | finalized
  | folder(Survey)
  | shared(FileKey)  // The original has other names, so nothing was made yet.
  | same(FilePair)   // It's right, but may have to be joined to or split from other names.
  | failed(Text)

pub data UpdateReport { outcome: UpdateOutcome, removals: Removals }

pub type Aspect = kind | contents | target | device | mode | owner | time | attributes

pub type Difference =
  | missing
  | extra
  | differs(Aspect)
  | split_from(TreePath)  // It shares a file with that name in the source, but not in the copy.
  | joined_to(TreePath)   // It shares a file with that name in the copy, but not in the source.
  | unreadable(Text)

pub data CompareTask { path: TreePath, is_retry: Bool = false }

// The files that one name has in the two trees, if either file has other names.
pub data FilePair { original: FileKey, duplicate: FileKey }

// What comparing one entry showed. For a folder, the entries that both trees list were either found
// to be the same or are left in `names`.
pub data Findings {
  differences: List<Difference> = [],
  names: List<Name> = [],
  same_count: Size = 0,
  missing: List<Name> = [],             // Only the source's folder lists these.
  extra: List<Name> = [],               // Only the copy's folder lists these.
  shared: List<(Name, FilePair)> = [],  // The entry itself has the empty name here.
}

// What reading two files showed.
pub data Reading { files: FilePair, are_same: Bool }

// The coordinator's reply to a task that has asked to read two large files. See src/turns.
pub type Turn =
  | read(FilePair)  // No task has read them to the end, so this one may.
  | reuse(Reading)  // Another task has read them.

// A task as it's sent to a worker. It has a turn once it has asked for one.
pub data Request<Task> { task: Task, turn: Turn? }

pub type Answer<Outcome> =
  | done(outcome: Outcome, reading: Reading?)  // It has a reading if the task used a turn to read.
  | asks(FilePair)  // Nothing was done, since another worker may be reading these files.

pub Request<Task: Bytes<For>> is Bytes
pub Answer<Outcome: Bytes<For>> is Bytes
pub Findings is Bytes
pub CompareTask is Bytes
pub CopyTask is Bytes
pub CopyOutcome is Bytes
pub UpdateTask is Bytes
pub UpdateReport is Bytes

pub spec fn joined(folder: [u8], name: [u8]) -> [u8] {
  if folder.is_empty() { name } else { folder + ['/'] + name }
}

pub fn path_below(folder: [u8], name: [u8]) -> TreePath {
  claim result == joined(folder, name)

  if folder.is_empty() { copy name } else { concat([folder, "/", name]) }
}

pub fn last_name(path: [u8]) -> Name { copy path.cut_last('/').1 else path }
