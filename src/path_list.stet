// A list of paths in little memory. A path is stored as the number of bytes that it shares with the
// one before, and the bytes that follow those.
import leb128
import ./protocol { TreePath }

// The first path of each run is stored whole, so that none is far from a place to start reading.
const run_size = 32

pub type PathList {
  records: List<u8> = [],
  run_starts: List<Int> = [],
  latest: TreePath = [],
  pub readonly size: Size = 0,
}

pub fn PathList.new() -> PathList { PathList {} }

// Returns the path's index.
pub fn PathList.push(edit self, path: [u8]) -> Int {
  if @size % run_size == 0 {
    @run_starts.push(@records.size)
    @latest.clear()
  }

  var shared = 0
  while shared < min(path.size, @latest.size) and path[shared] == @latest[shared] { shared += 1 }
  leb128.put(edit @records, u64(shared))
  leb128.put(edit @records, u64(path.size - shared))
  @records.extend(path[shared..])
  @latest.truncate(shared)
  @latest.extend(path[shared..])
  @size += 1
  @size - 1
}

pub fn PathList.get(self, index: Int) -> TreePath {
  require 0 <= index < @size

  var path = List<u8>(), at = @run_starts[index / run_size]
  for _ in 0..=index % run_size {
    path.truncate(read_size(@records, edit at))
    added = read_size(@records, edit at)
    path.extend(@records[at..at + added])
    at += added
  }

  path
}

fn read_size(records: [u8], edit at: Int) -> Int {
  Int(leb128.read(records, edit at) else panic("a record is whole"))
}

// Each path is the start of the one before, with some more bytes.
test "every path is read back" (steps: List<(u8, List<u8>)>) {
  var list = PathList.new(), plain = List<TreePath>(), path = List<u8>()
  for _ in 0..5 {
    for (kept, added) in steps {
      path.truncate(Int(kept))
      path.extend(added)
      expect list.push(path) == plain.size
      plain.push(path)
    }
  }

  for index, expected in plain { expect list.get(index) == expected }
}
