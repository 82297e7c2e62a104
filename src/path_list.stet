// A list of paths in little memory. A path is stored as the number of bytes that it shares with the
// one before, and the bytes that follow those.
import leb128
import ./protocol { TreePath }

// The first path of each run is stored whole, so that none is far from a place to start reading.
const run_size = 32

// Where a path's record is, and how many bytes it takes from the path before.
spec data Record { start: Int, end: Int, shared: Int }

pub type PathList {
  records: List<u8> = [],
  run_starts: List<Int> = [],
  latest: TreePath = [],
  pub readonly size: Size = 0,
  pub readonly paths: ProofOnly<List<TreePath>> = proof_only([]),  // All that were pushed.
  layout: ProofOnly<List<Record>> = proof_only([]),
}
  claim @paths.size == @size and @layout.size == @size
  claim if @size > 0 {
    @latest == @paths[@size - 1] and @layout[@size - 1].end == @records.size
  }
  claim every index in 0..@size { is_stored(@records, @layout[index], @paths[index]) }
  claim every index in 1..@size {
    @layout[index].start == @layout[index - 1].end
      and share_start(@paths[index - 1], @paths[index], @layout[index].shared)
  }
  claim @run_starts.size == (@size + run_size - 1) / run_size
  claim every run, start in @run_starts {
    @layout[run * run_size].start == start and @layout[run * run_size].shared == 0
  }

spec fn share_start(a: [u8], b: [u8], count: Int) -> Bool {
  0 <= count <= min(a.size, b.size) and a[..count] == b[..count]
}

spec fn is_stored(records: [u8], record: Record, path: [u8]) -> Bool {
  0 <= record.start <= record.end <= records.size
    and 0 <= record.shared <= path.size
    and records[record.start..record.end]
      == leb128.encoding(record.shared)
        + leb128.encoding(path.size - record.shared)
        + path[record.shared..]
}

pub fn PathList.new() -> PathList {
  claim result.paths.is_empty()

  PathList {}
}

// Returns the path's index.
pub fn PathList.push(edit self, path: [u8]) -> Int {
  claim @paths == old @paths + [path] and result == old @size

  spec start = @records.size
  if @size % run_size == 0 {
    @run_starts.push(@records.size)
    @latest.clear()
  }

  shared = shared_size(@latest, path)
  put_record(edit @records, path, shared)
  @latest.truncate(shared)
  @latest.extend(path[shared..])
  @paths = proof_only(@paths + [path])
  @layout = proof_only(@layout + [Record { start, end: @records.size, shared }])
  @size += 1
  @size - 1
}

fn shared_size(a: [u8], b: [u8]) -> Size {
  claim share_start(a, b, result)

  var shared = 0
  while shared < min(a.size, b.size) and a[shared] == b[shared] { shared += 1 }
  shared
}

fn put_record(edit records: List<u8>, path: [u8], shared: Size) {
  require shared <= path.size
  claim is_stored(records, Record { start: old records.size, end: records.size, shared }, path)
  claim every record: Record, earlier: TreePath {
    if is_stored(old records, record, earlier) { is_stored(records, record, earlier) }
  }

  leb128.put(edit records, u64(shared))
  leb128.put(edit records, u64(path.size - shared))
  records.extend(path[shared..])
}

pub fn PathList.get(self, index: Int) -> TreePath {
  require 0 <= index < @size
  claim result == @paths[index]
  claim never panics

  first = index - index % run_size
  var path = List<u8>(), at = @run_starts[index / run_size]
  for next in first..index + 1 {
    invariant if next == first {
      at == @layout[first].start
    } else {
      at == @layout[next - 1].end and path == @paths[next - 1]
    }

    spec record = @layout[next]
    prove appears_at(@records, leb128.encoding(record.shared), at)
    path.truncate(read_size(@records, edit at))
    prove appears_at(@records, leb128.encoding(@paths[next].size - record.shared), at)
    added = read_size(@records, edit at)
    path.extend(@records[at..at + added])
    at += added
  }

  path
}

fn read_size(records: [u8], edit at: Int) -> Int {
  claim every size: Size {
    if appears_at(records, leb128.encoding(size), old at) {
      result == size and at == old at + leb128.encoding(size).size
    }
  }

  Int(leb128.read(records, edit at) else panic("a record is whole"))
}

// Each path is the start of the one before, with some more bytes.
test "every path is read back" (steps: List<(u8, List<u8>)>) {
  var list = PathList.new(), plain = List<TreePath>(), path = List<u8>()
  for _ in 0..5 {
    for (kept, added) in steps {
      path.truncate(Int(kept))
      path.extend(added)
      expect list.push(path) == plain.size
      plain.push(path)
    }
  }

  for index, expected in plain { expect list.get(index) == expected }
}
