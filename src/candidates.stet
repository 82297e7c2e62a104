// The names whose copies are right, but whose files have other names. Which of them an update keeps
// mustn't depend on the order in which they're found, so that's decided once all are known.
import ./path_list { PathList }
import ./protocol { FileKey, FilePair, Id, TreePath }
import ./sharing { Matching, disagree }

pub data Candidate { folder: Id, files: FilePair }

// There may be millions, as with a snapshot, and few have rivals. Those few are found as they come.
pub type Candidates {
  pub readonly list: List<Candidate> = [],
  pub readonly path_list: PathList,
  matching: Matching,
  contested: Set<FileKey> = Set(),
}
  claim @path_list.size == @list.size
  claim every name in @list {
    @matching.accepted.has(name.files)
      or (@contested.has(name.files.original) and @contested.has(name.files.duplicate))
  }

pub fn Candidates.new() -> Candidates {
  claim result.list.is_empty()

  Candidates { path_list: PathList.new(), matching: Matching.new() }
}

pub fn Candidates.add(edit self, path: [u8], name: Candidate) {
  claim @list == old @list + [name] and @path_list.paths == (old @path_list).paths + [path]

  @list.push(name)
  _ = @path_list.push(path)
  if not @matching.add(name.files) {
    _ = @contested.add(name.files.original)
    _ = @contested.add(name.files.duplicate)
  }
}

spec fn Candidates.are_rivals(self, a: Int, b: Int) -> Bool {
  disagree(@list[a].files, @list[b].files)
}

spec fn Candidates.beats(self, a: Int, b: Int) -> Bool {
  @are_rivals(a, b) and @path_list.paths[a] <= @path_list.paths[b]
}

// Returns the indexes of the names that can't be kept.
pub fn Candidates.losers(self) -> Set<Int> {
  // The names that are kept have no broken link.
  claim every a in 0..@list.size {
    every b in 0..@list.size { result.has(a) or result.has(b) or not @are_rivals(a, b) }
  }

  // A name only loses to a kept one that comes first by its path. So there's just one answer.
  claim every loser in result {
    0 <= loser < @list.size
      and any winner in 0..@list.size { not result.has(winner) and @beats(winner, loser) }
  }

  order = @contested_by_path()
  var kept = Matching.new(), losers = Set<Int>()
  for done, index in order {
    invariant every at in 0..done {
      losers.has(order[at]) or kept.accepted.has(@list[order[at]].files)
    }

    invariant every files in kept.accepted {
      any at in 0..done {
        not losers.has(order[at]) and @list[order[at]].files == files
      }
    }

    invariant every loser in losers {
      order[..done].has(loser)
        and any at in 0..done { @beats(order[at], loser) and not losers.has(order[at]) }
    }

    if not kept.add(@list[index].files) { _ = losers.add(index) }
  }

  losers
}

// Returns the indexes of some names in the order of their paths, with every name that has a rival.
fn Candidates.contested_by_path(self) -> List<Int> {
  claim every index in result { 0 <= index < @list.size }
  claim every a in 0..@list.size {
    every b in 0..@list.size { result.has(a) or not @are_rivals(a, b) }
  }

  claim result.all_distinct(index => index)
  claim every later in 0..result.size {
    every earlier in 0..later {
      @path_list.paths[result[earlier]] <= @path_list.paths[result[later]]
    }
  }

  var indexes = List<Int>()
  for index, name in @list {
    invariant indexes.all_distinct(listed => listed) and indexes.all(listed => listed < index)

    if @contested.has(name.files.original) or @contested.has(name.files.duplicate) {
      indexes.push(index)
    }
  }

  indexes.sort_by(index => @path_list.get(index))
  indexes
}

test "names are kept in the order of their paths" (inodes: List<(u8, u8, u8)>) {
  var candidates = Candidates.new(), plain = List<(TreePath, Int)>()
  for index, (start, original, duplicate) in inodes {
    path = "{start}/{index}".into_bytes()
    files = FilePair {
      original: FileKey { device: 1, inode: original % 6 },
      duplicate: FileKey { device: 1, inode: duplicate % 6 + 4 },
    }

    candidates.add(path, Candidate { folder: 0, files })
    plain.push((path, index))
  }

  var kept = List<FilePair>()
  losers = candidates.losers()
  for (_, index) in plain.sorted() {
    files = candidates.list[index].files
    fits =
      kept.all(other => (other.original == files.original) == (other.duplicate == files.duplicate))
    expect losers.has(index) != fits
    if fits { kept.push(files) }
  }
}
