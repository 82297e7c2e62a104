// Checks that the names that share a file in one tree also do in another.
import ./file_table { FileTable }
import ./protocol { FileKey, FilePair }

// The two names share a file in one tree, and not in the other.
pub spec fn disagree(a: FilePair, b: FilePair) -> Bool {
  (a.original == b.original) != (a.duplicate == b.duplicate)
}

pub spec fn has_broken_link(names: [FilePair]) -> Bool {
  any a in names {
    any b in names { disagree(a, b) }
  }
}

// Matches each of the source's files with one of the copy's, by giving the two the same number. It
// keeps no names, so it can tell that a link is broken, but not where.
pub type Matching {
  originals: FileTable,
  duplicates: FileTable,
  count: Int = 0,
  pub readonly accepted: ProofOnly<List<FilePair>> = proof_only([]),
}
  claim not has_broken_link(@accepted)
  // The tables hold the pairs that were accepted, and nothing else.
  claim every files in @accepted { @has(files) }
  claim every file: FileKey {
    if @originals.has(file) {
      any files in @accepted { files.original == file }
    }
  }
  claim every file: FileKey {
    if @duplicates.has(file) {
      any files in @accepted { files.duplicate == file }
    }
  }
  claim every file: FileKey {
    (@originals.get(file) else -1) < @count and (@duplicates.get(file) else -1) < @count
  }
  // No file is matched with two.
  claim every a: FileKey, b: FileKey {
    if a != b and @originals.has(a) { @originals.get(a) != @originals.get(b) }
  }
  claim every a: FileKey, b: FileKey {
    if a != b and @duplicates.has(a) { @duplicates.get(a) != @duplicates.get(b) }
  }

pub fn Matching.new() -> Matching {
  claim result.accepted.is_empty()

  Matching { originals: FileTable.new(), duplicates: FileTable.new() }
}

spec fn Matching.has(self, files: FilePair) -> Bool {
  @originals.get(files.original) is some(number) and @duplicates.get(files.duplicate) == number
}

// Returns false if either file is matched with another already.
pub fn Matching.add(edit self, files: FilePair) -> Bool {
  // Every pair that it accepts is remembered.
  claim if result { @has(files) }
  claim every earlier: FilePair {
    if (old self).has(earlier) { @has(earlier) }
  }

  // No broken link goes unnoticed.
  claim every earlier: FilePair {
    if result and (old self).has(earlier) {
      (earlier.original == files.original) == (earlier.duplicate == files.duplicate)
    }
  }

  // It refuses a pair exactly when that breaks a link.
  claim result == not has_broken_link(old @accepted + [files])
  claim @accepted == if result { old @accepted + [files] } else { old @accepted }

  (original, duplicate) = (@originals.get(files.original), @duplicates.get(files.duplicate))
  if original != duplicate { return false }
  if original is none {
    @originals.add(files.original, @count)
    @duplicates.add(files.duplicate, @count)
    @count += 1
  }

  @accepted = proof_only(@accepted + [files])
  true
}

// The lists give each name's file in the two trees. Returns each name that's apart in `after` from
// the first name of its file in `before`, with that first name. Both are indexes.
pub fn separated_names(before: [FileKey], after: [FileKey]) -> List<(Int, Int)> {
  require before.size == after.size

  // No broken link goes unnoticed.
  claim if result.is_empty() {
    every a in 0..before.size {
      every b in 0..before.size {
        if before[a] == before[b] { after[a] == after[b] }
      }
    }
  }

  // Each pair that's reported is a broken link.
  claim every pair in result {
    0 <= pair.1 < pair.0 < before.size
      and before[pair.0] == before[pair.1]
      and after[pair.0] != after[pair.1]
  }

  var first_names = Map<FileKey, Int>(), separated = List<(Int, Int)>()
  for name, file in before {
    invariant every key, first in first_names { 0 <= first < name and before[first] == key }
    invariant if separated.is_empty() {
      every seen in 0..name {
        first_names.get(before[seen]) is some(first) and after[first] == after[seen]
      }
    }

    if first_names.get(file) is some(first) {
      if after[first] != after[name] { separated.push((name, first)) }
    } else {
      first_names[file] = name
    }
  }

  separated
}

test "a matching accepts just the names that have no broken link" (inodes: List<(u8, u8)>) {
  before = inodes.map(pair => FileKey { device: 1, inode: pair.0 % 4 })
  after = inodes.map(pair => FileKey { device: 1, inode: pair.1 % 4 })
  var matching = Matching.new()
  for name, original in before {
    (left, right) = (before[..name + 1], after[..name + 1])
    is_whole = separated_names(left, right).is_empty() and separated_names(right, left).is_empty()
    expect matching.add(FilePair { original, duplicate: after[name] }) == is_whole
    if not is_whole { break }
  }
}
