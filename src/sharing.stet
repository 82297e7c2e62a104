// Checks that the names that share a file in one tree also do in another.
import ./protocol { FileKey }

// The lists give each name's file in the two trees. Returns each name that's apart in `after` from
// the first name of its file in `before`, with that first name. Both are indexes.
pub fn separated_names(before: [FileKey], after: [FileKey]) -> List<(Int, Int)> {
  require before.size == after.size

  // No broken link goes unnoticed.
  claim if result.is_empty() {
    every a in 0..before.size {
      every b in 0..before.size {
        if before[a] == before[b] { after[a] == after[b] }
      }
    }
  }

  // Each pair that's reported is a broken link.
  claim every pair in result {
    0 <= pair.1 < pair.0 < before.size
      and before[pair.0] == before[pair.1]
      and after[pair.0] != after[pair.1]
  }

  var first_names = Map<FileKey, Int>(), separated = List<(Int, Int)>()
  for name, file in before {
    invariant every key, first in first_names { 0 <= first < name and before[first] == key }
    invariant if separated.is_empty() {
      every seen in 0..name {
        first_names.get(before[seen]) is some(first) and after[first] == after[seen]
      }
    }

    if first_names.get(file) is some(first) {
      if after[first] != after[name] { separated.push((name, first)) }
    } else {
      first_names[file] = name
    }
  }

  separated
}
