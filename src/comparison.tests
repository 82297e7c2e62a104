import ./protocol { FileKey }

// Walks a tree that's just a top folder. Each name has an inode in the source and one in the copy.
fn walked(take work: Comparison, names: [(Str, Int, Int)]) -> Comparison {
  shared = names.map(
    ((name, original, duplicate)) => (
      copy name.bytes,
      FilePair {
        original: FileKey { device: 1, inode: original },
        duplicate: FileKey { device: 2, inode: duplicate },
      },
    )
  )
  work.record(work.take_ready() else panic("the top is ready"), Findings { shared })
  work
}

test "a broken link is named by the second walk" {
  names = [("b", 1, 2), ("a", 1, 1)]
  expect walked(Comparison.new(), names).needs_names()
  expect walked(Comparison.with_names(), names).into_mismatches(ignore_owners: each(false, true))
    == [Mismatch { path: "b".bytes, difference: :split_from("a".bytes) }]
}

test "a broken link that the second walk doesn't find is still a difference" {
  expect walked(Comparison.with_names(), [("b", 1, 1), ("a", 1, 1)])
      .into_mismatches(ignore_owners: each(false, true))
    == [Mismatch { path: [], difference: :unreadable("a broken hard link wasn't found again") }]
}
