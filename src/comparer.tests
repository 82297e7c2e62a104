import file_details
import system { FakeDisk }
import ./samples { excluding, set_time, top_at }

with Fs, Disk, FileInfo, FileControl = FakeDisk.new()

test "a difference is found at the very end of a file" {
  start = List.filled(each(0, tree.new_buffer().size - 1, tree.new_buffer().size), u8(7))
  (source_end, copy_end) = (each("", "a"), each("", "a", "b"))
  Fs.files["from/file"] = concat([start, source_end])
  Fs.files["to/file"] = concat([start, copy_end])
  var comparer = Comparer.open(top_at("from"), top_at("to"), excluding([]))
  for top in ["from", "to"] { set_time("./{top}/file", 1000) }
  is_same = source_end == copy_end
  alone = comparer.perform(CompareTask { path: "file".bytes })
  expect alone.differences.has(:differs(:contents)) != is_same
  expect comparer.perform(CompareTask { path: [] }).names.is_empty() == is_same
  expect comparer.perform(CompareTask { path: [], is_retry: true }).names.size == 1
}

test "a small file that can't be read is handed back, and then reported" {
  for top in ["from", "to"] {
    Fs.files["{top}/file"] = []
    set_time("./{top}/file", 1000)
    file_details.chmod("./{top}/file", 0)
  }

  var comparer = Comparer.open(top_at("from"), top_at("to"), excluding([]))
  inside = comparer.perform(CompareTask { path: [] })
  expect inside.same_count == 0 and inside.names == ["file".bytes]
  expect comparer.perform(CompareTask { path: "file".bytes }).differences
    == [:unreadable("access is denied")]
}

test "a name that's in one folder alone is reported" {
  for (top, name) in [("from", "a"), ("from", "both"), ("to", "both"), ("to", "z")] {
    Fs.files["{top}/{name}"] = []
    set_time("./{top}/{name}", 1000)
  }

  var comparer = Comparer.open(top_at("from"), top_at("to"), excluding([]))
  inside = comparer.perform(CompareTask { path: [] })
  expect inside.same_count == 1 and inside.names.is_empty()
  expect inside.missing == ["a".bytes] and inside.extra == ["z".bytes]
}

test "an excluded name is neither counted nor reported, in either folder" {
  for path in ["from/a.tmp", "from/both.tmp", "from/a", "to/both.tmp/inner", "to/z.tmp", "to/z"] {
    Fs.files[path] = []
  }

  var comparer = Comparer.open(top_at("from"), top_at("to"), excluding(["*.tmp"]))
  inside = comparer.perform(CompareTask { path: [], is_retry: each(false, true) })
  expect inside.same_count == 0 and inside.names.is_empty()
  expect inside.missing == ["a".bytes] and inside.extra == ["z".bytes]
}
