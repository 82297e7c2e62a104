import system { FakeDisk }
import ./samples { set_time }

test "a difference is found at the very end of a file"
    with Fs, Disk, FileInfo, FileControl = FakeDisk.new() {
  start = List.filled(each(0, tree.new_buffer().size - 1, tree.new_buffer().size), u8(7))
  (source_end, copy_end) = (each("", "a"), each("", "a", "b"))
  Fs.files["from/file"] = concat([start, source_end])
  Fs.files["to/file"] = concat([start, copy_end])
  var comparer = Comparer.open("from", "to")
  for top in ["from", "to"] { set_time("./{top}/file", 1000) }
  is_same = source_end == copy_end
  alone = comparer.perform(CompareTask { path: "file".bytes })
  expect alone.differences.has(:differs(:contents)) != is_same
  expect comparer.perform(CompareTask { path: [] }).names.is_empty() == is_same
  expect comparer.perform(CompareTask { path: [], is_retry: true }).names.size == 1
}
