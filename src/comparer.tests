import system { FakeDisk }

test "a difference is found at the very end of a file"
    with Fs, Disk, FileInfo, FileControl = FakeDisk.new() {
  start = List.filled(each(0, tree.new_buffer().size - 1, tree.new_buffer().size), u8(7))
  (source_end, copy_end) = (each("", "a"), each("", "a", "b"))
  Fs.files["from/file"] = concat([start, source_end])
  Fs.files["to/file"] = concat([start, copy_end])
  var comparer = Comparer.open("from", "to")
  expect comparer.perform("file").differences.has(:differs(:contents)) == (source_end != copy_end)
}
