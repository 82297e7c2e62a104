import system { FakeDisk }
import ./samples { excluding }

with Fs, Disk, FileInfo, FileControl = FakeDisk.new()

// Returns the failure, and checks that the work was left to finish.
fn sync_for(time: Duration) -> FsError? {
  io.make_folders("to")
  while_syncing(io.Folder.open_to_edit("to"), () => { expect tasks.sleep(time) is :woke })
}

test "the disk is synced after each pause" {
  pauses = each(0, 3)
  expect sync_for(pause * pauses + pause / 2) is none
  expect FileControl.sync_filesystem.calls.size == pauses
}

test "a failed sync is remembered, although the next would work" {
  FileControl.sync_filesystem.answer_next(:failed(:full))
  expect sync_for(pause * 5) == :full
}

test "a disk that can't be synced as a whole is left to the closing sync" {
  FileControl.sync_filesystem.answer_next(:failed(each(:invalid, :busy)))
  expect sync_for(pause * 5) is none
}

test "where each entry is synced, only an excluded one may be closed to this user" {
  io.make_folders("to/lost+found")
  top = io.Folder.open_to_edit("to")
  for folder in ["a", "z"] {
    top.make_folders(folder, durable: false)
    top.save("{folder}/file", "kept", durable: false)
  }

  Fs.denied = ["to/lost+found"]
  FileControl.sync_filesystem.answer_next(:failed(:invalid))
  pattern = each("lost+found", "other")
  if pattern == "other" {
    expect sync_copy(top, excluding([pattern])) fails io.Error { reason: :denied, .. }
    return
  }

  sync_copy(top, excluding([pattern]))
  Disk.restart(each(0..9))
  expect io.read_text("to/a/file") == "kept" and io.read_text("to/z/file") == "kept"
}

test "what isn't excluded survives a power cut, however many entries and whatever the disk" {
  file_count = each(1, max_single_syncs - 3, max_single_syncs)
  io.make_folders("to")
  top = io.Folder.open_to_edit("to")
  for folder in ["cache", "a/b"] {
    top.make_folders(folder, durable: false)
    for name in 0..file_count { top.save("{folder}/{name}", "kept", durable: false) }
  }

  if each(false, true) {
    FileControl.sync_filesystem.answer_next(:failed(each(:invalid, :busy)))
  }

  sync_copy(top, excluding(["cache"]))
  expect FileControl.sync_filesystem.calls.size == Int(file_count == max_single_syncs)
  Disk.restart(0)
  for name in 0..file_count { expect io.read_text("to/a/b/{name}") == "kept" }
}

test "a file that can't be opened is synced with the whole disk" {
  io.make_folders("to")
  top = io.Folder.open_to_edit("to")
  top.make_folders("a", durable: false)
  top.save("a/file", "kept", durable: false)
  file_details.chmod(each("to/a", "to/a/file"), 0)
  sync_copy(top, excluding([]))
  Disk.restart(0)
  Fs.ignores_modes = true
  expect io.read_text("to/a/file") == "kept"
}

test "a closing sync that fails is reported" {
  Fs.files["to/0"] = []
  if each(false, true) {
    for name in 0..max_single_syncs { Fs.files["to/{name}"] = [] }
    FileControl.sync_filesystem.answer_next(:failed(:full))
  } else {
    Disk.sync_yielding.answer_next(:failed(:full))
  }

  expect sync_copy(io.Folder.open_to_edit("to"), excluding([])) fails io.Error { reason: :full, .. }
}
