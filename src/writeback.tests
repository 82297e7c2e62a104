import system { FakeDisk }
import ./samples { excluding }

with Fs, Disk, FileInfo, FileControl = FakeDisk.new()

// Returns the failure, and checks that the work was left to finish.
fn sync_for(time: Duration) -> FsError? {
  io.make_folders("to")
  while_syncing(io.Folder.open_to_edit("to"), () => { expect tasks.sleep(time) is :woke })
}

test "the disk is synced after each pause" {
  pauses = each(0, 3)
  expect sync_for(pause * pauses + pause / 2) is none
  expect FileControl.sync_filesystem.calls.size == pauses
}

test "a failed sync is remembered, although the next would work" {
  FileControl.sync_filesystem.answer_next(:failed(:full))
  expect sync_for(pause * 5) == :full
}

test "a disk that can't be synced as a whole is left to the closing sync" {
  FileControl.sync_filesystem.answer_next(:failed(each(:invalid, :busy)))
  expect sync_for(pause * 5) is none
}

test "where each entry is synced, only an excluded one may be closed to this user" {
  io.make_folders("to/lost+found")
  top = io.Folder.open_to_edit("to")
  for folder in ["a", "z"] {
    top.make_folders(folder, durable: false)
    top.save("{folder}/file", "kept", durable: false)
  }

  Fs.denied = ["to/lost+found"]
  FileControl.sync_filesystem.answer_next(:failed(:invalid))
  pattern = each("lost+found", "other")
  if pattern == "other" {
    expect sync_copy(top, excluding([pattern])) fails io.Error { reason: :denied, .. }
    return
  }

  sync_copy(top, excluding([pattern]))
  Disk.restart(each(0..9))
  expect io.read_text("to/a/file") == "kept" and io.read_text("to/z/file") == "kept"
}
