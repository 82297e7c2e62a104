import system { FakeDisk }

with Fs, Disk, FileInfo, FileControl = FakeDisk.new()

// Returns the failure, and checks that the work was left to finish.
fn sync_for(time: Duration) -> FsError? {
  io.make_folders("to")
  while_syncing(io.Folder.open_to_edit("to"), () => { expect tasks.sleep(time) is :woke })
}

test "the disk is synced after each pause" {
  pauses = each(0, 3)
  expect sync_for(pause * pauses + pause / 2) is none
  expect FileControl.sync_filesystem.calls.size == pauses
}

test "a failed sync is remembered, although the next would work" {
  FileControl.sync_filesystem.answer_next(:failed(:full))
  expect sync_for(pause * 5) == :full
}

test "a disk that can't be synced as a whole is left to the closing sync" {
  FileControl.sync_filesystem.answer_next(:failed(each(:invalid, :busy)))
  expect sync_for(pause * 5) is none
}
