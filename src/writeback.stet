// Keeps the disk writing while a copy goes on, so that the closing sync has little left to do.
import file_details
import io
import system { FileId, FsError }
import tasks
import unix
import ./exclusions { Exclusions }

// A copy that's quicker than this has only its closing sync.
const pause = 500ms

// Runs `work`, and syncs the disk that `top` is on every so often. Returns the first sync's failure
// that may have lost data. The system reports that only once, so a later sync can't be trusted to.
pub fn while_syncing<E>(top: io.Folder, work: fn() fails E) -> FsError? fails E {
  folder = top.handle.id()
  var failure: FsError? = none
  tasks.cancel_when_with(
    edit failure,
    () => work(),
    (edit found) => {
      found = keep_syncing(folder)
      _ = tasks.sleep(forever)  // Returning would cancel the work.
    },
  )

  failure
}

fn keep_syncing(folder: FileId) -> FsError? {
  while tasks.sleep(pause) is :woke {
    // One that's under way when the work ends is waited for, so that its answer isn't lost.
    match tasks.uncanceled(forever, () => FileControl.sync_filesystem(folder)) {
      :done | :failed(:busy) => {}
      :failed(:invalid) => break  // This kind of disk can only sync one file at a time.
      :failed(reason) => return reason
      :timed_out | :canceled | :malformed => return :other
    }
  }

  none
}

// The closing sync. Where a disk can't be synced as a whole, `sync_tree` opens each entry, and this
// user may have no right to open an excluded one. The others are then synced without it.
pub fn sync_copy(top: io.Folder, exclusions: Exclusions) {
  top.sync_tree() catch e {
    if e.reason is not :denied or exclusions.patterns.is_empty() { fail e }
    sync_each(top, exclusions)
  }
}

// Like `sync_tree`, it leaves out what its owner may not read.
fn sync_each(top: io.Folder, exclusions: Exclusions) {
  var paths: List<Text> = [""]
  while paths.pop() is some(path) {
    found = file_details.metadata_in(top, path) else continue
    if found.kind is not :file | :folder or (found.mode & 0o400) == 0 { continue }
    top.sync(path)
    if found.kind is not :folder or (found.mode & 0o100) == 0 { continue }
    for name in top.list_names(path) {
      if exclusions.has(system.raw_name_bytes(name)) { continue }
      paths.push(if path.is_empty() { name } else { "{path}/{name}" })
    }
  }
}
