// Keeps the disk writing while a copy goes on, so that the closing sync has little left to do.
import io
import system { FileId, FsError }
import tasks
import unix

// A copy that's quicker than this has only its closing sync.
const pause = 500ms

// Runs `work`, and syncs the disk that `top` is on every so often. Returns the first sync's failure
// that may have lost data. The system reports that only once, so a later sync can't be trusted to.
pub fn while_syncing<E>(top: io.Folder, work: fn() fails E) -> FsError? fails E {
  folder = top.handle.id()
  var failure: FsError? = none
  tasks.cancel_when_with(
    edit failure,
    () => work(),
    (edit found) => {
      found = keep_syncing(folder)
      _ = tasks.sleep(forever)  // Returning would cancel the work.
    },
  )

  failure
}

fn keep_syncing(folder: FileId) -> FsError? {
  while tasks.sleep(pause) is :woke {
    // One that's under way when the work ends is waited for, so that its answer isn't lost.
    match tasks.uncanceled(forever, () => FileControl.sync_filesystem(folder)) {
      :done | :failed(:busy) => {}
      :failed(:invalid) => break  // This kind of disk can only sync one file at a time.
      :failed(reason) => return reason
      :timed_out | :canceled | :malformed => return :other
    }
  }

  none
}
