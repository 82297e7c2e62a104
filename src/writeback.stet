// Keeps the disk writing while a copy goes on, so that the closing sync has little left to do.
import file_details
import io
import system { FileId, FsError }
import tasks
import unix { Metadata }
import ./exclusions { Exclusions }

// A copy that's quicker than this has only its closing sync.
const pause = 500ms

// Up to this many files and folders are synced one by one, which doesn't wait for what other
// programs have written to the disk.
const max_single_syncs = 32

// Runs `work`, and syncs the disk that `top` is on every so often. Returns the first sync's failure
// that may have lost data. The system reports that only once, so a later sync can't be trusted to.
pub fn while_syncing<E>(top: io.Folder, work: fn() fails E) -> FsError? fails E {
  folder = top.handle.id()
  var failure: FsError? = none
  tasks.cancel_when_with(
    edit failure,
    () => work(),
    (edit found) => {
      found = keep_syncing(folder)
      _ = tasks.sleep(forever)  // Returning would cancel the work.
    },
  )

  failure
}

fn keep_syncing(folder: FileId) -> FsError? {
  while tasks.sleep(pause) is :woke {
    // One that's under way when the work ends is waited for, so that its answer isn't lost.
    match tasks.uncanceled(forever, () => FileControl.sync_filesystem(folder)) {
      :done | :failed(:busy) => {}
      :failed(:invalid) => break  // This kind of disk can only sync one file at a time.
      :failed(reason) => return reason
      :timed_out | :canceled | :malformed => return :other
    }
  }

  none
}

// The closing sync. It does the job of `sync_tree`, which would open what's excluded too.
pub fn sync_copy(top: io.Folder, exclusions: Exclusions) {
  if sync_if_few(top, exclusions) { return }
  match FileControl.sync_filesystem(top.handle) {
    :done => {}
    :failed(:invalid | :busy) => walk(top, exclusions, (path, found) => {
      if (found.mode & 0o400) != 0 { top.sync(path) }
    })
    :failed(reason) => fail top.error("", reason)
    :timed_out | :canceled | :malformed => fail top.error("", :other)
  }
}

// Returns false if there are too many files and folders, or if this user can't open them all.
fn sync_if_few(top: io.Folder, exclusions: Exclusions) -> Bool {
  var paths = List<Text>()
  {
    walk(top, exclusions, (path, found) => {
      if paths.size == max_single_syncs { fail top.error(path, :too_large) }
      if found.kind is :folder and not owner_can_enter(found) { fail top.error(path, :denied) }
      paths.push(path)
    })

    for path in paths { top.sync(path) }
    true
  } catch io.Error { reason: :too_large | :denied, .. } {
    false
  }
}

// Visits each file and folder that isn't excluded. It passes over what has gone since it was
// listed, and what's inside a folder that shuts its owner out.
fn walk(top: io.Folder, exclusions: Exclusions, visit: fn(Str, Metadata) fails io.Error) {
  var paths: List<Text> = [""]
  while paths.pop() is some(path) {
    found = file_details.metadata_in(top, path) else continue
    if found.kind is not :file | :folder { continue }
    visit(path, found)
    if found.kind is not :folder or not owner_can_enter(found) { continue }
    names = top.list_names(path) catch io.Error { reason: :missing | :not_folder, .. } { continue }
    for name in names {
      if exclusions.has(system.raw_name_bytes(name)) { continue }
      paths.push(if path.is_empty() { name } else { "{path}/{name}" })
    }
  }
}

fn owner_can_enter(folder: Metadata) -> Bool { (folder.mode & 0o500) == 0o500 }
