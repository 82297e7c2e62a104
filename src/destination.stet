// Makes the folder that a copy goes into, or takes over the one that an update does.
import error
import file_details
import io
import system { OpenFile }
import unix { Metadata }
import ./attributes
import ./changes { private_mode }
import ./top { replaced }
import ./tree

// Fails if anything has that name already. The folder is private until the copy finalizes it.
pub fn create_destination(path: Path, source: OpenFile) -> OpenFile {
  if io.exists(path) { fail io.error(path, :exists) }
  parent = match FileInfo.open_parent(path, :manage) {
    :ok(folder) => folder
    :failed(reason) => fail io.error(path, reason)
  }

  // io.is_within would need the limits to allow editing the source.
  error.check(
    not is_within(real_path(parent), real_path(source)),
    "the destination is inside the source",
  )
  file_details.make_folder(path, 0o700)
  top = match Disk.open(:in_parent(parent.id(), path), :manage, :private) {
    :ok(folder) => folder
    :failed(reason) => fail io.error(path, reason)
  }

  // Linux can't make a folder and open it in one step, so another may have taken its name.
  entries = tree.entries_in(top) catch reason { fail io.error(path, reason) }
  if not entries.is_empty() { fail replaced(path) }

  // The parent's default access list may also have taken some of the owner's rights.
  attributes.clear_access_lists(top) catch reason { fail io.error(path, reason) }
  mode = file_details.metadata_of(top).mode
  if (mode & 0o700) != 0o700 { file_details.set_metadata(top, mode: mode | 0o700) }
  top
}

// Makes a folder that exists as private as a new one. If that's refused, it's left as it was.
pub fn take_over_destination(path: Path, source: OpenFile) -> OpenFile {
  found = file_details.metadata(path, true) else fail io.error(path, :not_folder)
  if found.kind is not :folder { fail io.error(path, :not_folder) }
  (inner, outer) = (io.real_path(path), real_path(source))
  error.check(
    not is_within(inner, outer) and not found.is_same_file(file_details.metadata_of(source)),
    "the destination is the source, or is inside it",
  )
  error.check(not is_within(outer, inner), "the source is inside the destination")

  // A folder whose mode shuts its owner out can't be opened as it is.
  top = io.Folder.open_to_edit(path) catch io.Error { reason: :denied, .. } {
    file_details.chmod(path, private_mode(found))
    io.Folder.open_to_edit(path)
  }

  if not file_details.metadata_of(top).is_same_file(found) { fail replaced(path) }
  take_over(top, found) catch e { fail error.other("{path} can't be made private: {e.reason}") }
  top.into_handle()
}

// Makes the top private, and this user's if it's someone else's, until it's finalized.
fn take_over(top: io.Folder, found: Metadata) {
  // A needless change of mode could cost a set-group-id bit that this user can't set again.
  if found.user == Process.user() and (found.mode & 0o777) == 0o700 { return }

  // A disk may accept a mode and then not keep it, and such a folder isn't to change hands.
  file_details.set_metadata(top, mode: private_mode(found))
  if (file_details.metadata_of(top).mode & 0o077) != 0 { fail top.error("", :unsupported) }
  if found.user == Process.user() { return }
  file_details.set_metadata(top, user: Process.user()) catch e {
    file_details.set_metadata(top, mode: found.mode)
    fail e
  }
}

fn real_path(folder: OpenFile) -> Text {
  match FileInfo.real_path_of(folder) {
    :ok(path) => path
    :failed(reason) =>
      fail error.other("can't tell whether the destination is inside the source: {reason}")
  }
}

fn is_within(path: Str, folder: Str) -> Bool { folder == "/" or "{path}/".starts_with("{folder}/") }

test is_within {
  "/a", "/a"   => true
  "/a/b", "/a" => true
  "/a", "/"    => true
  "/ab", "/a"  => false
  "/", "/a"    => false
}
