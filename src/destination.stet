// Makes the folder that a copy goes into.
import error
import file_details
import io
import system { OpenFile }
import unix
import ./attributes
import ./top { replaced }
import ./tree

// Fails if anything has that name already. The folder is private until the copy finalizes it.
pub fn create_destination(path: Path, source: OpenFile) -> OpenFile {
  if io.exists(path) { fail io.error(path, :exists) }
  parent = match FileInfo.open_parent(path, :manage) {
    :ok(folder) => folder
    :failed(reason) => fail io.error(path, reason)
  }

  // io.is_within would need the limits to allow editing the source.
  error.check(
    not is_within(real_path(parent), real_path(source)),
    "the destination is inside the source",
  )
  file_details.make_folder(path, 0o700)
  top = match Disk.open(:in_parent(parent.id(), path), :manage, :private) {
    :ok(folder) => folder
    :failed(reason) => fail io.error(path, reason)
  }

  // Linux can't make a folder and open it in one step, so another may have taken its name.
  entries = tree.entries_in(top) catch reason { fail io.error(path, reason) }
  if not entries.is_empty() { fail replaced(path) }

  // The parent's default access list may also have taken some of the owner's rights.
  attributes.clear_access_lists(top) catch reason { fail io.error(path, reason) }
  mode = file_details.metadata_of(top).mode
  if (mode & 0o700) != 0o700 { file_details.set_metadata(top, mode: mode | 0o700) }
  top
}

fn real_path(folder: OpenFile) -> Text {
  match FileInfo.real_path_of(folder) {
    :ok(path) => path
    :failed(reason) =>
      fail error.other("can't tell whether the destination is inside the source: {reason}")
  }
}

fn is_within(path: Str, folder: Str) -> Bool { folder == "/" or "{path}/".starts_with("{folder}/") }

test is_within {
  "/a", "/a"   => true
  "/a/b", "/a" => true
  "/a", "/"    => true
  "/ab", "/a"  => false
  "/", "/a"    => false
}
