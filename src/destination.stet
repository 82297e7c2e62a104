// Makes the folder that a copy goes into.
import error
import file_details
import io
import system { OpenFile }
import unix
import ./attributes
import ./top { replaced }
import ./tree

// Fails if anything has that name already. The folder is private until the copy finalizes it.
pub fn create_destination(path: Path, source: io.Folder) -> io.Folder {
  if io.exists(path) { fail io.error(path, :exists) }
  parent = match FileInfo.open_parent(path, :read) {
    :ok(folder) => folder
    :failed(reason) => fail io.error(path, reason)
  }

  // io.is_within would need the limits to allow editing the source.
  error.check(
    not is_within(real_path(parent), real_path(source.handle)),
    "the destination is inside the source",
  )
  file_details.make_folder(path, 0o700)
  top = io.Folder.open_to_edit(path)
  if not (is_new(top.handle, parent, path) catch reason { fail io.error(path, reason) }) {
    fail replaced(top)
  }

  attributes.clear_access_lists(top.handle) catch reason { fail io.error(path, reason) }
  top
}

// Linux can't make a folder and open it in one step, so something else may have taken its name.
fn is_new(folder: OpenFile, parent: OpenFile, path: Path) -> Bool {
  match FileInfo.stat(:in_parent(parent.id(), path), false) {
    :ok(named) =>
      named.is_same_file(tree.metadata_of(folder)) and tree.entries_in(folder).is_empty()
    :failed(reason) => fail reason
  }
}

fn real_path(folder: OpenFile) -> Text {
  match FileInfo.real_path_of(folder) {
    :ok(path) => path
    :failed(reason) =>
      fail error.other("can't tell whether the destination is inside the source: {reason}")
  }
}

fn is_within(path: Str, folder: Str) -> Bool { folder == "/" or "{path}/".starts_with("{folder}/") }

test is_within {
  "/a", "/a"   => true
  "/a/b", "/a" => true
  "/a", "/"    => true
  "/ab", "/a"  => false
  "/", "/a"    => false
}
