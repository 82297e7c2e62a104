// Adds access lists to the fake disk, which only takes attributes whose names begin with "user.".
import system { OpenFile }
import unix

// What becomes of a list when it's copied. A list here is just the name of its fate.
pub type Fate = kept | unreadable | refused | dropped | altered

pub type ListKind = access | default

const stored_prefix = "user.as-"

pub fn set_list(path: Path, kind: ListKind, fate: Fate) {
  :ok(handle) = Disk.open(:path(path), :manage, :private) else panic("it can't be opened")
  name = stored_name("system.posix_acl_{kind.name}")
  expect FileControl.set_attribute(handle, name, fate.name) is :done
}

fn stored_name(name: Str) -> Text {
  if name.starts_with("system.") { "{stored_prefix}{name}" } else { name }
}

fn fate_of(value: [u8]) -> Fate { Fate.from_name(value.utf8_lossy()) else :kept }

// Wraps the fake disk. Outside it, a list is seen as an ordinary attribute.
//
// It fails the test if a private path gives its group or others a right when any mode is about to
// change or go. So each mode that those paths ever have is checked, apart from their last.
pub data ListDisk { private_paths: List<Path> }

fn ListDisk.expect_privacy(self) {
  for path in @private_paths {
    if FileInfo.stat(:path(path), false) is :ok(found) { expect (found.mode & 0o077) == 0 }
  }
}

pub ListDisk is FileInfo {
  forward stat,
    stat_of,
    id_of,
    open_parent,
    read_folder,
    read_names,
    read_link_in,
    disk_space,
    check_access,
    has_writer_in,
    real_path_of,
    take_cause,
    forget_causes,
    are_new_files_private

  fn read_attributes(self, f: OpenFile) -> FileInfo.read_attributes {
    answer = FileInfo.read_attributes(f)
    :ok(names) = answer else return answer
    :ok(names.map(name => copy (name.strip_prefix(stored_prefix) else name[..])))
  }

  fn get_attribute(self, f: OpenFile, name: Str) -> FileInfo.get_attribute {
    answer = FileInfo.get_attribute(f, stored_name(name))
    if answer is :ok(value) and fate_of(value) is :unreadable { :failed(:denied) } else { answer }
  }
}

pub ListDisk is FileControl {
  forward reopen,
    check_write_access_in,
    open_append,
    append,
    set_crash_log,
    set_crash_file,
    make_pipe_in,
    remove_folder_in,
    rename_new_in,
    swap_in,
    link_in,
    symlink_in,
    any_link_in,
    chown_in,
    set_times_in,
    flock,
    sync_filesystem,
    send_to_drive,
    clone_file

  fn chmod_in(self, at: OpenFile, name: [u8], mode: Int) -> FileControl.chmod_in {
    @expect_privacy()
    FileControl.chmod_in(at, name, mode)
  }

  fn remove_in(self, folder: OpenFile, name: [u8]) -> FileControl.remove_in {
    @expect_privacy()
    FileControl.remove_in(folder, name)
  }

  fn set_attribute(self, f: OpenFile, name: Str, data: [u8]) -> FileControl.set_attribute {
    match fate_of(data) {
      :kept | :unreadable => FileControl.set_attribute(f, stored_name(name), data)
      :refused => :failed(:unsupported)
      :dropped => :done
      :altered => FileControl.set_attribute(f, stored_name(name), "another list")
    }
  }
}
