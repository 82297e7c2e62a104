// Adds Linux's rules for set-group-id folders to the fake disk.
import system { At, FolderAccess, OpenFile }
import unix { Metadata }

// Wraps the fake disk, for a user who has no privileges, and is in no group but 0. In a `with`,
// put `Fs` first, so that its own change of mode goes straight to the disk.
pub data Outsider {}

fn metadata_at(at: At) -> Metadata {
  :ok(found) = FileInfo.stat(at, false) else panic("an entry is missing")
  found
}

fn metadata_of(file: OpenFile) -> Metadata {
  :ok(found) = FileInfo.stat_of(file) else panic("an open file has metadata")
  found
}

pub Outsider is Fs {
  forward begin, read, write, list, list_with_stat, stat_path, prefetch, mkdir_above, rename, remove

  // A new folder inherits the set-group-id bit.
  fn mkdir(self, at: At, access: FolderAccess) -> Fs.mkdir {
    answer = Fs.mkdir(at, access)
    :below(parent, name) = at else panic("a copier only makes folders below an open one")
    if answer is not :done { return answer }
    inherited = metadata_at(:below(parent, [])).mode & 0o2000
    expect FileControl.chmod_in(parent, name, metadata_at(at).mode | inherited) is :done
    :done
  }
}

pub Outsider is FileControl {
  forward reopen,
    check_write_access_in,
    open_append,
    append,
    set_crash_log,
    set_crash_file,
    make_pipe_in,
    remove_in,
    remove_folder_in,
    rename_new_in,
    swap_in,
    link_in,
    symlink_in,
    any_link_in,
    set_times_in,
    flock,
    sync_filesystem,
    send_to_drive,
    set_attribute,
    clone_file

  // Only a member of an entry's group can leave that bit on when setting its mode.
  fn chmod_in(self, at: OpenFile, name: [u8], mode: Int) -> FileControl.chmod_in {
    found = if name.is_empty() { metadata_of(at) } else { metadata_at(:below(at.id(), name)) }
    FileControl.chmod_in(at, name, if found.group == 0 { mode } else { mode & 0o5777 })
  }

  fn chown_in(self, _at: OpenFile, _name: [u8], _user: Int?, _group: Int?) -> FileControl.chown_in {
    :failed(:denied)
  }
}
