// The simple changes to one entry of the destination, which the copier, the updater and the remover
// share.
import system { FsError }
import unix { Metadata }
import ./tree { Place }

pub fn make_folder(to: Place) {
  if Fs.mkdir(:below(to.folder, to.name), :private) is :failed(reason) { fail reason }
}

// Gives the file at `first` another name.
pub fn link(first: Place, to: Place) {
  if FileControl.link_in(first.folder, first.name, to.folder, to.name) is :failed(reason) {
    fail reason
  }
}

pub fn rename(draft: Place, to: Place) {
  if Fs.rename(:below(draft.folder, draft.name), :below(to.folder, to.name)) is :failed(reason) {
    fail reason
  }
}

pub fn remove(place: Place) {
  if FileControl.remove_in(place.folder, place.name) is :failed(reason) { fail reason }
}

// Leaves no half-made entry that could be taken for a whole one.
pub fn finish_or_remove(made: Place, finish: fn() fails FsError) {
  finish() catch reason {
    // If this fails too, the closing comparison shows what's left.
    _ = FileControl.remove_in(made.folder, made.name)
    fail reason
  }
}

pub fn set_mode(to: Place, mode: Int) {
  if FileControl.chmod_in(to.folder, to.name, mode) is :failed(reason) { fail reason }
}

// Gives a folder the rights of a new one. Someone else's stays as it is, and may let this user in.
pub fn make_private(folder: Place, metadata: Metadata) {
  // Nobody else gains a right, and no file that a snapshot may share is touched.
  proved require metadata.kind is :folder
  claim before FileControl.chmod_in(_, _, mode) { is_private(mode) }

  // A needless change of mode could cost a set-group-id bit that this user can't set again.
  if (metadata.mode & 0o777) == 0o700 { return }
  set_mode(folder, private_mode(metadata)) catch :denied {}
}

// The mode that a folder has while it's worked on. Its set-id and sticky bits stay.
pub fn private_mode(folder: Metadata) -> Int { (folder.mode & 0o7000) | 0o700 }

pub spec fn is_private(mode: Int) -> Bool { (mode & 0o077) == 0 }
