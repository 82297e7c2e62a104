// The top folders of a run. Each worker has to open them again by their paths, and by then a path
// may lead elsewhere, as when a folder is moved or a link is changed.
import error
import file_details
import io
import system { OpenFile }

// A path, and the folder that it led to. Whoever makes one keeps that folder open for as long as
// it's in use, or the system could give a new folder the same identity.
pub data Top { path: Path, identity: Text }

pub fn Top.of(take path: Path, folder: OpenFile) -> Top {
  Top { path, identity: identity_of(folder) }
}

pub fn Top.open_to_read(self) -> io.Folder { @checked(io.Folder.open_to_read(@path)) }
pub fn Top.open_to_edit(self) -> io.Folder { @checked(io.Folder.open_to_edit(@path)) }

fn Top.checked(self, take folder: io.Folder) -> io.Folder {
  if identity_of(folder.handle) != @identity { fail replaced(@path) }
  folder
}

pub fn replaced(path: Path) -> error.Error { error.other("{path} was replaced during the run") }

fn identity_of(folder: OpenFile) -> Text {
  metadata = file_details.metadata_of(folder)
  "{metadata.device}:{metadata.inode}"
}
