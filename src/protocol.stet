// What the coordinator and its workers say to each other.

// The number by which the coordinator knows an entry.
pub type Id = Int

// One name in a folder, as the system's bytes.
pub type Name = List<u8>

// The names from the top of a tree down to an entry, joined by slashes. The top's is empty.
pub type TreePath = List<u8>

pub type Action =
  | visit     // Copy the entry. A folder is only made and listed, and stays writable.
  | finalize  // Give a folder its final mode and time.

pub data CopyTask { path: TreePath, action: Action }

pub type CopyOutcome =
  | done
  | folder(List<Name>)  // The folder was made, and these are to go in it.
  | failed(Text)

pub fn path_below(folder: [u8], name: [u8]) -> TreePath {
  if folder.is_empty() { copy name } else { concat([folder, "/", name]) }
}
