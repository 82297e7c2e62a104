// Reaches the entries of a tree from an open handle on its top. No symbolic link is followed, and
// a path may have any length.
//
// An open folder follows a move, even out of the tree. So an entry that's about to change is always
// reached by `locate_afresh`. To look at one, `locate` or a Place in any open folder will do.
import system { FileId, OpenFile, OpenMode }
import unix { Entry, Metadata }
import ./protocol { FileKey, FilePair, Name, TreePath, last_name }

const max_path_bytes_per_call = 4000

// Keeps the folder of the latest entry open, since the next entry is usually beside it.
pub type Tree { top: OpenFile, folder_path: TreePath = [], folder: OpenFile? = none }

// A name in an open folder. The empty name stands for the handle itself, as for the top of a tree.
pub data Place { folder: FileId, name: Name }

pub fn Tree.new(take top: OpenFile) -> Tree { Tree { top } }

// For looking. The result can be used until this tree's next `locate` or `locate_afresh`.
pub fn Tree.locate(edit self, path: [u8]) -> Place {
  claim if succeeds { result.name == last_name(path) }

  (folder_path, some(name)) = path.cut_last('/') else return Place { folder: @top.id(), name: path }
  if @folder is some(open) and @folder_path == folder_path {
    return Place { folder: open.id(), name }
  }

  folder = open_folder_below(@top, folder_path)
  place = Place { folder: folder.id(), name }
  (@folder_path, @folder) = (folder_path, folder)
  place
}

// For changing. It starts from the top, so a folder that has left the tree is spared.
pub fn Tree.locate_afresh(edit self, path: [u8]) -> Place {
  @folder = none
  @locate(path)
}

pub spec fn leads_to(path: [u8], place: Place) -> Bool {
  any Tree.locate_afresh(_, asked) returned found { asked == path and found == place }
}

fn open_folder_below(top: OpenFile, path: [u8]) -> OpenFile {
  var end = end_of_stretch(path, 0)
  var folder = open_below(top.id(), path[..end], :read)
  while end < path.size {
    start = end + 1
    end = end_of_stretch(path, start)
    folder = open_below(folder.id(), path[start..end], :read)
  }

  folder
}

// Returns the end of as many whole names as one system call takes.
fn end_of_stretch(path: [u8], start: Int) -> Int {
  if path.size - start <= max_path_bytes_per_call { return path.size }
  stretch = path[start..start + max_path_bytes_per_call]
  start + (stretch.find_last('/') else panic("no name is as long as a whole path"))
}

fn open_below(folder: FileId, path: [u8], mode: OpenMode) -> OpenFile {
  match Disk.open(:below(folder, path), mode, :private) {
    :ok(file) => file
    :failed(reason) => fail reason
  }
}

pub fn Place.is_top(self) -> Bool { @name.is_empty() }

pub fn Place.open(self, mode: OpenMode) -> OpenFile { open_below(@folder, @name, mode) }

pub fn Place.create(self, mode: Int) -> OpenFile {
  match Disk.open(:below(@folder, @name), :create_new, :mode(mode)) {
    :ok(file) => file
    :failed(reason) => fail reason
  }
}

pub fn Place.metadata(self) -> Metadata {
  match FileInfo.stat(:below(@folder, @name), false) {
    :ok(metadata) => metadata
    :failed(reason) => fail reason
  }
}

// Returns none if nothing has that name.
pub fn Place.find(self) -> Metadata? {
  @metadata() catch :missing { none }
}

pub fn Place.link_target(self) -> List<u8> {
  match FileInfo.read_link_in(@folder, @name) {
    :ok(target) => target
    :failed(reason) => fail reason
  }
}

pub fn metadata_of(file: OpenFile) -> Metadata {
  match FileInfo.stat_of(file) {
    :ok(metadata) => metadata
    :failed(reason) => fail reason
  }
}

pub fn new_buffer() -> List<u8> { List.filled(256 * 1024, u8(0)) }

// Fills the buffer unless the file ends first, and returns the number of bytes read.
pub fn read_at(file: OpenFile, offset: Int, edit buffer: [u8]) -> Int {
  match Disk.read_at(file, offset, edit buffer) {
    :ok(count) => count
    :failed(reason) => fail reason
  }
}

// `FileInfo.read_folder` would also need the right to search the folder.
pub fn entries_in(folder: OpenFile) -> List<Entry> {
  var entries = List<Entry>()
  loop {
    match take FileInfo.read_names(folder, entries.is_empty()) {
      :ok(batch) => if batch.is_empty() { return entries } else { entries.append(batch) }
      :failed(reason) => fail reason
    }
  }
}

pub fn has_other_names(metadata: Metadata) -> Bool {
  metadata.kind is not :folder and metadata.links > 1
}

pub fn has_same_owner(a: Metadata, b: Metadata) -> Bool { a.user == b.user and a.group == b.group }

pub fn key_of(metadata: Metadata) -> FileKey {
  FileKey { device: metadata.device, inode: metadata.inode }
}

pub fn pair_of(original: Metadata, duplicate: Metadata) -> FilePair {
  FilePair { original: key_of(original), duplicate: key_of(duplicate) }
}
