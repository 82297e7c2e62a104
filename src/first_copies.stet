// Where the finished first copy of each file with several names is, in little memory.
import ./file_table { FileTable }
import ./path_list { PathList }
import ./protocol { FileKey, TreePath }

pub type FirstCopies { indexes: FileTable, list: PathList }
  claim every file: FileKey {
    if @indexes.get(file) is some(index) { 0 <= index < @list.size }
  }

// The path that was added for the file, however it's stored.
pub spec fn FirstCopies.path_of(self, file: FileKey) -> TreePath? {
  @list.paths.get(try @indexes.get(file))
}

pub fn FirstCopies.new() -> FirstCopies {
  claim every file: FileKey { result.path_of(file) is none }

  FirstCopies { indexes: FileTable.new(), list: PathList.new() }
}

pub fn FirstCopies.has(self, file: FileKey) -> Bool {
  claim result == (@path_of(file) is not none)

  @indexes.has(file)
}

pub fn FirstCopies.get(self, file: FileKey) -> TreePath? {
  claim result == @path_of(file)

  @list.get(try @indexes.get(file))
}

pub fn FirstCopies.add(edit self, file: FileKey, path: [u8]) {
  require not @has(file)
  claim @path_of(file) == path
  claim every other: FileKey {
    other == file or @path_of(other) == (old self).path_of(other)
  }

  @indexes.add(file, @list.push(path))
}
