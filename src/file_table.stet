// A number for each of many files, in little memory.
import ./protocol { FileKey }

// A tree's files are usually on one device, with inode numbers that fit in 32 bits.
pub type FileTable {
  device: Int? = none,
  narrow: Map<u32, u32> = Map(),
  wide: Map<FileKey, Int> = Map(),
}
  claim if @device is none {
    every inode: u32 { not @narrow.has(inode) }
  }

pub fn FileTable.new() -> FileTable {
  claim every file: FileKey { not result.has(file) }

  FileTable {}
}

pub fn FileTable.get(self, file: FileKey) -> Int? {
  if @device == file.device
      and u32.of(file.inode) is some(inode)
      and @narrow.get(inode) is some(number) {
    return Int(number)
  }

  @wide.get(file)
}

pub fn FileTable.has(self, file: FileKey) -> Bool { @get(file) is not none }

pub fn FileTable.add(edit self, file: FileKey, number: Int) {
  require not @has(file)
  claim @get(file) == number
  claim every other: FileKey { other == file or @get(other) == (old self).get(other) }

  if @device is none { @device = file.device }
  if @device == file.device
      and u32.of(file.inode) is some(inode)
      and u32.of(number) is some(short) {
    @narrow[inode] = short
  } else {
    @wide[file] = number
  }
}

test "it answers as a Map does" (steps: List<(Bool, u8, u8)>) {
  edges = [0, 1, -1, (1 << 32) - 1, 1 << 32, (1 << 32) + 1]
  var table = FileTable.new(), plain = Map<FileKey, Int>()
  for (is_elsewhere, inode, number) in steps {
    file = FileKey { device: Int(is_elsewhere), inode: edges[Int(inode) % edges.size] }
    expect table.get(file) == plain.get(file)
    if plain.has(file) { continue }
    plain[file] = edges[Int(number) % edges.size]
    table.add(file, plain[file])
  }

  for file, number in plain { expect table.get(file) == number }
}
