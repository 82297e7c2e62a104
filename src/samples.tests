// A sample tree for the tests, and a description of a tree that uses none of the program's code.
import file_details
import io
import system { FileKind, FileTime }
import unix { Metadata }
import ./exclusions { Exclusions }
import ./top { Top }

pub fn top_at(path: Path) -> Top { Top.of(path, io.Folder.open_to_read(path).handle) }

pub fn excluding(patterns: [Str]) -> Exclusions {
  Exclusions { patterns: patterns.map(pattern => copy pattern.bytes) }
}

pub fn set_time(path: Path, seconds: Int) {
  time = FileTime.from_seconds(seconds, 123_456_789)
  file_details.set_times(path, time, time)
}

// Makes a tree of 11 entries.
pub fn make_sample(top: Path) {
  io.make_folders("{top}/locked/inner")
  io.make_folders("{top}/empty")
  io.save("{top}/plain", "plain")
  io.save("{top}/nothing", "")
  io.save("{top}/locked/inner/one", "shared")
  file_details.make_hard_link("{top}/locked/inner/one", "{top}/locked/two")
  file_details.make_hard_link("{top}/locked/inner/one", "{top}/three")
  file_details.make_symlink("plain", "{top}/link")
  file_details.make_pipe("{top}/pipe", 0o640)
  file_details.chown("{top}/plain", 7, 8)
  file_details.chmod("{top}/plain", 0o4751)
  file_details.chmod("{top}/locked/inner", 0o500)
  file_details.chmod("{top}/locked", 0o555)
  set_time("{top}/plain", 1000)
  set_time("{top}/locked", 2000)
  set_time(top, 3000)
}

pub fn attributes(path: Path, found: Metadata) -> List<Text> {
  if found.kind is not :file | :folder { return [] }
  :ok(handle) = Disk.open(:path(path), :read, :private) else panic("an entry can't be opened")
  file_details.attributes(handle).sorted().map(name => {
    :ok(value) = FileInfo.get_attribute(handle, name.utf8_lossy()) else panic("it was just listed")
    "{name.utf8_lossy()}={value.map(byte => Int(byte))}"
  })
}

// All that a copy has to keep of one entry, apart from its links.
pub data Details {
  kind: FileKind,
  mode: Int,
  user: Int,
  group: Int,
  modified: FileTime,
  attributes: List<Text>,
  contents: Text,
}

// The top's path is ".". Names that share a file have the same `first_name`.
pub data Described { path: Text, first_name: Text, details: Details }

// Describes each entry, the top first.
pub fn describe(top: Path) -> List<Described> {
  var entries = List<Described>(), first_names = Map<Int, Text>()
  describe_below(top, ".", edit entries, edit first_names)
  entries
}

fn describe_below(
  place: Path,
  path: Str,
  edit entries: List<Described>,
  edit first_names: Map<Int, Text>,
) {
  found = file_details.metadata(place, false) else panic("a listed entry is missing")
  contents: List<u8> = match found.kind {
    :file => io.read(place)
    :link => file_details.link_target(place)
    else => []
  }

  details = Details {
    kind: found.kind,
    mode: found.mode,
    user: found.user,
    group: found.group,
    modified: found.modified,
    attributes: attributes(place, found),
    contents: contents.utf8_lossy(),
  }

  entries.push(Described {
    path,
    first_name: first_names.get_or_insert(found.inode, path),
    details,
  })

  if found.kind is not :folder { return }
  for name in io.list_names(place) {
    describe_below("{place}/{name}", "{path}/{name}", edit entries, edit first_names)
  }
}

pub fn by_path(entries: [Described]) -> Map<Text, Details> {
  Map.of(entries, entry => (entry.path, entry.details))
}
