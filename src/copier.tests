import io
import system { FakeDisk }
import ./access_lists { Fate, ListDisk, set_list }
import ./driver { Schedule, Try, drive }
import ./generated { Seed, make_tree }
import ./outsider { Outsider }
import ./plan { Plan }
import ./samples { describe, excluding, make_sample, top_at }

with Fs, Disk, FileInfo, FileControl = FakeDisk.new()

// Copies "from" to `top` one task at a time, trying each in that way, and returns the failures.
fn copy_tree(top: Path = "to", way: Try = :plain, patterns: [Str] = []) -> List<Text> {
  io.make_folders(top)
  var copier = Copier.open(top_at("from"), top_at(top), excluding(patterns)), order = Plan.new()
  drive(edit order, way, Schedule {}, task => copier.perform(task))
  expect order.is_finished()
  order.failures.map(failure => "{failure.path.utf8_lossy()}: {failure.reason}").sorted()
}

test "a copy keeps contents, links, modes, owners and times" {
  make_sample("from")
  before = describe("from")
  expect copy_tree().is_empty()
  expect describe("to") == before and describe("from") == before
}

test "any task can be done again" {
  make_sample("from")
  expect copy_tree(way: each(:retry, :retry_after_first)).is_empty()
  expect describe("to") == describe("from")
}

test "retries don't change the tree, even if no owner can be kept" (seeds: List<Seed>) {
  // Some generated entries have group 1 already, and none has 44.
  (mode, group) = each((0o700, 44), (0o2700, 44), (0o2700, 1))
  make_tree("from", seeds)
  for way in Try.all {
    io.make_folders("./{way.name}")
    file_details.chown("./{way.name}", none, group)
    file_details.chmod("./{way.name}", mode)
  }

  with Fs = Outsider {}, FileControl = Outsider {} {
    for way in Try.all { expect copy_tree("./{way.name}", way).is_empty() }
    expected = describe("plain")
    expect describe("retry") == expected and describe("retry_after_first") == expected
  }
}

// The lists that a file or folder has, by what will become of them.
data Lists { access: Fate?, default: Fate? }

// Gives each set of lists to another file or folder in "from", the top first. Returns the inodes of
// those whose access list will be lost.
fn add_lists(all_lists: [Lists]) -> List<Int> {
  var losers = List<Int>(), seen = Set<Int>(), modes = List<(Path, Int)>()
  for path in paths_in("from") {
    (place, found) = (path_in("from", path), metadata_in("from", path))
    if found.kind is not :file | :folder or seen.has(found.inode) { continue }
    lists = all_lists.get(seen.size) else break
    seen.add(found.inode)

    // An attribute is only set on what's writable, and not in a folder that anyone can write to.
    modes.push((place, found.mode))
    file_details.chmod(place, 0o700)
    if lists.access is some(fate) { set_list(place, :access, fate) }
    if lists.default is some(fate) and found.kind is :folder { set_list(place, :default, fate) }
    if lists.access is some(fate) and fate is not :kept { losers.push(found.inode) }
  }

  for (place, mode) in reverse modes { file_details.chmod(place, mode) }
  losers
}

fn paths_in(top: Path) -> List<Text> {
  var paths: List<Text> = [""]
  for entry in io.walk(top, _ => true) { paths.push(entry.name) }
  paths
}

fn path_in(top: Path, path: Str) -> Path {
  if path.is_empty() { top } else { top.inside(path) else panic("it's inside") }
}

fn metadata_in(top: Path, path: Str) -> Metadata {
  file_details.metadata(path_in(top, path), false) else panic("{path} is missing")
}

test "just what loses its access list is private, at every moment" (
  seeds: List<Seed>,
  lists: List<Lists>,
) {
  way = each(Try.all)
  top: Path = "./{way.name}"
  make_tree("from", seeds)
  losers = add_lists(lists)
  file_details.make_folder(top, 0o700)
  private_paths = paths_in("from").filter(path => losers.has(metadata_in("from", path).inode))
  disk = ListDisk { private_paths: private_paths.map(path => path_in(top, path)) }
  with FileInfo = disk, FileControl = disk { expect copy_tree(top, way).is_empty() }

  for path in paths_in("from") {
    original = metadata_in("from", path)
    duplicate = metadata_in(top, path)
    lost_rights = if private_paths.has(path) { original.mode % 0o100 } else { 0 }
    expect duplicate.mode == original.mode - lost_rights
    expect has_same_owner(duplicate, original) and duplicate.modified == original.modified
  }
}

test "an entry whose owner can't be kept gets the top's set group, on a retry too" {
  Fs.files["from/a"] = []
  file_details.chown("from/a", 7, 8)
  io.make_folders("to")
  file_details.chown("to", none, 44)
  file_details.chmod("to", 0o2700)
  var copier = Copier.open(top_at("from"), top_at("to"), excluding([]))
  for _ in 0..2 { FileControl.chown_in.answer_next(:failed(:denied)) }
  :folder(listing) = copier.perform(CopyTask {
    path: [],
    action: :visit,
    is_retry: each(false, true),
  }) else panic("the top is a folder")

  for child in listing.rest {
    expect copier.perform(CopyTask { path: child.name, action: :visit }) is :done
  }

  expect file_details.metadata("to/a", false)?.group == 44
}

test "a file that is about as large as the buffer is copied whole" {
  contents = List.filled_by(tree.new_buffer().size + each(-1, 0, 1), index => u8(index % 251))
  Fs.files["from/large"] = contents
  expect copy_tree().is_empty()
  expect io.read("to/large") == contents
}

test "each name of an unreadable file fails, and its folders are still finalized" {
  make_sample("from")
  before = describe("from")
  file_details.chmod("from/three", 0)
  expect copy_tree()
    == ["locked/inner/one", "locked/two", "three"].map(name => "{name}: access is denied")
  expect describe("to") == before.filter(entry => entry.first_name != "./locked/inner/one")
}

test "a file that doesn't fit is removed" {
  Fs.files["from/large"] = List.filled(10_000, u8(1))
  Fs.free_bytes = 5000
  expect copy_tree() == ["large: the disk is full"]
  expect not io.exists("to/large")
}

test "a name that is taken isn't overwritten" {
  Fs.files["from/a"] = "new".bytes
  Fs.files["to/a"] = "old".bytes
  expect copy_tree() == ["a: it already exists"]
  expect io.read_text("to/a") == "old"
}

test "a file whose owner can't be kept loses its set-id bits" {
  Fs.files["from/program"] = []
  file_details.chown("from/program", 7, 8)
  file_details.chmod("from/program", 0o6755)
  FileControl.chown_in.answer_next(:failed(:denied))
  expect copy_tree().is_empty()
  expect file_details.metadata("to/program", false)?.mode == 0o755
}

test "a file is kept if an attribute doesn't fit" {
  Fs.files["from/a"] = "kept".bytes
  expect FileControl.set_attribute(io.open_to_write("from/a").handle, "user.large", "x") is :done
  FileControl.set_attribute.answer_next(:failed(:full))
  expect copy_tree().is_empty() and io.read_text("to/a") == "kept"
}

test "the worker that makes a folder copies its small files, unless that was tried before" {
  Fs.files["from/small"] = []
  Fs.files["from/large"] = List.filled(pace.max_small_file_bytes + 1, u8(1))
  io.make_folders("to")
  var copier = Copier.open(top_at("from"), top_at("to"), excluding([]))
  for is_retry in [false, true] {
    copied: List<Text> = if is_retry { [] } else { ["small"] }
    left: List<Text> = if is_retry { ["large", "small"] } else { ["large"] }
    :folder(listing) = copier.perform(CopyTask { path: [], action: :visit, is_retry })
      else panic("the top is a folder")
    expect io.list_names("to") == copied and listing.copied_count == copied.size
    expect listing.rest.map(child => child.name.utf8_lossy()).sorted() == left
  }
}

test "a folder that might shut this user out isn't said to stay open" {
  for (user, mode, is_tagged, stays_open) in [
    (0, 0o500, true, true),
    (7, 0o555, false, true),
    (7, 0o555, true, false),
    (7, 0o750, false, false),
    (7, 0o705, false, false),
    (7, 0o055, false, false),
  ] {
    name = "{user}-{mode}-{is_tagged}"
    io.make_folders("from/{name}")
    io.make_folders("to")
    handle = io.Folder.open_to_edit("from/{name}").into_handle()
    if is_tagged {
      expect FileControl.set_attribute(handle, "user.tag", "x") is :done
    }

    file_details.set_metadata(handle, mode: mode, user: user)
    var copier = Copier.open(top_at("from"), top_at("to"), excluding([]))
    expect copier.perform(CopyTask { path: name.bytes, action: :visit })
      == :folder(Listing { stays_open })
  }
}

test "a copy never descends into its own destination" {
  io.make_folders("from/to")
  var copier = Copier.open(top_at("from"), top_at("from/to"), excluding([]))
  expect copier.perform(CopyTask { path: "to".bytes, action: :visit })
    == :failed("it is the destination")
}

test "a link that can't be made fails alone, and isn't replaced by a second copy" {
  Fs.files["from/a"] = "shared".bytes
  for name in ["b", "c"] { file_details.make_hard_link("from/a", "from/{name}") }
  FileControl.link_in.answer_next(:failed(:full))
  failures = copy_tree()
  expect failures is [failure] and failure.ends_with(": the disk is full")
  names = io.list_names("to")
  expect names.size == 2
  expect names.all(name => file_details.metadata("to/{name}", false)?.links == 2)
}

test "an excluded folder isn't read, and its files' other names still share one" {
  make_sample("from")
  file_details.chmod("from/locked/inner", 0)
  expect copy_tree(patterns: ["inner", "p*"]).is_empty()
  expect io.list_names("to") == ["empty", "link", "locked", "nothing", "three"]
  expect io.list_names("to/locked") == ["two"] and io.is_same_file("to/locked/two", "to/three")
}
