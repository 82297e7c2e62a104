import io
import system { FakeDisk }
import ./driver { Schedule, Try, drive }
import ./generated { Seed, after_update, make_tree }
import ./samples { describe, excluding, make_sample, set_time, top_at }
import ./update { Update }

with Fs, Disk, FileInfo, FileControl = FakeDisk.new()

// Updates `top` from "from", trying each task in that way.
fn update_tree(
  may_delete: Bool = false,
  way: Try = :plain,
  patterns: [Str] = [],
  top: Path = "to",
  schedule: Schedule = Schedule {},
) -> Update {
  var updater = Updater.open(top_at("from"), top_at(top), excluding(patterns))
  var work = Update.new(UpdateRules { may_delete, ignore_owners: false }, run: 7)
  for _ in 0..2 {
    drive(edit work, way, schedule, task => updater.perform(task))
    work.resume()
  }

  expect work.is_finished()
  work
}

fn failures_of(work: Update) -> List<Text> {
  (work.plan.failures + work.not_copied + work.not_removed)
    .map(failure => "{failure.path.utf8_lossy()}: {failure.reason}")
    .sorted()
}

test "whatever was there becomes a faithful copy" (wanted: List<Seed>, had: List<Seed>) {
  make_tree("from", wanted)
  make_tree("to", had)
  source = describe("from")
  expected = after_update(source, describe("to"))
  work = update_tree(may_delete: true, way: each(Try.all))
  expect failures_of(work).is_empty() and work.copied_count + work.kept_count == expected.size
  expect describe("to") == expected and describe("from") == source
}

test "the old version stays if the new one doesn't fit" {
  Fs.files["from/big"] = List.filled(10_000, u8(1))
  Fs.files[each("to/big", "to/big/inner")] = "old".bytes
  for top in ["from", "to"] { set_time("./{top}", 1000) }
  before = describe("to")
  Fs.free_bytes = 5000
  expect failures_of(update_tree(may_delete: true)) == ["big: the disk is full"]
  expect describe("to") == before
}

test "a file stays if no folder can be made in its place" {
  io.make_folders("from/a")
  Fs.files["to/a"] = "old".bytes
  Fs.mkdir.answer_next(:failed(:full))
  expect failures_of(update_tree()) == ["a: the disk is full"]
  expect io.read_text("to/a") == "old"
}

test "the copy of a folder that can't be listed is left alone" {
  make_sample("to/closed")
  io.make_folders("from/closed")
  file_details.chmod("from/closed", 0o300)
  before = describe("to/closed")
  expect failures_of(update_tree(may_delete: true)) == ["closed: access is denied"]
  expect describe("to/closed") == before
}

test "a name in another case is only replaced with leave to delete it" {
  Fs.ignores_case = true
  Fs.files["from/plain"] = "new".bytes
  Fs.files["to/PLAIN"] = "mine".bytes
  expect failures_of(update_tree(way: each(Try.all))) == ["plain: it already exists"]
  expect io.list_names("to") == ["PLAIN"] and io.read_text("to/PLAIN") == "mine"
  expect failures_of(update_tree(may_delete: true)).is_empty()
  expect describe("to") == describe("from")
}

test "a name like a scratch file's is copied and kept if the source has it" {
  Fs.files["from/{scratch.name_for(8, 0).utf8_lossy()}"] = "mine".bytes
  Fs.files["to/{scratch.name_for(8, 1).utf8_lossy()}"] = "left by a dead run".bytes
  for copied_count in [1, 0] {
    work = update_tree()
    expect work.copied_count == copied_count and work.removed_count == 0
    expect describe("to") == describe("from")
  }
}

test "an update never descends into the source" {
  Fs.files["to/from/from/a"] = []
  var updater = Updater.open(top_at("to/from"), top_at("to"), excluding([]))
  step = CopyTask { path: "from".bytes, action: :visit }
  rules = UpdateRules { may_delete: true, ignore_owners: false }
  expect updater.perform(UpdateTask { step, rules, run: 7, id: 1 }).outcome
    == :failed("its copy is a folder of the source")
}

fn inode_of(path: Path) -> Int? { file_details.metadata(path, false)?.inode }

// Makes equal files. Names that have the same number share one, and 0 leaves a name out.
fn make_names(top: Path, files: [Int]) {
  io.make_folders(top)
  for name, file in files {
    if file == 0 { continue }
    if files[..name].find(file) is some(first) {
      file_details.make_hard_link("{top}/{first}", "{top}/{name}")
    } else {
      io.save("{top}/{name}", "equal")
      set_time("{top}/{name}", 1000)
    }
  }
}

test "equal files are joined and split, and none is copied that could be kept" {
  wanted = [1, each(1, 2), each(1, 2, 3)]
  had = [each(0, 1), each(0..=2), each(0..=3)]
  make_names("from", wanted)
  make_names("to", had)
  before = List.filled_by(3, name => inode_of("to/{name}"))
  work = update_tree(way: each(:plain, :retry))
  expect describe("to") == describe("from")

  after = List.filled_by(3, name => inode_of("to/{name}"))
  expect work.kept_count == 1 + [0, 1, 2].count(name => after[name] == before[name])
  for name, inode in before {
    expect inode is none or after.has(inode) or before.has(after[name])
  }
}

// Updates `top` as many workers would. Each choice picks the next task to end.
fn update_in_order(top: Path, choices: [u8], way: Try) {
  schedule = Schedule { max_running: Int.max_value(), choices }
  expect failures_of(update_tree(way: way, patterns: ["*.mine"], top: top, schedule: schedule))
    .is_empty()
}

// One name of equal files, with the file that it has in each tree.
data Sharer { folder: u8, original: u8, duplicate: u8 }

// Each of the copy's files also has a name that the source lacks, and one that's excluded.
fn make_sharers(top: Path, sharers: [Sharer], is_copy: Bool) {
  for folder in 0..3 { io.make_folders("{top}/{folder}") }
  var first_names = Map<u8, Path>()
  for name, sharer in sharers {
    path: Path = "{top}/{sharer.folder % 3}/{name}"
    file = (if is_copy { sharer.duplicate } else { sharer.original }) % 4
    if first_names.get(file) is some(first) {
      file_details.make_hard_link(first, path)
      continue
    }

    io.save(path, "equal")
    set_time(path, 1000)
    first_names[file] = path
    if not is_copy { continue }
    for other in ["extra {file}", "{file}.mine"] {
      file_details.make_hard_link(path, "{top}/{other}")
    }
  }
}

test "the whole tree is the same, in whatever order the tasks end" (
  sharers: List<Sharer>,
  choices: List<u8>,
) {
  make_sharers("from", sharers, is_copy: false)
  for top in ["one", "many"] { make_sharers("./{top}", sharers, is_copy: true) }
  update_in_order("one", [], :plain)
  update_in_order("many", choices, each(:plain, :retry))
  expect describe("many") == describe("one")
}

test "a file that's a hard link to its own original is replaced" {
  make_names("from", [1, each(1, 2)])
  io.make_folders("to")
  for name in 0..2 { file_details.make_hard_link("from/{name}", "to/{name}") }
  expect update_tree().copied_count == 2 and describe("to") == describe("from")
  for name in 0..2 { expect inode_of("to/{name}") != inode_of("from/{name}") }
}

test "a folder that holds an excluded entry doesn't give way to a file" {
  Fs.files["from/x"] = "a file".bytes
  for name in ["keep.conf", "other"] { Fs.files["to/x/{name}"] = "mine".bytes }
  work = update_tree(may_delete: true, way: each(Try.all), patterns: ["*.conf"])
  expect failures_of(work) == ["x: the folder isn't empty"]
  expect io.list_names("to") == ["x"] and io.list_names("to/x") == ["keep.conf"]
}

test "an excluded name isn't replaced by one in another case" {
  Fs.ignores_case = true
  Fs.files[each("from/CACHE", "from/CACHE/new")] = "new".bytes
  Fs.files[each("to/cache", "to/cache/mine")] = "mine".bytes
  before = describe("to/cache")
  work = update_tree(may_delete: true, way: each(Try.all), patterns: ["cache"])
  expect failures_of(work) == ["CACHE: it already exists"]
  expect io.list_names("to") == ["cache"] and describe("to/cache") == before
}

test "a scratch file goes although it's hidden, unless the source has its name" {
  (mine, leftover) = (scratch.name_for(8, 0).utf8_lossy(), scratch.name_for(8, 1).utf8_lossy())
  Fs.files["from/{mine}"] = "theirs".bytes
  for path in [mine, leftover, "old/{leftover}", "old/.mine", ".full/{leftover}"] {
    Fs.files["to/{path}"] = "old".bytes
  }

  work = update_tree(may_delete: each(false, true), way: each(Try.all), patterns: [".*"])
  expect work.copied_count == 0 and work.kept_count == 1 and work.removed_count == 0
  expect io.list_names("to") == [".full", mine, "old"] and io.read_text("to/{mine}") == "old"
  expect io.list_names("to/old") == [".mine"] and io.list_names("to/.full") == [leftover]
}
