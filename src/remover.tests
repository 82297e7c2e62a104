import io
import system { FakeDisk }
import ./samples { describe, excluding, make_sample, top_at }

with Fs, Disk, FileInfo, FileControl = FakeDisk.new()

const leftover = ".manyhands-scratch-0123456789abcdef0123456789abcdef"

// Clears "to/old", and returns the number of paths that were removed, and the failures.
fn clear_old(may_delete: Bool, source: Path = "from", patterns: [Str] = []) -> (Int, List<Text>) {
  io.make_folders(source)
  var remover = Remover.open(top_at(source), top_at("to"), excluding(patterns))
  var removals = Removals {}
  remover.clear("old", may_delete, edit removals)
  (
    removals.count,
    removals.failures.map(failure => "{failure.path.utf8_lossy()}: {failure.reason}"),
  )
}

test "a tree is removed whatever its modes, and its links lead to no change" {
  make_sample("to/old")
  make_sample("elsewhere")
  file_details.make_symlink("/here/elsewhere", "to/old/away")
  file_details.make_hard_link("elsewhere/plain", "to/old/empty/shared")
  Fs.files["to/old/empty/{leftover}"] = []
  file_details.chmod("to/old/empty", 0)
  before = describe("elsewhere")
  expect clear_old(may_delete: true) == (13, [])
  expect io.list_names("to").is_empty() and describe("elsewhere") == before
}

test "without leave to delete, only scratch files go" {
  make_sample("to/old")
  Fs.files["to/old/empty/{leftover}"] = []
  expected = describe("to").filter(entry => not entry.path.starts_with("./old/empty"))
  expect clear_old(may_delete: false) == (0, [])
  expect io.list_names("to/old/empty").is_empty()
  expect describe("to").filter(entry => not entry.path.starts_with("./old/empty")) == expected
}

test "what can't be removed is reported with its folder, and the rest still goes" {
  for name in ["a", "b"] { Fs.files["to/old/{name}"] = [] }
  file_details.chmod("to/old", 0o755)
  FileControl.remove_in.answer_next(:failed(:not_empty))
  FileControl.remove_in.answer_next(:failed(:denied))
  (count, failures) = clear_old(may_delete: true)
  [name] = io.list_names("to/old") else panic("one file stays")
  expect count == 1 and file_details.metadata("to/old", false)?.mode == 0o755
  expect failures == ["old/{name}: access is denied", "old: the folder isn't empty"]
}

test "neither the source nor another disk is entered" {
  Fs.files["to/old/{leftover}"] = []
  is_source = each(false, true)
  if not is_source { Fs.mount("to/old") }
  may_delete = each(false, true)
  (count, failures) = clear_old(may_delete, if is_source { "to/old" } else { "from" })
  expect count == 0 and failures.size == Int(may_delete)
  expect io.list_names("to/old") == [leftover]
}

test "an excluded entry stays at any depth, and only the folders above it are reported" {
  for path in ["a", "gone/a", "inner/a", "inner/cache/a", "inner/cache/{leftover}"] {
    Fs.files["to/old/{path}"] = []
  }

  before = describe("to/old/inner/cache")
  expect clear_old(may_delete: false, patterns: ["cache"]) == (0, [])
  expect clear_old(may_delete: true, patterns: ["cache"])
    == (4, ["old/inner: the folder isn't empty", "old: the folder isn't empty"])
  expect io.list_names("to/old") == ["inner"] and io.list_names("to/old/inner") == ["cache"]
  expect describe("to/old/inner/cache") == before
}

type Obstacle = excluded | refused

test "each folder that stays has the mode that it had, whatever kept it" (outer: u16, inner: u16) {
  (obstacle, gives_way) = (each(Obstacle.all), each(false, true))
  (outer_mode, inner_mode) = (Int(outer) % 0o10000, Int(inner) % 0o10000)
  for path in ["gone", "inner/gone", "inner/mine", "inner/{leftover}"] {
    Fs.files["to/old/{path}"] = []
  }

  io.make_folders("from")
  file_details.chmod("to/old/inner", inner_mode)
  file_details.chmod("to/old", outer_mode)
  patterns: List<Str> = if obstacle is :excluded { ["mine", ".*"] } else { [] }
  var remover = Remover.open(top_at("from"), top_at("to"), excluding(patterns))
  var removals = Removals {}
  if obstacle is :refused { Fs.denied = ["to/old/inner/mine"] }
  if gives_way {
    expect remover.remove_folder("old", may_delete: true, edit removals) fails :not_empty
  } else {
    remover.clear("old", may_delete: true, edit removals)
  }

  Fs.denied = []
  Fs.ignores_modes = true
  expect removals.count == 2 and io.list_names("to/old/inner") == ["mine"]
  expect file_details.metadata("to/old", false)?.mode == outer_mode
  expect file_details.metadata("to/old/inner", false)?.mode == inner_mode
}
