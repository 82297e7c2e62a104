// Generated trees for the tests.
import file_details
import io
import unix
import ./samples { Described, by_path, set_time }

pub type Kind = folder | file | link | pipe | extra_name(u8) | absent

// Each number picks one of a few choices, so that entries often agree.
pub data Seed {
  kind: Kind,
  parent: u8,
  contents: u8,
  mode: u8,
  owner: u8,
  is_tagged: Bool,
  spelling: u8,
}

const contents = ["", "a", "b", "ab"]
const spellings = ["e", "E", "\u{e9}", "e\u{301}"]  // Some disks see only two names here.
const file_modes = [0o644, 0o600, 0o444, 0o777, 0o4755, 0o2711]
const folder_modes = [0o755, 0o555, 0o700, 0o500, 0o1777, 0o2775, 0o2700]

// Puts each seed in one of the folders before it, with its index in its name.
pub fn make_tree(top: Path, seeds: [Seed]) {
  io.make_folders(top)
  var folders: List<Path> = [top], files = List<Path>(), made = List<(Path, Seed)>()
  for index, seed in seeds {
    name = "{index}{spellings[Int(seed.spelling) % spellings.size]}"
    path: Path = "{folders[Int(seed.parent) % folders.size]}/{name}"
    text = contents[Int(seed.contents) % contents.size]
    match seed.kind {
      :folder => io.make_folders(path)
      :file => io.save(path, text)
      :link => file_details.make_symlink(if text.is_empty() { "here" } else { "there" }, path)
      :pipe => file_details.make_pipe(path, 0o640)
      :extra_name(file) if not files.is_empty() =>
        file_details.make_hard_link(files[Int(file) % files.size], path)
      :extra_name(_) | :absent => continue
    }

    if seed.kind is :folder { folders.push(path) } else { files.push(path) }
    if seed.kind is :folder | :file { made.push((path, seed)) }
  }

  for (path, seed) in reverse made { set_details(path, seed) }
  set_time(top, 1000)
}

fn set_details(path: Path, seed: Seed) {
  if seed.is_tagged {
    :ok(handle) = Disk.open(:path(path), :manage, :private) else panic("it was just made")
    expect FileControl.set_attribute(handle, "user.tag", [seed.contents % 2]) is :done
  }

  file_details.chown(path, Int(seed.owner % 2), Int(seed.owner / 2 % 2))
  modes: [Int] = if seed.kind is :folder { folder_modes } else { file_modes }
  file_details.chmod(path, modes[Int(seed.mode) % modes.size])
  set_time(path, 1000 + Int(seed.owner / 4 % 2))
}

// Given the descriptions of two generated trees, returns what an update with --delete makes of the
// second. That's the first, except that a kept folder keeps a tag which its original lacks.
pub fn after_update(take wanted: List<Described>, had: [Described]) -> List<Described> {
  old_details = by_path(had)
  for edit entry in wanted {
    if entry.details.kind is :folder
        and entry.details.attributes.is_empty()
        and old_details.get(entry.path) is some(kept)
        and kept.kind is :folder {
      entry.details.attributes = kept.attributes
    }
  }

  wanted
}

// An entry of the first tree, and what may be different about it in the second.
pub data Twin { seed: Seed, other: Seed, change: u8 }

pub fn Twin.second(self) -> Seed {
  match @change % 8 {
    1 => Seed { ..@seed, kind: @other.kind }
    2 => Seed { ..@seed, contents: @other.contents }
    3 => Seed { ..@seed, mode: @other.mode }
    4 => Seed { ..@seed, owner: @other.owner }
    5 => Seed { ..@seed, is_tagged: @other.is_tagged }
    6 => Seed { ..@seed, spelling: @other.spelling }
    else => @seed
  }
}
