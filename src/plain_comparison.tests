// The comparison done plainly, one name at a time, for the tests to check the program's against.
import file_details
import io
import ./samples

data Line { path: Text, text: Text }
data Pair { path: Text, original: Int, duplicate: Int }
type Walk { patterns: List<Text>, count: Int = 1, lines: List<Line> = [], pairs: List<Pair> = [] }

// Returns what --compare-only prints, for trees in which everything can be read.
pub fn plain_report(source: Path, destination: Path, patterns: [Text] = []) -> Text {
  var walk = Walk { patterns }
  walk.compare(source, destination, "")
  pairs = walk.pairs.sorted_by(pair => pair.path[..])
  for pair in pairs {
    if pairs.first_where(other => other.original == pair.original) is some(first)
        and first.duplicate != pair.duplicate {
      walk.note(pair.path, "shares a file with {first.path} only in the source")
    }

    if pairs.first_where(other => other.duplicate == pair.duplicate) is some(first)
        and first.original != pair.original {
      walk.note(pair.path, "shares a file with {first.path} only in the copy")
    }
  }

  var report = ""
  for line in walk.lines.sorted_by(line => line.path[..]) {
    report.add("{if line.path.is_empty() { "." } else { line.path[..] }}: {line.text}\n")
  }

  report + "{walk.count} compared, {walk.lines.size.with_noun("difference", "differences")}\n"
}

// Whether any name in the path is excluded.
pub fn is_excluded(path: Str, patterns: [Text]) -> Bool {
  path.split('/').any(name => name != "." and patterns.any(pattern => matches(pattern, name)))
}

fn matches(pattern: [u8], name: [u8]) -> Bool {
  (start, some(rest)) = pattern.cut('*') else return pattern == name
  if not name.starts_with(start) { return false }
  for end in start.size..=name.size {
    if matches(rest, name[end..]) { return true }
  }

  false
}

fn Walk.note(edit self, path: Str, text: Str) { @lines.push(Line { path, text }) }

fn Walk.compare(edit self, from: Path, to: Path, path: Str) {
  original = file_details.metadata(from, false) else panic("it was listed")
  duplicate = file_details.metadata(to, false) else panic("it was listed")
  if original.kind != duplicate.kind { return @note(path, "different kind") }

  for (aspect, is_same) in [
    ("mode", original.mode == duplicate.mode),
    ("owner", original.user == duplicate.user and original.group == duplicate.group),
    ("time", original.modified == duplicate.modified),
    ("contents", original.kind is not :file or io.read(from) == io.read(to)),
    (
      "target",
      original.kind is not :link or file_details.link_target(from) == file_details.link_target(to),
    ),
    ("attributes", samples.attributes(from, original) == samples.attributes(to, duplicate)),
  ] {
    if not is_same { @note(path, "different {aspect}") }
  }

  if original.kind is not :folder {
    return @pairs.push(Pair { path, original: original.inode, duplicate: duplicate.inode })
  }

  // A folder has the names that it lists, whatever others the disk would find in it.
  (originals, duplicates) = (io.list_names(from), io.list_names(to))
  for name in Set.of(originals + duplicates) {
    if is_excluded(name, @patterns) { continue }
    below = if path.is_empty() { name } else { "{path}/{name}" }
    @count += 1
    if not originals.has(name) {
      @note(below, "not in the source")
    } else if not duplicates.has(name) {
      @note(below, "missing from the copy")
    } else {
      @compare("{from}/{name}", "{to}/{name}", below)
    }
  }
}
