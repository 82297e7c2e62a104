// Compares an entry of the source with the copy's, inside a worker.
import system { FileKind, FsError, OpenFile }
import unix { Entry, Metadata }
import ./attributes { attributes_of }
import ./pace
import ./protocol { Aspect, CompareTask, FileKey, FilePair, Findings }
import ./top { Top }
import ./tree { Place, Tree }

pub type Comparer {
  source: Tree,
  destination: Tree,
  source_buffer: List<u8>,
  copy_buffer: List<u8>,
}

pub fn Comparer.open(source: Top, destination: Top) -> Comparer {
  Comparer {
    source: Tree(source.open_to_read().into_handle()),
    destination: Tree(destination.open_to_read().into_handle()),
    source_buffer: tree.new_buffer(),
    copy_buffer: tree.new_buffer(),
  }
}

pub fn Comparer.perform(edit self, task: CompareTask) -> Findings uses files.read, Clock {
  // A task has no difference only if both entries were read and compared, and showed none.
  claim result.differences.has(:missing)
    or result.differences.has(:extra)
    or result.differences.any(difference => difference is :unreadable(_))
    or any Comparer.note_differences(findings: noted) returned _ { noted == result }

  var findings = Findings {}
  @examine(task, edit findings) catch reason { findings.differences.push(:unreadable("{reason}")) }
  findings
}

fn Comparer.examine(edit self, task: CompareTask, edit findings: Findings) {
  proved require findings.differences.is_empty()

  from = @source.locate(task.path)
  to = @destination.locate(task.path)
  original = from.metadata() catch :missing { return findings.differences.push(:extra) }
  duplicate = to.metadata() catch :missing { return findings.differences.push(:missing) }
  @note_differences(from, to, original, duplicate, task.is_retry, edit findings)
}

// What "the same" means, for two entries with this metadata. Owners are apart, since the user may
// choose to ignore them.
spec fn are_same_but_for_owner(original: Metadata, duplicate: Metadata) -> Bool {
  original.kind == duplicate.kind
    and original.mode == duplicate.mode
    and original.modified == duplicate.modified
    and match original.kind {
      :file =>
        last Comparer.have_same_contents returned true and last have_same_attributes returned true
      :folder => last have_same_attributes returned true
      :link => last have_same_target returned true
      :char_device | :block_device =>
        original.major == duplicate.major and original.minor == duplicate.minor
      :pipe | :socket | :unknown => true
    }
}

spec fn are_same(original: Metadata, duplicate: Metadata) -> Bool {
  are_same_but_for_owner(original, duplicate)
    and original.user == duplicate.user
    and original.group == duplicate.group
}

fn Comparer.note_differences(
  edit self,
  from: Place,
  to: Place,
  original: Metadata,
  duplicate: Metadata,
  is_retry: Bool,
  edit findings: Findings,
) {
  proved require findings.differences.is_empty()

  // It notes no difference exactly when they're the same, which `is_plainly_same` goes by too.
  claim if succeeds {
    findings.differences.is_empty() == are_same(original, duplicate)
  }

  // A difference of owners never stands in for another.
  claim if succeeds {
    findings.differences.all(difference => difference == :differs(:owner))
      == are_same_but_for_owner(original, duplicate)
  }

  claim if succeeds and original.kind == duplicate.kind {
    is_sharing_noted(findings, "", original, duplicate)
  }

  claim if succeeds and original.kind is :folder and duplicate.kind is :folder {
    any Comparer.examine_inside(findings: inside) returned _ {
      findings == Findings { ..inside, differences: findings.differences }
    }
  }

  if original.kind != duplicate.kind { return findings.differences.push(:differs(:kind)) }

  note_sharing(edit findings, "", original, duplicate)
  note(edit findings, :mode, original.mode == duplicate.mode)
  note(edit findings, :owner, tree.has_same_owner(original, duplicate))
  note(edit findings, :time, original.modified == duplicate.modified)
  match original.kind {
    :file | :folder => {
      (left, right) = (from.open(:read), to.open(:read))
      if original.kind is :folder {
        @examine_inside(left, right, is_retry, edit findings)
      } else {
        note(edit findings, :contents, @have_same_contents(left, right))
      }

      note(edit findings, :attributes, have_same_attributes(left, right))
    }
    :link => note(edit findings, :target, have_same_target(from, to))
    :char_device | :block_device => note(
      edit findings,
      :device,
      (original.major, original.minor) == (duplicate.major, duplicate.minor),
    )
    :pipe | :socket | :unknown => {}
  }
}

// Counts the entries that are plainly the same. Each of the others gets a task of its own, which
// says how it differs. So do all of them on a retry, since one may be what killed the last worker.
fn Comparer.examine_inside(
  edit self,
  original: OpenFile,
  duplicate: OpenFile,
  is_retry: Bool,
  edit findings: Findings,
) {
  // Each name in either folder is found to be the same, or is handed back.
  claim if succeeds {
    are_names_covered(original, findings) and are_names_covered(duplicate, findings)
  }

  // Each of those names is counted once.
  claim if succeeds {
    any merged returned entries {
      name_count(findings) == name_count(old findings) + entries.size
    }
  }

  claim findings.differences == old findings.differences
  claim (old findings.shared).is_prefix_of(findings.shared)
  claim every Comparer.is_plainly_same(findings: earlier) returned _ {
    earlier.shared.is_prefix_of(findings.shared)
  }

  entries = merged(tree.entries_in(original), tree.entries_in(duplicate))
  deadline = Clock.monotonic() + pace.max_folder_time
  spec listed = entries
  for index, entry in take entries {
    invariant name_count(findings) == name_count(old findings) + index
    invariant every earlier in listed[..index] { is_accounted_for(earlier.name, findings) }

    from = Place { folder: original.id(), name: entry.name }
    to = Place { folder: duplicate.id(), name: take entry.name }
    is_same = not is_retry
      and Clock.monotonic() < deadline
      and (@is_plainly_same(from, to, entry.kind, edit findings) catch _ { false })
    if is_same { findings.same_count += 1 } else { findings.names.push(take from.name) }
  }
}

spec fn name_count(findings: Findings) -> Int { findings.same_count + findings.names.size }

spec fn are_names_covered(folder: OpenFile, findings: Findings) -> Bool {
  any tree.entries_in(asked) returned entries {
    identical(asked, folder) and every entry in entries { is_accounted_for(entry.name, findings) }
  }
}

spec fn is_accounted_for(name: [u8], findings: Findings) -> Bool {
  findings.names.has(name)
    or any Comparer.is_plainly_same(_, from, to, _, _) returned true {
      from.name == name and to.name == name
    }
}

spec fn lists(entries: [Entry], name: [u8]) -> Bool {
  any entry in entries { entry.name == name }
}

spec fn repeats_no_name(entries: [Entry]) -> Bool {
  every later in 0..entries.size {
    every earlier in 0..later { entries[earlier].name != entries[later].name }
  }
}

// Returns each name once. Its kind is unknown unless both folders have it, as the same kind.
fn merged(take originals: List<Entry>, take duplicates: List<Entry>) -> List<Entry> {
  claim every entry in originals + duplicates { lists(result, entry.name) }
  claim every entry in result { lists(originals + duplicates, entry.name) }
  claim if repeats_no_name(originals) { repeats_no_name(result) }

  if originals == duplicates { return originals }  // One disk often lists them in the same order.
  originals.append(duplicates)
  originals.sort_by(entry => entry.name[..])
  var entries = List<Entry>()
  runs = originals.chunks_by(entry => entry.name[..])
  proof runs_have_each_name_once(originals)
  for index, twins in runs {
    invariant entries.size == index
      and every at in 0..index { entries[at].name == runs[at][0].name }

    kind: FileKind = if twins is [a, b] and a.kind == b.kind { a.kind } else { :unknown }
    entries.push(Entry { name: twins[0].name, kind })
  }

  entries
}

proof fn runs_have_each_name_once(entries: [Entry]) {
  require every later in 0..entries.size {
    every earlier in 0..later { entries[earlier].name <= entries[later].name }
  }

  decreases entries.size

  spec runs = entries.chunks_by(entry => entry.name[..])
  claim every entry in entries {
    any run in runs { run[0].name == entry.name }
  }

  claim every run in runs { lists(entries, run[0].name) }
  claim every later in 0..runs.size {
    every earlier in 0..later { runs[earlier][0].name != runs[later][0].name }
  }

  if runs.size > 0 {
    rest = entries[runs[0].size..]
    runs_have_each_name_once(rest)
    prove identical(runs, [entries[..runs[0].size]] + rest.chunks_by(entry => entry.name[..]))
    prove every entry in entries[..runs[0].size] { entry.name == entries[0].name }
    prove every entry in rest { entry.name != entries[0].name }
  }
}

// Returns true only for a small file or a symbolic link that's the same in every way.
fn Comparer.is_plainly_same(
  edit self,
  from: Place,
  to: Place,
  listed_kind: FileKind,
  edit findings: Findings,
) -> Bool {
  // What it passes over is the same by the rule that `note_differences` goes by.
  claim if succeeds and result {
    any note_sharing(_, _, original, duplicate) returned _ {
      are_same(original, duplicate) and is_sharing_noted(findings, from.name, original, duplicate)
    }
  }

  claim (old findings.shared).is_prefix_of(findings.shared)

  if listed_kind is :link {
    (original, duplicate) = (from.metadata(), to.metadata())
    if not are_alike(original, duplicate, :link) or not have_same_target(from, to) { return false }

    note_sharing(edit findings, from.name, original, duplicate)
    return true
  }

  if listed_kind is not :file { return false }
  (left, right) = (from.open(:read), to.open(:read))
  (original, duplicate) = (tree.metadata_of(left), tree.metadata_of(right))
  is_same = are_alike(original, duplicate, :file)
    and original.size <= pace.max_small_file_bytes
    and @have_same_contents(left, right)
    and have_same_attributes(left, right)
  if is_same { note_sharing(edit findings, from.name, original, duplicate) }
  is_same
}

fn are_alike(original: Metadata, duplicate: Metadata, kind: FileKind) -> Bool {
  original.kind == kind
    and duplicate.kind == kind
    and original.mode == duplicate.mode
    and tree.has_same_owner(original, duplicate)
    and original.modified == duplicate.modified
}

fn Comparer.have_same_contents(edit self, original: OpenFile, duplicate: OpenFile) -> Bool {
  var offset = 0
  loop {
    count = tree.read_at(original, offset, edit @source_buffer)
    copy_count = tree.read_at(duplicate, offset, edit @copy_buffer)
    if @source_buffer[..count] != @copy_buffer[..copy_count] { return false }
    if count < @source_buffer.size { return true }
    offset += count
  }
}

fn have_same_attributes(original: OpenFile, duplicate: OpenFile) -> Bool {
  attributes_of(original) == attributes_of(duplicate)
}

fn have_same_target(from: Place, to: Place) -> Bool { from.link_target() == to.link_target() }

// The check of hard links hears of each name whose file has another name in either tree.
spec fn is_sharing_noted(
  findings: Findings,
  name: [u8],
  original: Metadata,
  duplicate: Metadata,
) -> Bool {
  original.kind is :folder
    or (original.links <= 1 and duplicate.links <= 1)
    or any noted in findings.shared {
      noted.0 == name
        and noted.1.original == FileKey { device: original.device, inode: original.inode }
        and noted.1.duplicate == FileKey { device: duplicate.device, inode: duplicate.inode }
    }
}

fn note(edit findings: Findings, aspect: Aspect, is_same: Bool) {
  if not is_same { findings.differences.push(:differs(aspect)) }
}

fn note_sharing(edit findings: Findings, name: [u8], original: Metadata, duplicate: Metadata) {
  if tree.has_other_names(original) or tree.has_other_names(duplicate) {
    files = FilePair { original: tree.key_of(original), duplicate: tree.key_of(duplicate) }
    findings.shared.push((name, files))
  }
}
