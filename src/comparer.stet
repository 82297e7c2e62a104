// Compares an entry of the source with the copy's, inside a worker. Here `from` and `to` are the
// two entries' places, `original` and `duplicate` their metadata, and `left` and `right` the open
// files.
import system { FileKind, FsError, OpenFile }
import unix { Entry, Metadata }
import ./attributes { attributes_of }
import ./exclusions { Exclusions }
import ./pace
import ./protocol { Aspect, CompareTask, FileKey, FilePair, Findings, Name, Reading, Turn }
import ./readings { Reader, Readings }
import ./top { Top }
import ./tree { Place, Tree }

pub type Comparer {
  source: Tree,
  destination: Tree,
  exclusions: Exclusions,
  readings: Readings,
  source_buffer: List<u8>,
  copy_buffer: List<u8>,
}

pub fn Comparer.open(source: Top, destination: Top, exclusions: Exclusions) -> Comparer {
  Comparer {
    source: Tree(source.open_to_read().into_handle()),
    destination: Tree(destination.open_to_read().into_handle()),
    exclusions,
    readings: Readings.new(),
    source_buffer: tree.new_buffer(),
    copy_buffer: tree.new_buffer(),
  }
}

pub Comparer is Reader {
  fn begin_task(edit self, turn: Turn?) { @readings.begin_task(turn) }
  fn reading_of(self, files: FilePair) -> Reading? { @readings.get(files) }

  fn perform(edit self, task: CompareTask) -> Findings uses files.read, Clock {
    // A task has no difference only if both entries were read and compared, and showed none.
    claim fails
      or result.differences.has(:missing)
      or result.differences.has(:extra)
      or result.differences.any(difference => difference is :unreadable(_))
      or any Comparer.note_differences(findings: noted) returned _ { noted == result }

    var findings = Findings {}
    @examine(task, edit findings) catch FsError(reason) {
      findings.differences.push(:unreadable("{reason}"))
    }

    findings
  }
}

fn Comparer.examine(edit self, task: CompareTask, edit findings: Findings) {
  proved require findings.differences.is_empty()

  from = @source.locate(task.path)
  to = @destination.locate(task.path)
  original = from.metadata() catch :missing { return findings.differences.push(:extra) }
  duplicate = to.metadata() catch :missing { return findings.differences.push(:missing) }
  @readings.fail_if_turn_needed(original, duplicate)
  @note_differences(from, to, original, duplicate, task.is_retry, edit findings)
}

// What "the same" means, for two entries with this metadata. Owners are apart, since the user may
// choose to ignore them.
spec fn are_same_but_for_owner(original: Metadata, duplicate: Metadata) -> Bool {
  original.kind == duplicate.kind
    and original.mode == duplicate.mode
    and original.modified == duplicate.modified
    and match original.kind {
      :file =>
        last Comparer.have_same_contents returned true and last have_same_attributes returned true
      :folder => last have_same_attributes returned true
      :link => last have_same_target returned true
      :char_device | :block_device =>
        original.major == duplicate.major and original.minor == duplicate.minor
      :pipe | :socket | :unknown => true
    }
}

spec fn are_same(original: Metadata, duplicate: Metadata) -> Bool {
  are_same_but_for_owner(original, duplicate)
    and original.user == duplicate.user
    and original.group == duplicate.group
}

fn Comparer.note_differences(
  edit self,
  from: Place,
  to: Place,
  original: Metadata,
  duplicate: Metadata,
  is_retry: Bool,
  edit findings: Findings,
) {
  proved require findings.differences.is_empty()

  // It notes no difference exactly when they're the same, which `is_plainly_same` goes by too.
  claim if succeeds {
    findings.differences.is_empty() == are_same(original, duplicate)
  }

  // A difference of owners never stands in for another.
  claim if succeeds {
    findings.differences.all(difference => difference == :differs(:owner))
      == are_same_but_for_owner(original, duplicate)
  }

  claim if succeeds and original.kind == duplicate.kind {
    is_sharing_noted(findings, "", original, duplicate)
  }

  claim if succeeds and original.kind is :folder and duplicate.kind is :folder {
    any Comparer.examine_inside(findings: inside) returned _ {
      findings == Findings { ..inside, differences: findings.differences }
    }
  }

  if original.kind != duplicate.kind { return findings.differences.push(:differs(:kind)) }

  note_sharing(edit findings, "", original, duplicate)
  note(edit findings, :mode, original.mode == duplicate.mode)
  note(edit findings, :owner, tree.has_same_owner(original, duplicate))
  note(edit findings, :time, original.modified == duplicate.modified)
  match original.kind {
    :file | :folder => {
      (left, right) = (from.open(:read), to.open(:read))
      if original.kind is :folder {
        @examine_inside(left, right, is_retry, edit findings)
      } else {
        note(edit findings, :contents, @have_same_contents(left, right, original, duplicate))
      }

      note(edit findings, :attributes, have_same_attributes(left, right))
    }
    :link => note(edit findings, :target, have_same_target(from, to))
    :char_device | :block_device => note(
      edit findings,
      :device,
      (original.major, original.minor) == (duplicate.major, duplicate.minor),
    )
    :pipe | :socket | :unknown => {}
  }
}

// Counts the entries that are plainly the same. Each of the others that both folders list gets a
// task of its own, which says how it differs. So do all of them on a retry, since one may be what
// killed the last worker.
fn Comparer.examine_inside(
  edit self,
  left: OpenFile,
  right: OpenFile,
  is_retry: Bool,
  edit findings: Findings,
) {
  // The names of these two folders that aren't excluded are paired. Each that both list is found to
  // be the same or is handed back, and is counted once. The others are reported.
  claim if succeeds {
    any paired(originals, duplicates) returned names {
      is_filtered_listing_of(left, @exclusions, originals)
        and is_filtered_listing_of(right, @exclusions, duplicates)
        and findings.missing == names.missing
        and findings.extra == names.extra
        and name_count(findings) == name_count(old findings) + names.both.size
        and every entry in names.both { is_accounted_for(entry.name, findings) }
    }
  }

  claim findings.differences == old findings.differences
  claim (old findings.shared).is_prefix_of(findings.shared)
  claim every Comparer.is_plainly_same(findings: earlier) returned _ {
    earlier.shared.is_prefix_of(findings.shared)
  }

  Pairing { both, missing, extra } =
    paired(@exclusions.filter(tree.entries_in(left)), @exclusions.filter(tree.entries_in(right)))
  deadline = Clock.monotonic() + pace.max_folder_time
  spec listed = both
  for index, entry in take both {
    invariant name_count(findings) == name_count(old findings) + index
    invariant every earlier in listed[..index] { is_accounted_for(earlier.name, findings) }

    from = Place { folder: left.id(), name: entry.name }
    to = Place { folder: right.id(), name: take entry.name }
    is_same = not is_retry
      and Clock.monotonic() < deadline
      and (@is_plainly_same(from, to, entry.kind, edit findings) catch _ { false })
    if is_same { findings.same_count += 1 } else { findings.names.push(take from.name) }
  }

  (findings.missing, findings.extra) = (missing, extra)
}

spec fn name_count(findings: Findings) -> Int { findings.same_count + findings.names.size }

pub spec fn is_listing_of(folder: OpenFile, entries: [Entry]) -> Bool {
  any tree.entries_in(asked) returned found { identical(asked, folder) and found == entries }
}

spec fn is_filtered_listing_of(folder: OpenFile, exclusions: Exclusions, entries: [Entry]) -> Bool {
  any tree.entries_in(asked) returned found {
    identical(asked, folder) and entries == found.filter(entry => not exclusions.covers(entry.name))
  }
}

spec fn is_accounted_for(name: [u8], findings: Findings) -> Bool {
  findings.names.has(name)
    or any Comparer.is_plainly_same(_, from, to, _, _) returned true {
      from.name == name and to.name == name
    }
}

spec fn lists(entries: [Entry], name: [u8]) -> Bool {
  any entry in entries { entry.name == name }
}

spec fn repeats_no_name(entries: [Entry]) -> Bool {
  every later in 0..entries.size {
    every earlier in 0..later { entries[earlier].name != entries[later].name }
  }
}

// In `both`, an entry's kind is unknown unless the two folders agree on it.
pub data Pairing { both: List<Entry>, missing: List<Name> = [], extra: List<Name> = [] }

// Only the listings can tell which names a folder has. A disk that ignores case, or rewrites
// accents, also finds an entry by names that aren't its own.
pub fn paired(take originals: List<Entry>, duplicates: List<Entry>) -> Pairing {
  claim every name: Name {
    lists(result.both, name) == (lists(originals, name) and lists(duplicates, name))
      and result.missing.has(name) == (lists(originals, name) and not lists(duplicates, name))
      and result.extra.has(name) == (lists(duplicates, name) and not lists(originals, name))
  }

  claim if repeats_no_name(originals) { repeats_no_name(result.both) }

  // One disk often lists them in the same order.
  if originals == duplicates { return Pairing { both: originals } }
  source_kinds = kinds_by_name(originals)
  copy_kinds = kinds_by_name(duplicates)
  var both = List<Entry>()
  for name, kind in source_kinds {
    invariant every other: Name {
      lists(both, other)
        == (source_kinds.has(other) and copy_kinds.has(other) and not _rest.has(other))
    }

    invariant repeats_no_name(both)

    if copy_kinds.get(name) is some(copy_kind) {
      both.push(Entry { name, kind: if copy_kind == kind { kind } else { :unknown } })
    }
  }

  Pairing {
    both,
    missing: source_kinds.keys().filter(name => not copy_kinds.has(name)),
    extra: copy_kinds.keys().filter(name => not source_kinds.has(name)),
  }
}

fn kinds_by_name(entries: [Entry]) -> Map<Name, FileKind> {
  claim every name: Name { result.has(name) == lists(entries, name) }

  Map.of(entries, entry => (entry.name, entry.kind))
}

// Returns true only for a small file or a symbolic link that's the same in every way.
fn Comparer.is_plainly_same(
  edit self,
  from: Place,
  to: Place,
  listed_kind: FileKind,
  edit findings: Findings,
) -> Bool {
  // What it passes over is the same by the rule that `note_differences` goes by.
  claim if succeeds and result {
    any note_sharing(_, _, original, duplicate) returned _ {
      are_same(original, duplicate) and is_sharing_noted(findings, from.name, original, duplicate)
    }
  }

  claim (old findings.shared).is_prefix_of(findings.shared)

  if listed_kind is :link {
    (original, duplicate) = (from.metadata(), to.metadata())
    if not are_alike(original, duplicate, :link) or not have_same_target(from, to) { return false }

    note_sharing(edit findings, from.name, original, duplicate)
    return true
  }

  if listed_kind is not :file { return false }
  (left, right) = (from.open(:read), to.open(:read))
  (original, duplicate) = (tree.metadata_of(left), tree.metadata_of(right))
  is_same = are_alike(original, duplicate, :file)
    and original.size <= pace.max_small_file_bytes
    and @have_same_contents(left, right, original, duplicate)
    and have_same_attributes(left, right)
  if is_same { note_sharing(edit findings, from.name, original, duplicate) }
  is_same
}

// Returns whether `note_differences` would note nothing, apart from owners if they're ignored. It
// stops at the first difference, and doesn't look inside a folder. It may fail with NeedsTurn.
pub fn Comparer.is_same(
  edit self,
  from: Place,
  to: Place,
  original: Metadata,
  duplicate: Metadata,
  ignore_owners: Bool,
) -> Bool {
  claim if succeeds {
    result
      == if ignore_owners {
        are_same_but_for_owner(original, duplicate)
      } else {
        are_same(original, duplicate)
      }
  }

  @readings.fail_if_turn_needed(original, duplicate)
  if original.kind != duplicate.kind
      or original.mode != duplicate.mode
      or original.modified != duplicate.modified
      or not (ignore_owners or tree.has_same_owner(original, duplicate)) {
    return false
  }

  match original.kind {
    :file | :folder => {
      (left, right) = (from.open(:read), to.open(:read))
      (original.kind is :folder or @have_same_contents(left, right, original, duplicate))
        and have_same_attributes(left, right)
    }
    :link => have_same_target(from, to)
    :char_device | :block_device =>
      (original.major, original.minor) == (duplicate.major, duplicate.minor)
    :pipe | :socket | :unknown => true
  }
}

fn are_alike(original: Metadata, duplicate: Metadata, kind: FileKind) -> Bool {
  original.kind == kind
    and duplicate.kind == kind
    and original.mode == duplicate.mode
    and tree.has_same_owner(original, duplicate)
    and original.modified == duplicate.modified
}

fn Comparer.have_same_contents(
  edit self,
  left: OpenFile,
  right: OpenFile,
  original: Metadata,
  duplicate: Metadata,
) -> Bool {
  if not readings.may_come_again(original, duplicate) { return @read_both(left, right) }

  // These come from the open files, so they belong to these bytes even if a name was reused.
  files = tree.pair_of(tree.metadata_of(left), tree.metadata_of(right))
  if @readings.get(files) is some(reading) { return reading.are_same }
  are_same = @read_both(left, right)
  @readings.add(Reading { files, are_same })
  are_same
}

// Returns whether they have the same contents.
fn Comparer.read_both(edit self, left: OpenFile, right: OpenFile) -> Bool {
  var offset = 0
  loop {
    count = tree.read_at(left, offset, edit @source_buffer)
    copy_count = tree.read_at(right, offset, edit @copy_buffer)
    if @source_buffer[..count] != @copy_buffer[..copy_count] { return false }
    if count < @source_buffer.size { return true }
    offset += count
  }
}

fn have_same_attributes(left: OpenFile, right: OpenFile) -> Bool {
  attributes_of(left) == attributes_of(right)
}

fn have_same_target(from: Place, to: Place) -> Bool { from.link_target() == to.link_target() }

// The check of hard links hears of each name whose file has another name in either tree.
spec fn is_sharing_noted(
  findings: Findings,
  name: [u8],
  original: Metadata,
  duplicate: Metadata,
) -> Bool {
  original.kind is :folder
    or (original.links <= 1 and duplicate.links <= 1)
    or any noted in findings.shared {
      noted.0 == name
        and noted.1.original == FileKey { device: original.device, inode: original.inode }
        and noted.1.duplicate == FileKey { device: duplicate.device, inode: duplicate.inode }
    }
}

fn note(edit findings: Findings, aspect: Aspect, is_same: Bool) {
  if not is_same { findings.differences.push(:differs(aspect)) }
}

fn note_sharing(edit findings: Findings, name: [u8], original: Metadata, duplicate: Metadata) {
  if tree.has_other_names(original) or tree.has_other_names(duplicate) {
    findings.shared.push((name, tree.pair_of(original, duplicate)))
  }
}
