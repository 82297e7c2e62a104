// Leads the closing comparison. It walks both trees afresh, and trusts nothing that the copy said.
import ./protocol {
  CompareTask, Difference, FilePair, Findings, Id, TreePath, Work, joined, path_below,
}
import ./sharing { Matching, has_broken_link, separated_names }

pub data Mismatch { path: TreePath, difference: Difference }

type SharedName { path: TreePath, files: FilePair }

// The names of all the shared files take much memory, and are only needed to report a broken link.
type Links = matching(Matching) | named(List<SharedName>) | broken

pub type Comparison {
  unexamined: List<TreePath>,
  under_way: Map<Id, TreePath> = Map(),
  pub readonly entry_count: Int = 0,
  pub readonly mismatches: List<Mismatch> = [],
  links: Links,
  pub readonly keeps_names: Bool = false,
  pub readonly pairs: ProofOnly<List<FilePair>> = proof_only([]),  // All that workers reported.
}
  // The check of links has heard of every pair, and stops exactly at a broken link.
  claim match @links {
    :matching(matching) => matching.accepted == @pairs
    :named(names) => names.map(name => name.files) == @pairs
    :broken => has_broken_link(@pairs)
  }
  claim @keeps_names == (@links is :named(_))
  claim every id, _ in @under_way { id <= @entry_count }
  // What workers report is kept, and nothing else is.
  claim every method except [record, give_up, add_findings, add_shared_name] {
    @mismatches == old @mismatches and @pairs == old @pairs
  }

// It has found nothing yet, and starts at the top.
pub spec fn Comparison.is_new(self) -> Bool {
  @unexamined == [[]] and @under_way.is_empty() and @mismatches.is_empty() and @pairs.is_empty()
}

// This kind stops at a broken link, and then `needs_names` is true.
pub fn Comparison.new() -> Comparison {
  claim not result.keeps_names and result.is_new()

  Comparison { unexamined: [[]], links: :matching(Matching.new()) }
}

// This kind is for naming a broken link that the other has found.
pub fn Comparison.with_names() -> Comparison {
  claim result.keeps_names and result.is_new()

  Comparison { unexamined: [[]], links: :named([]), keeps_names: true }
}

pub fn Comparison.needs_names(self) -> Bool {
  claim @keeps_names or result == has_broken_link(@pairs)

  @links is :broken
}

pub Comparison is Work {
  spec fn has_ready(self) -> Bool { not @unexamined.is_empty() }
  spec fn is_under_way(self, id: Id) -> Bool { @under_way.has(id) }
  fn ready_count(self) -> Size { @unexamined.size }

  fn take_ready(edit self) -> Id? {
    // A path only leaves the queue to be under way, and displaces no other.
    claim if result is some(id) {
      not (old @under_way).has(id) and old @unexamined == @unexamined + [@under_way[id]]
    } else {
      (old @unexamined).is_empty()
    }

    claim every other: Id {
      result == other or @under_way.get(other) == (old @under_way).get(other)
    }

    path = try @unexamined.pop()
    @entry_count += 1
    @under_way[@entry_count] = path
    @entry_count
  }

  fn task(self, id: Id, is_retry: Bool) -> CompareTask {
    claim result.path == @under_way[id]

    CompareTask { path: @under_way[id], is_retry }
  }

  fn record(edit self, id: Id, take outcome: Findings) {
    claim Comparison.add_findings(id: id, findings: outcome) returned _

    @add_findings(id, outcome)
  }

  fn give_up(edit self, id: Id, reason: Str) {
    claim @mismatches.last()?.difference is some(:unreadable(_))

    @add_findings(id, Findings { differences: [:unreadable(reason)] })
  }
}

fn Comparison.add_findings(edit self, id: Id, findings: Findings) {
  claim @pairs == old @pairs + findings.shared.map(shared => shared.1)

  // Each difference is kept, with the path of its entry.
  spec examined = (old @under_way)[id]
  claim @mismatches
    == old @mismatches
      + findings.differences.map(difference => Mismatch { path: examined, difference })
      + findings.missing.map(name => Mismatch {
        path: joined(examined, name),
        difference: :missing,
      })
      + findings.extra.map(name => Mismatch { path: joined(examined, name), difference: :extra })

  // Each name that's handed back gets a task, unless a second walk has to start over.
  claim @needs_names()
    or @unexamined == old @unexamined + findings.names.map(name => joined(examined, name))
  claim every other: Id {
    other == id or @under_way.get(other) == (old @under_way).get(other)
  }

  path = @under_way.swap_remove(id) else panic("an entry is examined once")
  for name in findings.names { @unexamined.push(path_below(path, name)) }
  for difference in findings.differences { @mismatches.push(Mismatch { path, difference }) }
  for name in findings.missing {
    @mismatches.push(Mismatch { path: path_below(path, name), difference: :missing })
  }

  for name in findings.extra {
    @mismatches.push(Mismatch { path: path_below(path, name), difference: :extra })
  }

  @entry_count += findings.same_count + findings.missing.size + findings.extra.size
  for (name, files) in findings.shared { @add_shared_name(path, name, files) }
  if @needs_names() { @unexamined.clear() }
}

fn Comparison.add_shared_name(edit self, entry: [u8], name: [u8], files: FilePair) {
  claim @pairs == old @pairs + [files]

  @pairs = proof_only(@pairs + [files])
  if edit @links is :named(names) {
    path: TreePath = if name.is_empty() { entry } else { path_below(entry, name) }
    names.push(SharedName { path, files })
  } else if edit @links is :matching(matching) and not matching.add(files) {
    @links = :broken
  }
}

pub spec fn Mismatch.counts(self, ignore_owners: Bool) -> Bool {
  not ignore_owners or @difference != :differs(:owner)
}

// They're sorted by path, so that the list is the same for any number of workers.
pub fn Comparison.into_mismatches(take self, ignore_owners: Bool) -> List<Mismatch> {
  require @unexamined.is_empty() and @under_way.is_empty() and not @needs_names()

  // Each difference that a worker found is listed, and a first walk lists nothing else.
  claim every mismatch in @mismatches { result.has(mismatch) == mismatch.counts(ignore_owners) }
  claim @keeps_names or every mismatch in result { @mismatches.has(mismatch) }

  // A second walk never ends with nothing to list.
  claim if @keeps_names { not result.is_empty() }

  // A broken link among the names that it heard of is listed.
  claim if has_broken_link(@pairs) { result.any(mismatch => is_about_links(mismatch)) }

  var mismatches = take @mismatches
  if ignore_owners {
    mismatches.retain(mismatch => mismatch.difference is not :differs(:owner))
  }

  if take @links is :named(names) {
    broken = sharing_mismatches(names)

    // The trees have changed since the first walk, or a name couldn't be read this time.
    if broken.is_empty() {
      mismatches.push(Mismatch {
        path: [],
        difference: :unreadable("a broken hard link wasn't found again"),
      })
    }

    mismatches.append(broken)
  }

  mismatches.sort_by(mismatch => mismatch.path[..])
  mismatches
}

pub spec fn is_about_links(mismatch: Mismatch) -> Bool {
  mismatch.difference is :split_from(_) | :joined_to(_)
}

fn sharing_mismatches(take names: List<SharedName>) -> List<Mismatch> {
  claim result.is_empty() == not has_broken_link(names.map(name => name.files))
  claim every mismatch in result { is_about_links(mismatch) }

  names.sort_by(name => name.path[..])
  originals = names.map(name => name.files.original)
  duplicates = names.map(name => name.files.duplicate)
  var mismatches = List<Mismatch>()
  for (name, first) in separated_names(originals, duplicates) {
    mismatches.push(Mismatch { path: names[name].path, difference: :split_from(names[first].path) })
  }

  for (name, first) in separated_names(duplicates, originals) {
    mismatches.push(Mismatch { path: names[name].path, difference: :joined_to(names[first].path) })
  }

  mismatches
}
