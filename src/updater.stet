// Carries out an update's tasks, inside a worker. A snapshot may share any of the destination's
// files, so none is ever changed. A new one is made under a scratch name, and then takes its place.
import file_details
import system { FsError, OpenFile }
import unix { Metadata }
import ./attributes
import ./changes { finish_or_remove, link, make_folder, make_private, remove, rename }
import ./comparer { Comparer, Pairing, is_listing_of, paired }
import ./copier { Copier, Refusal }
import ./exclusions { Exclusions }
import ./pace
import ./protocol {
  Child, CopyTask, Failure, FileKey, FilePair, Listing, Name, Reading, Removals, Survey, Turn,
  UpdateOutcome, UpdateReport, UpdateRules, UpdateTask, joined, path_below,
}
import ./readings { NeedsTurn, Reader }
import ./remover { Remover, remove_if_scratch }
import ./scratch
import ./top { Top }
import ./tree { Place, Tree, leads_to }

pub type Updater {
  source: Tree,
  destination: Tree,
  first_copies: Tree,  // The destination again, since a link needs two of its folders open.
  source_top: Metadata,
  destination_top: Metadata,
  exclusions: Exclusions,
  copier: Copier,
  comparer: Comparer,
  remover: Remover,
}

// What an entry other than a folder needs.
type Need =
  | nothing
  | verdict(FilePair)  // It's right, but only the coordinator knows of the files' other names.
  | shared(FileKey)    // The plan has to say whether it's copied or linked.
  | new_copy

pub fn Updater.open(source: Top, destination: Top, exclusions: Exclusions) -> Updater {
  (from, to) = (source.open_to_read(), destination.open_to_edit())
  Updater {
    source_top: file_details.metadata_of(from),
    destination_top: file_details.metadata_of(to),
    source: Tree(from.into_handle()),
    destination: Tree(to.into_handle()),
    first_copies: Tree(destination.open_to_edit().into_handle()),
    exclusions,
    copier: Copier.open(source, destination, exclusions),
    comparer: Comparer.open(source, destination, exclusions),
    remover: Remover.open(source, destination, exclusions),
  }
}

pub Updater is Reader {
  fn begin_task(edit self, turn: Turn?) { @comparer.begin_task(turn) }
  fn reading_of(self, files: FilePair) -> Reading? { @comparer.reading_of(files) }

  fn perform(edit self, task: UpdateTask) -> UpdateReport {
    var removals = Removals {}
    outcome = @attempt(task, edit removals) catch e {
      match e {
        FsError(reason) => :failed("{reason}")
        Refusal(refusal) => :failed(refusal.message)
        NeedsTurn(needed) => fail needed
      }
    }

    UpdateReport { outcome, removals }
  }
}

// Its claims are about the whole of any task, whichever steps that takes.
fn Updater.attempt(edit self, task: UpdateTask, edit removals: Removals) -> UpdateOutcome {
  // Nothing is written, or linked, under an entry's own name.
  claim before Copier.copy_entry(_, _, made, _) { is_draft(made.name) }
  claim before FileControl.link_in(first_folder, first_name, _, name) {
    is_draft(name)
      and task.step.action is :link_to(first)
      and leads_to(first, Place { folder: first_folder, name: first_name })
  }

  // A file with other names is only copied when the plan says so.
  claim before Copier.copy_entry(_, _, _, metadata) {
    metadata.links <= 1 or task.step.action is :copy_first
  }

  // Without leave to delete, only scratch files and the task's own name are ever removed.
  claim before FileControl.remove_in(folder, name) {
    task.rules.may_delete
      or scratch.is_scratch(name)
      or is_draft(name)
      or leads_to(task.step.path, Place { folder, name })
  }

  // A draft only takes a name once it's whole.
  claim before rename(draft, _) { is_made(draft) }

  from = @source.locate(task.step.path)
  if task.step.is_retry {
    _ = remove_if_scratch(draft_for(@destination.locate_afresh(task.step.path), task))
  }

  match task.step.action {
    :visit => @visit(from, task, edit removals)
    :copy_first => {
      to = @destination.locate_afresh(task.step.path)
      @replace_with_copy(from, to, from.metadata(), task, edit removals)
    }
    :link_to(first_path) => @replace_with_link(first_path, task, edit removals)
    :finalize => @finalize(from, task)
  }
}

spec fn is_draft(name: [u8]) -> Bool {
  any scratch.name_for returned made { made == name }
}

spec fn is_made(draft: Place) -> Bool {
  Copier.copy_entry(to: draft) returned _
    or make_folder(draft) returned _
    or any FileControl.link_in(_, _, folder, name) returned :done {
      draft == Place { folder, name }
    }
}

fn draft_for(to: Place, task: UpdateTask) -> Place {
  Place { folder: to.folder, name: scratch.name_for(task.run, task.id) }
}

// An entry's first task, which finds out what it needs.
fn Updater.visit(
  edit self,
  from: Place,
  task: UpdateTask,
  edit removals: Removals,
) -> UpdateOutcome {
  metadata = from.metadata()

  // A bind mount can put the destination inside the source, although their paths are apart.
  if metadata.is_same_file(@destination_top) { fail Refusal.own_output }
  if metadata.kind is :folder {
    folder = @destination.locate_afresh(task.step.path)
    return :folder(@update_folder(from, folder, metadata, task, edit removals))
  }

  match @need(from, @destination.locate(task.step.path), metadata, task.rules) {
    :nothing => :kept
    :verdict(files) => :same(files)
    :shared(file) => :shared(file)
    :new_copy => {
      to = @destination.locate_afresh(task.step.path)
      @replace_with_copy(from, to, metadata, task, edit removals)
    }
  }
}

fn Updater.replace_with_copy(
  edit self,
  from: Place,
  to: Place,
  metadata: Metadata,
  task: UpdateTask,
  edit removals: Removals,
) -> UpdateOutcome {
  draft = draft_for(to, task)
  @copier.copy_entry(from, draft, metadata)
  @put_in_place(draft, to, task, edit removals)
  :copied
}

fn Updater.replace_with_link(
  edit self,
  first_path: [u8],
  task: UpdateTask,
  edit removals: Removals,
) -> UpdateOutcome {
  to = @destination.locate_afresh(task.step.path)
  first = @first_copies.locate_afresh(first_path)

  // A dead worker may have got this far, and renaming a file over itself would leave the draft.
  if to.find() is some(found) and found.is_same_file(first.metadata()) { return :copied }
  draft = draft_for(to, task)
  link(first, draft)
  @put_in_place(draft, to, task, edit removals)
  :copied
}

// Gives a whole draft the task's own name, for which a folder has to go first.
fn Updater.put_in_place(
  edit self,
  draft: Place,
  to: Place,
  task: UpdateTask,
  edit removals: Removals,
) {
  finish_or_remove(draft, () => {
    if to.find()?.kind == :folder {
      @remover.remove_folder(task.step.path, task.rules.may_delete, edit removals)
    }

    rename(draft, to)
  })
}

fn Updater.need(edit self, from: Place, to: Place, original: Metadata, rules: UpdateRules) -> Need {
  // An entry may be kept exactly when it's found to be the same, and isn't the original itself.
  claim if succeeds {
    (result is :nothing | :verdict(_)) == Comparer.is_same(from: from, to: to) returned true
  }

  claim before Comparer.is_same(_, _, _, given, found, ignore_owners) {
    given == original and not found.is_same_file(given) and ignore_owners == rules.ignore_owners
  }

  claim Comparer.is_same called
    or not any Place.find returned some(found) { not found.is_same_file(original) }

  // A worker decides alone only where no other name is involved.
  claim if succeeds and result is :nothing | :new_copy { not tree.has_other_names(original) }
  claim if succeeds and result is :nothing {
    every Comparer.is_same(_, _, _, _, found, _) returned _ { not tree.has_other_names(found) }
  }

  if to.find() is some(found)
      and not found.is_same_file(original)
      and (@comparer.is_same(from, to, original, found, rules.ignore_owners) catch FsError(_) {
        false
      }) {
    if not tree.has_other_names(original) and not tree.has_other_names(found) { return :nothing }
    return :verdict(tree.pair_of(original, found))
  }

  if tree.has_other_names(original) { :shared(tree.key_of(original)) } else { :new_copy }
}

// Keeps or makes the folder, clears what the source lacks, and starts on the rest.
fn Updater.update_folder(
  edit self,
  from: Place,
  to: Place,
  metadata: Metadata,
  task: UpdateTask,
  edit removals: Removals,
) -> Survey {
  // Nothing changes until the original is listed, and only names that it lacks are cleared.
  claim before Updater.prepare_folder(_, _, _, _, _) { tree.entries_in returned _ }
  claim before paired(originals, _) {
    any Place.open(place, _) returned folder { place == from and is_listing_of(folder, originals) }
  }

  claim before Remover.clear(_, path, _, _) {
    any paired returned names {
      any name in names.extra { path == joined(task.step.path, name) }
    }
  }

  claim if succeeds and result.listing.stays_open {
    Copier.stays_open(metadata: metadata) returned true
  }

  // The steps below add up: each name that isn't excluded is dealt with once, and no other is.
  claim if succeeds {
    any paired returned names { name_count(result) == included_count(names, @exclusions) }
      and hands_back_none_of(@exclusions, result)
  }

  claim never uses Updater.update_if_simple except [Updater.update_entries]

  original = from.open(:read)
  entries = tree.entries_in(original)
  is_kept = @prepare_folder(original, metadata, to, task)
  duplicate = to.open(:read)

  // Excluded names are paired too, since one that the source has is never a scratch file's.
  pairing = paired(entries, tree.entries_in(duplicate))
  for name in pairing.extra {
    @remover.clear(path_below(task.step.path, name), task.rules.may_delete, edit removals)
  }

  listing = Listing { stays_open: @copier.stays_open(original, metadata) }
  var survey = Survey { is_kept, listing }
  names = @names_to_update(pairing, duplicate, task.step.path, edit survey)
  @update_entries(names, original, duplicate, task, edit survey)
  survey
}

// Returns the original's names, apart from those that are excluded, and those that it reports as
// taken by a name in another case.
fn Updater.names_to_update(
  self,
  take pairing: Pairing,
  duplicate: OpenFile,
  folder_path: [u8],
  edit survey: Survey,
) -> List<Name> {
  // Each name that the original lists is returned or reported once, unless it's excluded.
  claim name_count(survey) + result.size
    == name_count(old survey) + included_count(old pairing, @exclusions)
  claim every name in result { not @exclusions.covers(name) }
  claim survey.listing == old survey.listing

  both = @exclusions.filter(take pairing.both)
  var missing = take pairing.missing
  missing.retain(name => not @exclusions.has(name))

  // These two steps keep the proof of the count quick.
  prove both.size == (old pairing).both.count(entry => not @exclusions.covers(entry.name))
  prove missing.size == (old pairing).missing.count(name => not @exclusions.covers(name))

  var names = both.map(entry => entry.name)
  for index, name in take missing {
    invariant name_count(survey) + names.size == name_count(old survey) + both.size + index

    if survey.is_kept and is_taken_by_other_spelling(duplicate, name) {
      path = path_below(folder_path, name)
      survey.failures.push(Failure { path, reason: "{FsError.exists}" })
    } else {
      names.push(name)
    }
  }

  names
}

// A disk that ignores case may find an entry by a name that its folder doesn't list.
fn is_taken_by_other_spelling(folder: OpenFile, name: [u8]) -> Bool {
  (Place { folder: folder.id(), name }.find() catch _ { none }) is not none
}

// Updates the small entries among these while there's time, and hands back the rest.
fn Updater.update_entries(
  edit self,
  take names: List<Name>,
  original: OpenFile,
  duplicate: OpenFile,
  task: UpdateTask,
  edit survey: Survey,
) {
  proved require every name in names { not @exclusions.covers(name) }
  proved require survey.listing.rest.is_empty()

  // Each name is counted or handed back once.
  claim name_count(survey) == name_count(old survey) + (old names).size

  // An excluded name is neither updated here nor handed back.
  claim hands_back_none_of(@exclusions, survey)
  claim before Updater.update_if_simple(_, source, target, _, _) {
    source.name == target.name and not (old @exclusions).covers(target.name)
  }

  deadline = Clock.monotonic() + pace.max_folder_time
  for index, name in take names {
    invariant name_count(survey) == name_count(old survey) + index

    // One of the entries may be what killed the last worker, so on a retry each gets its own task.
    // That task also tries again after a failure here, and reports it.
    (source, target) =
      (Place { folder: original.id(), name }, Place { folder: duplicate.id(), name })
    is_handled = not task.step.is_retry
      and Clock.monotonic() < deadline
      and (@update_if_simple(source, target, task, edit survey) catch _ { false })
    if not is_handled { survey.listing.rest.push(Child { name }) }
  }
}

// How many of the original's names aren't excluded.
spec fn included_count(names: Pairing, exclusions: Exclusions) -> Int {
  names.both.count(entry => not exclusions.covers(entry.name))
    + names.missing.count(name => not exclusions.covers(name))
}

spec fn hands_back_none_of(exclusions: Exclusions, survey: Survey) -> Bool {
  every child in survey.listing.rest { not exclusions.covers(child.name) }
}

spec fn name_count(survey: Survey) -> Int {
  survey.listing.copied_count
    + survey.listing.rest.size
    + survey.kept_count
    + survey.same.size
    + survey.failures.size
}

// Leaves a folder in which entries come out as they would in a new one. Returns true if it's kept.
fn Updater.prepare_folder(
  self,
  original: OpenFile,
  metadata: Metadata,
  to: Place,
  task: UpdateTask,
) -> Bool {
  some(found) = to.find() else {
    make_folder(to)
    return false
  }

  if found.kind is not :folder {
    draft = draft_for(to, task)
    make_folder(draft)
    finish_or_remove(draft, () => {
      remove(to)
      rename(draft, to)
    })

    return false
  }

  // A bind mount can show the source's folders here, although the paths are apart.
  if found.is_same_file(metadata) or found.is_same_file(@source_top) { fail Refusal.own_input }

  // Most folders can stay as they are. A sticky one can't, since Stet restricts changes in it.
  is_ready = found.mode == metadata.mode
    and (found.mode & 0o1700) == 0o700
    and tree.has_same_owner(found, metadata)
    and not attributes.has_any_list(original)
    and not attributes.has_any_list(to.open(:read))
  if not is_ready {
    // The mode comes first, since a group may gain rights when an access list goes.
    make_private(to, found)
    attributes.clear_access_lists(to.open(:manage)) catch :denied {}
  }

  true
}

// Returns true if it has put the entry in the survey. It leaves out folders and large files.
fn Updater.update_if_simple(
  edit self,
  from: Place,
  to: Place,
  task: UpdateTask,
  edit survey: Survey,
) -> Bool {
  claim name_count(survey) == name_count(old survey) + if succeeds and result { 1 } else { 0 }
  claim every child in survey.listing.rest {
    child.name == from.name or (old survey).listing.rest.has(child)
  }

  metadata = from.metadata()
  if metadata.kind is :folder or metadata.size > pace.max_small_file_bytes { return false }
  match @need(from, to, metadata, task.rules) {
    :nothing => survey.kept_count += 1
    :verdict(files) => survey.same.push((from.name, files))
    :shared(file) => survey.listing.rest.push(Child { name: from.name, file })
    :new_copy => {
      target = @destination.locate_afresh(path_below(task.step.path, to.name))
      draft = draft_for(target, task)
      @copier.copy_entry(from, draft, metadata)
      finish_or_remove(draft, () => rename(draft, target))
      survey.listing.copied_count += 1
    }
  }

  true
}

fn Updater.finalize(edit self, from: Place, task: UpdateTask) -> UpdateOutcome {
  to = @destination.locate_afresh(task.step.path)
  found = to.metadata()
  if found.kind is not :folder { fail Refusal.replaced }
  if task.step.is_retry and (found.mode & 0o700) != 0o700 { make_private(to, found) }

  // A task that was given up may have left its draft.
  for entry in tree.entries_in(to.open(:read)) {
    if scratch.is_of_run(entry.name, task.run) {
      @remover.remove_draft(path_below(task.step.path, entry.name))
    }
  }

  if @is_folder_right(from, to, ignore_owners: false) { return :finalized }

  // This user can't set the time of someone else's folder, but it may be right already.
  if @copier.perform(CopyTask { ..task.step, is_retry: false }) is :failed(reason)
      and not @is_folder_right(from, to, ignore_owners: true) {
    return :failed(reason)
  }

  :finalized
}

fn Updater.is_folder_right(edit self, from: Place, to: Place, ignore_owners: Bool) -> Bool {
  @comparer.is_same(from, to, from.metadata(), to.metadata(), ignore_owners) catch FsError(_) {
    false
  }
}
