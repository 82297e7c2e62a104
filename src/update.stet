// Leads an update. A plan orders the work as it does a copy's, and this decides which shared files
// are kept, and counts what became of each entry.
import ./candidates { Candidate, Candidates }
import ./plan { Plan }
import ./protocol {
  Child, CopyOutcome, Failure, FileKey, Id, TreePath, UpdateOutcome, UpdateReport, UpdateRules,
  UpdateTask, Work, last_name, path_below,
}

pub type Update {
  pub readonly plan: Plan,
  pub readonly rules: UpdateRules,
  run: Size,
  candidates: Candidates,
  kept_folders: Set<Id> = Set(),  // These count once they're finalized, since that may still fail.
  pub readonly copied_count: Int = 0,
  pub readonly kept_count: Int = 0,
  pub readonly removed_count: Int = 0,
  pub readonly not_copied: List<Failure> = [],  // These are apart from the plan's.
  pub readonly not_removed: List<Failure> = [],
}
  claim every method { @rules == old @rules }

// `run` is a random number, for the names of scratch files.
pub fn Update.new(rules: UpdateRules, run: Size) -> Update {
  claim result.rules == rules

  Update { plan: Plan.new(is_postponing: true), rules, run, candidates: Candidates.new() }
}

// Call this once no task is left. Every name has been seen by then, so it can decide which to keep,
// and a shared file that has no kept copy won't get one.
pub fn Update.resume(edit self) {
  claim any Candidates.losers(names) returned lost {
    identical(names, old @candidates) and adopt_kept(names: names, losers: lost) called
  }

  names = replace(edit @candidates, Candidates.new())
  losers = names.losers()
  @kept_count += names.list.size - losers.size
  for index in losers {
    Candidate { folder, files } = names.list[index]
    @plan.add_late(folder, Child {
      name: last_name(names.path_list.get(index)),
      file: files.original,
    })
  }

  adopt_kept(edit @plan, names, losers, wanted: @plan.postponed_files())
  @plan.resume()
}

fn adopt_kept(edit plan: Plan, names: Candidates, losers: Set<Int>, wanted: Set<FileKey>) {
  // A file's other names are linked to a copy that was kept, and never to one that wasn't.
  claim before Plan.adopt(_, file, path) {
    any index in 0..names.list.size {
      not losers.has(index)
        and file == names.list[index].files.original
        and path == names.path_list.paths[index]
    }
  }

  claim every index, name in names.list {
    if wanted.has(name.files.original) and not losers.has(index) {
      Plan.adopt(file: name.files.original) called
    }
  }

  for index, name in names.list {
    if wanted.has(name.files.original) and not losers.has(index) {
      plan.adopt(name.files.original, names.path_list.get(index))
    }
  }
}

pub fn Update.is_finished(self) -> Bool { @plan.is_finished() }

pub Update is Work {
  spec fn has_ready(self) -> Bool { @plan.has_ready() }
  spec fn is_under_way(self, id: Id) -> Bool { @plan.is_under_way(id) }
  fn ready_count(self) -> Size { @plan.ready_count() }
  fn take_ready(edit self) -> Id? { @plan.take_ready() }

  fn task(self, id: Id, is_retry: Bool) -> UpdateTask {
    claim result.rules == @rules and result.step == @plan.task(id, is_retry)

    UpdateTask { step: @plan.task(id, is_retry), rules: @rules, run: @run, id }
  }

  fn record(edit self, id: Id, take outcome: UpdateReport) {
    // No failure is lost.
    claim @not_removed == old @not_removed + (old outcome).removals.failures
    claim if (old outcome).outcome is :folder(survey) {
      @not_copied == old @not_copied + survey.failures
    } else {
      @not_copied == old @not_copied
    }

    claim if (old outcome).outcome is :failed(reason) {
      Plan.record(id: id, outcome: :failed(reason)) returned _
    }

    @removed_count += outcome.removals.count
    @not_removed.append(take outcome.removals.failures)
    @gather_candidates(id, outcome.outcome)
    @count(id, outcome.outcome)
    @plan.record(id, for_plan(take outcome.outcome))
  }

  fn give_up(edit self, id: Id, reason: Str) { @plan.give_up(id, reason) }
}

// Notes each name that's right but shares a file. Its folder waits, since it may yet be replaced.
fn Update.gather_candidates(edit self, id: Id, outcome: UpdateOutcome) {
  if outcome is :same(files) {
    folder = @plan.folder_of(id)
    @candidates.add(@path_of(id), Candidate { folder, files })
    @plan.expect_late_names(folder)
  } else if outcome is :folder(survey) and not survey.same.is_empty() {
    folder_path = @path_of(id)
    for (name, files) in survey.same {
      @candidates.add(path_below(folder_path, name), Candidate { folder: id, files })
    }

    @plan.expect_late_names(id)
  }
}

fn Update.count(edit self, id: Id, outcome: UpdateOutcome) {
  match outcome {
    :copied => @copied_count += 1
    :kept => @kept_count += 1
    :finalized => if @kept_folders.swap_remove(id) { @kept_count += 1 } else { @copied_count += 1 }
    :folder(survey) => {
      if survey.is_kept { _ = @kept_folders.add(id) }
      @copied_count += survey.listing.copied_count
      @kept_count += survey.kept_count
      @not_copied.extend(survey.failures)
    }
    :same(_) | :shared(_) => {}  // These count later, once they're kept, copied or linked.
    :failed(_) => {}             // The plan keeps these.
  }
}

// Returns what the outcome means to the plan.
fn for_plan(take outcome: UpdateOutcome) -> CopyOutcome {
  // The plan hears what the worker said.
  claim if old outcome is :folder(survey) { result == :folder(survey.listing) }

  match take outcome {
    :copied | :kept | :finalized | :same(_) => :done
    :folder(survey) => :folder(take survey.listing)
    :shared(file) => :shared(file)
    :failed(reason) => :failed(reason)
  }
}

fn Update.path_of(self, id: Id) -> TreePath { @plan.task(id, is_retry: false).path }
