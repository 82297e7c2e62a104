// Leads an update. A plan orders the work as it does a copy's, and this decides which shared files
// are kept, and counts what became of each entry.
import ./plan { Plan }
import ./protocol {
  Child, CopyOutcome, Failure, FilePair, Id, Listing, Survey, TreePath, UpdateOutcome, UpdateReport,
  UpdateRules, UpdateTask, Work, path_below,
}
import ./sharing { Matching, has_broken_link }

pub type Update {
  pub readonly plan: Plan,
  pub readonly rules: UpdateRules,
  run: Size,
  kept_files: Matching,
  kept_folders: Set<Id> = Set(),  // These count once they're finalized, since that may still fail.
  pub readonly copied_count: Int = 0,
  pub readonly kept_count: Int = 0,
  pub readonly removed_count: Int = 0,
  pub readonly not_copied: List<Failure> = [],  // These are apart from the plan's.
  pub readonly not_removed: List<Failure> = [],
}
  claim every method { @rules == old @rules }

// `run` is a random number, for the names of scratch files.
pub fn Update.new(rules: UpdateRules, run: Size) -> Update {
  claim result.rules == rules

  Update { plan: Plan.new(is_postponing: true), rules, run, kept_files: Matching.new() }
}

// Call this once no task is left. Every name has been seen by then, so a shared file that has no
// kept copy won't get one.
pub fn Update.resume(edit self) { @plan.resume() }

pub fn Update.is_finished(self) -> Bool { @plan.is_finished() }

pub Update is Work {
  spec fn has_ready(self) -> Bool { @plan.has_ready() }
  spec fn is_under_way(self, id: Id) -> Bool { @plan.is_under_way(id) }
  fn ready_count(self) -> Size { @plan.ready_count() }
  fn take_ready(edit self) -> Id? { @plan.take_ready() }

  fn task(self, id: Id, is_retry: Bool) -> UpdateTask {
    claim result.rules == @rules and result.step == @plan.task(id, is_retry)

    UpdateTask { step: @plan.task(id, is_retry), rules: @rules, run: @run, id }
  }

  fn record(edit self, id: Id, take outcome: UpdateReport) {
    // No failure is lost.
    claim @not_removed == old @not_removed + (old outcome).removals.failures
    claim if (old outcome).outcome is :folder(survey) {
      @not_copied == old @not_copied + survey.failures
    } else {
      @not_copied == old @not_copied
    }

    claim if (old outcome).outcome is :failed(reason) {
      Plan.record(id: id, outcome: :failed(reason)) returned _
    }

    @removed_count += outcome.removals.count
    @not_removed.append(take outcome.removals.failures)
    @plan.record(id, @count(id, take outcome.outcome))
  }

  fn give_up(edit self, id: Id, reason: Str) { @plan.give_up(id, reason) }
}

// Returns what the outcome means to the plan.
fn Update.count(edit self, id: Id, take outcome: UpdateOutcome) -> CopyOutcome {
  match take outcome {
    :copied => @copied_count += 1
    :kept => @kept_count += 1
    :finalized => if @kept_folders.swap_remove(id) { @kept_count += 1 } else { @copied_count += 1 }
    :same(files) => if not @keep(@path_of(id), files) { return :shared(files.original) }
    :shared(file) => return :shared(file)
    :folder(survey) => return :folder(@count_inside(id, survey))
    :failed(reason) => return :failed(reason)
  }

  :done
}

fn Update.count_inside(edit self, id: Id, take survey: Survey) -> Listing {
  // The plan hears what the worker said, and of the names that weren't kept.
  claim result.stays_open == (old survey).listing.stays_open
  claim (old survey).listing.rest.is_prefix_of(result.rest)

  if survey.is_kept { _ = @kept_folders.add(id) }
  @copied_count += survey.listing.copied_count
  @kept_count += survey.kept_count
  @not_copied.append(take survey.failures)
  var listing = take survey.listing
  folder = @path_of(id)
  for (name, files) in survey.same {
    if not @keep(path_below(folder, name), files) {
      listing.rest.push(Child { name, file: files.original })
    }
  }

  listing
}

fn Update.path_of(self, id: Id) -> TreePath { @plan.task(id, is_retry: false).path }

// Keeps a name that's right, unless a name that was kept before shares just one of its two files.
fn Update.keep(edit self, path: [u8], files: FilePair) -> Bool {
  claim result == not has_broken_link(old @kept_files.accepted + [files])
  claim @kept_files.accepted == old @kept_files.accepted + if result { [files] } else { [] }

  // The file's other names are linked to a copy that was kept, and never to one that wasn't.
  claim result == Plan.adopt called
  claim before Plan.adopt(_, file, adopted) { file == files.original and adopted == path }

  if not @kept_files.add(files) { return false }
  @plan.adopt(files.original, path)
  @kept_count += 1
  true
}
