// The command line. The same program is the coordinator and, with --worker, each of its workers.
import cli
import exec { any_argument }
import io
import system { FsError }
import unix
import ./comparer { Comparer }
import ./comparison { Comparison, Mismatch }
import ./copier { Copier }
import ./destination { create_destination, take_over_destination }
import ./exclusions { Exclusions }
import ./plan { Plan }
import ./pool { WorkerCount }
import ./protocol {
  Answer, CompareTask, CopyOutcome, CopyTask, Failure, Findings, Request, UpdateReport, UpdateRules,
  UpdateTask, fatal_exit_code,
}
import ./readings
import ./report { Counts }
import ./sharing { has_broken_link }
import ./top { Top }
import ./update { Update }
import ./updater { Updater }
import ./worker
import ./writeback

// Copies the folder SOURCE to the new folder DESTINATION, with several worker processes, and then
// lists any differences between the two.
data Options {
  source: cli.File,
  destination: cli.File,
  workers: WorkerCount?,            // how many workers to run (default: one for each CPU)
  update: Bool,                     // make a DESTINATION that exists into what a new copy would be
  delete: Bool,                     // with --update, remove the names that the source lacks
  compare_only: Bool,               // copy nothing, and compare two folders that exist
  exclude: List<cli.AnyText>,       // leave out the names that match, where * is any bytes
  ignore_owners: Bool,              // don't count another owner or group as a difference
  verbose: Bool,                    // log the size and time of each batch
  worker: Role?,                    // for internal use: act as a worker
  source_identity: Text = "",       // for internal use: the folder that a worker expects at SOURCE
  destination_identity: Text = "",  // for internal use: the same for DESTINATION
}
  where update or not delete, "--delete needs --update",
    not (update and compare_only), "--update can't be used with --compare-only",
    exclude.all(pattern => not pattern.text().is_empty() and not pattern.text().has('/')),
    "--exclude takes a pattern for one name, which can't be empty or have a slash"

Options is cli.Cli {
  source as "SOURCE",
  destination as "DESTINATION",
  workers as "-j --workers N",
  exclude as "--exclude PATTERN",
  verbose as "-v --verbose"

  worker as "--worker"
}

type Role = copier | updater | comparer

fn worker_command(role: Role, source: Top, destination: Top, exclusions: Exclusions) -> Command {
  "/proc/self/exe --worker {any_argument(role.name)} --source-identity={any_argument(source.identity)} --destination-identity={any_argument(destination.identity)} --exclude={any_argument(exclusions.arguments())} -- {any_argument(source.path)} {any_argument(destination.path)}"
}

fn act_as_worker(role: Role, source: Top, destination: Top, exclusions: Exclusions) {
  match role {
    :copier => {
      var hand = Copier.open(source, destination, exclusions)
      worker.serve<Request<CopyTask>, Answer<CopyOutcome>>(
        request => :done(hand.perform(request.task), none)
      )
    }
    :updater => {
      var hand = Updater.open(source, destination, exclusions)
      worker.serve<Request<UpdateTask>, Answer<UpdateReport>>(
        request => readings.answer(edit hand, request)
      )
    }
    :comparer => {
      var hand = Comparer.open(source, destination, exclusions)
      worker.serve<Request<CompareTask>, Answer<Findings>>(
        request => readings.answer(edit hand, request)
      )
    }
  }
}

fn copy_tree(
  source: Top,
  destination: Top,
  exclusions: Exclusions,
  settings: pool.Settings,
) -> Counts {
  // The plan has settled every entry, and each that failed is counted.
  claim if succeeds {
    any Plan.is_finished(done) returned true { result.failed == done.failures.size }
  }

  // When the pool is done, every entry is settled.
  claim Plan.is_finished never returned false

  top = destination.open_to_edit()
  var work = Plan.new()
  command = worker_command(:copier, source, destination, exclusions)
  sync_failure = writeback.while_syncing(top, () => pool.run(edit work, command, settings))
  if not work.is_finished() { panic("an entry was never settled") }

  print_failures("copy", work.failures)
  finish_syncing(top, destination, exclusions, sync_failure)
  failed = work.failures.size
  Counts { copied: work.entry_count - failed, kept: 0, removed: 0, failed }
}

fn update_tree(
  source: Top,
  destination: Top,
  exclusions: Exclusions,
  settings: pool.Settings,
  rules: UpdateRules,
) -> Counts {
  // The plan has settled every entry, and each failure to copy or to remove is counted.
  claim if succeeds {
    any Update.is_finished(done) returned true {
      result.failed == done.plan.failures.size + done.not_copied.size + done.not_removed.size
    }
  }

  claim Update.is_finished never returned false
  claim before Update.new(given, _) { given == rules }

  top = destination.open_to_edit()
  var work = Update.new(rules, run: Random.below(1 << 56))
  command = worker_command(:updater, source, destination, exclusions)
  sync_failure = writeback.while_syncing(top, () => {
    pool.run(edit work, command, settings)
    work.resume()
    pool.run(edit work, command, settings)
  })

  if not work.is_finished() { panic("an entry was never settled") }

  not_copied = work.plan.failures + work.not_copied
  print_failures("copy", not_copied)
  print_failures("remove", work.not_removed)
  finish_syncing(top, destination, exclusions, sync_failure)
  Counts {
    copied: work.copied_count,
    kept: work.kept_count,
    removed: work.removed_count,
    failed: not_copied.size + work.not_removed.size,
  }
}

fn print_failures(verb: Str, failures: [Failure]) {
  for failure in failures.sorted_by(failure => failure.path[..]) {
    io.print_error("manyhands: can't {verb} {report.path_text(failure.path)}: {failure.reason}")
  }
}

fn finish_syncing(
  top: io.Folder,
  destination: Top,
  exclusions: Exclusions,
  earlier_failure: FsError?,
) {
  if earlier_failure is some(reason) { fail io.error(destination.path, reason) }
  writeback.sync_copy(top, exclusions)
}

fn walk(take work: Comparison, command: Command, settings: pool.Settings) -> Comparison {
  proved require work.is_new()
  claim if succeeds { result.keeps_names == work.keeps_names }

  pool.run(edit work, command, settings)
  work
}

fn print_mismatches(mismatches: [Mismatch]) {
  claim io.printed()
    == mismatches.flat_map(mismatch => report.mismatch_line(mismatch).bytes + ['\n'])

  for mismatch in mismatches { Console.print(report.mismatch_line(mismatch)) }
}

// Lists the differences, and returns whether there are none.
fn compare_trees(
  source: Top,
  destination: Top,
  exclusions: Exclusions,
  settings: pool.Settings,
  ignore_owners: Bool,
) -> Bool {
  // The trees are the same exactly when no worker of any walk found a difference or a broken link.
  claim if succeeds {
    walk returned _
      and result == every walk returned done {
        not has_broken_link(done.pairs)
          and not done.mismatches.any(mismatch => mismatch.counts(ignore_owners))
      }
  }

  // Each difference on the list is printed.
  claim if succeeds {
    any Comparison.into_mismatches returned listed {
      result == listed.is_empty() and print_mismatches(listed) returned _
    }
  }

  // A broken link leads to a walk that keeps names, and to a verdict that the trees differ.
  claim if succeeds {
    every walk returned done {
      if has_broken_link(done.pairs) {
        not result and any walk returned second { second.keeps_names }
      }
    }
  }

  // A top that can't be opened any more is reported once here, and not by each worker.
  _ = source.open_to_read()
  _ = destination.open_to_read()

  command = worker_command(:comparer, source, destination, exclusions)
  var work = walk(Comparison.new(), command, settings)
  if work.needs_names() { work = walk(Comparison.with_names(), command, settings) }
  entry_count = work.entry_count
  mismatches = work.into_mismatches(ignore_owners)
  print_mismatches(mismatches)
  Console.print("{entry_count} compared, {mismatches.size.with_noun("difference", "differences")}")
  mismatches.is_empty()
}

fn run(options: Options) -> u8 {
  // The exit code is 0 exactly when the comparison ran and found nothing, and no entry failed.
  claim if succeeds and options.worker is none {
    (result == 0)
      == (compare_trees returned true
        and (options.compare_only
          or any copy_tree returned counts { counts.failed == 0 }
          or any update_tree returned counts { counts.failed == 0 }))
  }

  claim if options.compare_only { create_destination never called and copy_tree never called }

  // A folder that exists is only changed, and its names only deleted, if the user asked for that.
  claim if options.compare_only or not options.update {
    take_over_destination never called and update_tree never called
  }

  claim before update_tree(_, _, _, _, rules) {
    rules.may_delete == options.delete and rules.ignore_owners == options.ignore_owners
  }

  // The copy or the update leaves out what the user asked it to, and so does the comparison.
  spec asked = Exclusions.of(options.exclude.map(pattern => pattern.text()))
  claim before copy_tree(_, _, given, _) { given == asked }
  claim before update_tree(_, _, given, _, _) { given == asked }
  claim before compare_trees(_, _, given, _, _) { given == asked }

  // Owners are only ignored if the user asked for that.
  claim before compare_trees(_, _, _, _, ignore_owners) { ignore_owners == options.ignore_owners }

  (from, to) = (options.source.path(), options.destination.path())
  exclusions = Exclusions.of(options.exclude.map(pattern => pattern.text()))
  if options.worker is some(role) {
    act_as_worker(
      role,
      Top { path: from, identity: options.source_identity },
      Top { path: to, identity: options.destination_identity },
      exclusions,
    )
    return 0
  }

  // Workers inherit this mask, so what they make has the mode that they ask for. Nobody else can
  // reach it while the top folder is private.
  _ = ProcessControl.umask(0)

  // These stay open until the run ends, as a Top needs.
  original = io.Folder.open_to_read(from).into_handle()
  has_old_copy = options.update and io.exists(to)
  duplicate = if options.compare_only {
    io.Folder.open_to_read(to).into_handle()
  } else if has_old_copy {
    take_over_destination(to, original)
  } else {
    create_destination(to, original)
  }

  (source, destination) = (Top.of(from, original), Top.of(to, duplicate))

  settings = pool.Settings {
    max_workers: options.workers else Process.cpu_count(),
    is_verbose: options.verbose,
  }

  var is_whole = true
  if not options.compare_only {
    counts = if has_old_copy {
      rules = UpdateRules { may_delete: options.delete, ignore_owners: options.ignore_owners }
      update_tree(source, destination, exclusions, settings, rules)
    } else {
      copy_tree(source, destination, exclusions, settings)
    }

    Console.print(
      if options.update { report.update_line(counts) } else { report.copy_line(counts) }
    )
    is_whole = counts.failed == 0
  }

  is_same = compare_trees(source, destination, exclusions, settings, options.ignore_owners)
  if is_whole and is_same { 0 } else { 1 }
}

fn main() -> u8 {
  claim after cli.read(_, _, _, _, _) returned _ { run called }

  // Once a run has begun, the exit code is its own, or 2 if it couldn't be carried out.
  claim if run called {
    if run returned _ { run returned result } else { result == 2 }
  }

  options = cli.read<Options>("manyhands") catch e { return cli.report(e) }
  run(options) catch e { io.report(fatal_exit_code, "manyhands: {e}") }
}
