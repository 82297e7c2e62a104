// The command line. The same program is the coordinator and, with --worker, each of its workers.
import cli
import exec { any_argument }
import io
import printf
import system
import unix
import ./copier { Copier }
import ./destination { create_destination }
import ./plan { Plan }
import ./pool { WorkerCount }
import ./protocol { CopyOutcome, CopyTask, fatal_exit_code }
import ./worker

// Copies the folder SOURCE to the new folder DESTINATION, with several worker processes.
data Options {
  source: cli.File,
  destination: cli.File,
  workers: WorkerCount?,  // how many workers to run (default: one for each CPU)
  verbose: Bool,          // log the size and time of each batch
  worker: Role?,          // for internal use: act as a worker
}

Options is cli.Cli {
  source as "SOURCE",
  destination as "DESTINATION",
  workers as "-j --workers N",
  verbose as "-v --verbose"

  worker as "--worker"
}

type Role = copier

// Returns whether every entry was copied.
fn copy_tree(source: Path, destination: Path, settings: pool.Settings) -> Bool {
  top = create_destination(destination, io.Folder.open_to_read(source))
  var order = Plan.new()
  pool.run(
    edit order,
    "/proc/self/exe --worker copier -- {any_argument(source)} {any_argument(destination)}",
    settings,
  )
  if not order.is_finished() { panic("an entry was never settled") }

  for failure in order.failures.sorted_by(failure => failure.path[..]) {
    io.print_error("manyhands: can't copy {shown(failure.path)}: {failure.reason}")
  }

  top.sync_tree()
  Console.print("{order.entry_count - order.failures.size} copied, {order.failures.size} failed")
  order.failures.is_empty()
}

fn shown(path: [u8]) -> Text {
  if path.is_empty() { "." } else { printf.replace_control_chars(system.decode_file_name(path)) }
}

fn run(options: Options) -> u8 {
  source = options.source.path()
  destination = options.destination.path()
  if options.worker is some(:copier) {
    var hand = Copier.open(source, destination)
    worker.serve<CopyTask, CopyOutcome>(task => hand.perform(task))
    return 0
  }

  settings = pool.Settings {
    max_workers: options.workers else Process.cpu_count(),
    is_verbose: options.verbose,
  }

  if copy_tree(source, destination, settings) { 0 } else { 1 }
}

fn main() -> u8 {
  options = cli.read<Options>("manyhands") catch e { return cli.report(e) }
  run(options) catch e { io.report(fatal_exit_code, "manyhands: {e}") }
}
