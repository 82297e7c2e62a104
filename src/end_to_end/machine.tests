// The tests in this folder run the real main, and its workers, on a simulated machine.
import io
import unix
import server/scenarios { CommandResult, main_host }
import /src/main
import /src/plain_comparison { plain_report }
import /src/samples { Described }

// Runs a scene on a machine that has no files. `worker` runs in each process that main starts.
pub fn with_workers(worker: concurrent fn() -> u8, scene: fn()) {
  scenarios.run(main.main, autostart: false, other_programs: _ => worker(), scene)
}

pub fn with_machine(scene: fn()) { with_workers(() => main.main(), scene) }

// Runs a scene on a machine that has the sample tree in "from".
pub fn with_sample(scene: fn()) {
  with_machine(() => {
    on_disk(() => samples.make_sample("from"))
    scene()
  })
}

// Runs a step of the test itself, which looks at the machine's files or changes them.
pub fn on_disk<T>(step: fn() -> T fails io.Error) -> T {
  main_host().run_function(() => step() catch e { panic("{e}") })
}

pub fn describe(top: Path) -> List<Described> { on_disk(() => samples.describe(top)) }

pub fn paths_in(top: Path) -> List<Text> { describe(top).map(entry => entry.path) }

// Returns what the plain comparison says of `top`, as a copy of "from".
pub fn report_on(top: Path, patterns: [Text] = []) -> Text {
  on_disk(() => plain_report("from", top, patterns))
}

pub fn success(first_line: Str, compared: Int) -> CommandResult {
  CommandResult { stdout: "{first_line}\n{compared} compared, 0 differences\n" }
}

pub fn differences(lines: [Str]) -> CommandResult {
  CommandResult { exit_code: 1, stdout: "{lines.join("\n")}\n" }
}

pub fn refusal(message: Str) -> CommandResult {
  CommandResult { exit_code: 2, stderr: "manyhands: {message}\n" }
}

// A simulation may kill the coordinator too, and nothing takes over from that.
pub fn was_killed(result: CommandResult) -> Bool {
  result.exit_code == Int(unix.SignalKind.kill.exit_code())
}
