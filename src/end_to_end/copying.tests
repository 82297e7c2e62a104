// Tests of a new copy.
import file_details
import io
import sim
import server/scenarios { CommandResult, main_host, read_file, run_command, write_file }
import /src/generated { Seed, make_tree }
import /src/main
import ./machine {
  describe, differences, on_disk, refusal, success, was_killed, with_machine, with_sample,
  with_workers,
}

const last_operation = 250

type Swap = rename | link | link_to_empty

// Moves `top` to "moved", and makes its path lead to `other`.
fn Swap.apply(self, top: Path, other: Path) {
  if io.exists(top) { io.rename(top, "moved") }
  if self is :rename { io.rename(other, top) } else { file_details.make_symlink(other, top) }
}

// The first worker dies, and by the time that the next one starts, "to" is another folder.
fn dies_at_first() -> u8 {
  if (io.exists("moved") catch e { panic("{e}") }) { return main.main() }
  io.rename("to", "moved") catch e { panic("{e}") }
  io.rename("other", "to") catch e { panic("{e}") }
  101
}

test "a plain tree is copied, compared and copied again, but never overwritten" with scenarios {
  with_machine(() => {
    write_file("team/a.txt", "one\n")
    write_file("team/docs/b.txt", "two\n")
    copied = CommandResult { stdout: "4 copied, 0 failed\n4 compared, 0 differences\n" }
    expect run_command("team copy") == copied
    expect run_command("--compare-only team copy")
      == CommandResult { stdout: "4 compared, 0 differences\n" }
    expect run_command("team copy") == refusal(`"copy": it already exists`)
    expect run_command("-j 1 --ignore-owners copy second") == copied
    expect run_command("team team/docs/inner") == refusal("the destination is inside the source")
    expect describe("copy") == describe("team") and describe("second") == describe("team")
  })
}

test "the copy is the same for any number of workers" with scenarios {
  workers = each(1, 2, 3, 50)
  with_sample(() => {
    before = describe("from")
    expect run_command("-j {workers} from to")
      == CommandResult { stdout: "11 copied, 0 failed\n11 compared, 0 differences\n" }
    expect describe("to") == before and describe("from") == before
  })
}

test "a generated tree is copied faithfully" (seeds: List<Seed>, workers: u8) with scenarios {
  with_machine(() => {
    on_disk(() => make_tree("from", seeds))
    expected = describe("from")
    expect run_command("-j {workers % 3 + 1} from to").stdout
      == "{expected.size} copied, 0 failed\n{expected.size} compared, 0 differences\n"
    expect describe("to") == expected
  })
}

test "a run that can't start changes nothing" with scenarios {
  with_sample(() => {
    write_file("taken/plain", "mine")
    before = describe(".")
    expect run_command("from taken") == refusal(`"taken": it already exists`)
    expect run_command("from .") == refusal(`".": it already exists`)
    expect run_command("from from/empty/to") == refusal("the destination is inside the source")
    expect run_command("absent to") == refusal(`"absent": no such file or folder`)
    expect run_command("from/plain to") == refusal(`"from/plain": it isn't a folder`)
    for (command, reason) in [("-j 0 from to", "at least 1"), ("from absent/to", "no such file")] {
      result = run_command(command)
      expect result.exit_code == 2 and result.stdout == "" and result.stderr.contains(reason)
    }

    expect describe(".") == before
  })
}

test "on a disk that fills up, success still means a faithful copy" with scenarios {
  free_bytes = each(0..=11)
  with_sample(() => {
    main_host().edit_disk(disk => { disk.free_bytes = free_bytes })
    result = run_command("from to")
    expect (result.exit_code == 0) == (describe("to") == describe("from"))
    expect result.exit_code == if free_bytes == 11 { 0 } else { 1 }
  })
}

test "batches grow while they're quick" with scenarios {
  with_sample(() => {
    for number in 0..30 { write_file("flat/{number}/file", "") }
    log = run_command("-v -j 1 flat to").stderr
    for size in [1, 2, 4, 8, 16] { expect log.contains("did {size} of {size} tasks") }
  })
}

test "the copy is the same wherever a worker is killed" with scenarios {
  with_sample(() => {
    result = simulate(only: [:process_crash], () => run_command("-j 2 from to"))
    if was_killed(result) { return }
    expect result.exit_code == 0 and describe("to") == describe("from")
  })
}

test "a run ends if its workers always die" with scenarios {
  with_workers(
    () => 101,
    () => {
      write_file("from/a", "")
      result = run_command("from to")
      expect result.exit_code == 1 and result.stderr.contains("can't copy .: 5 workers died on it")
    },
  )
}

test "a run ends if no worker can start" with scenarios {
  with_workers(
    () => 2,
    () => {
      write_file("from/a", "")
      result = run_command("from to")
      expect result.exit_code == 2 and result.stderr.contains("can't start a worker")
    },
  )
}

test "a folder that takes the destination's place is left alone" with scenarios {
  with_workers(
    () => dies_at_first(),
    () => {
      write_file("from/a", "new")
      write_file("other/mine", "mine")
      result = run_command("from to")
      expect read_file("to/mine") == "mine" and read_file("to/a") is none
      expect result.exit_code == 2
    },
  )
}

test "a run keeps to its two folders, whenever a path comes to lead elsewhere" with scenarios {
  set_time_limit(120s)
  (name, swap, operation) = (each("from", "to"), each(Swap.all), each(1..=last_operation))
  top: Path = "./{name}"
  other: Path = if swap is :link_to_empty { "empty" } else { "other" }
  with_machine(() => {
    for path in ["from/a/file", "from/b/file", "other/a/mine", "other/b/mine"] {
      write_file(path, "contents")
    }

    on_disk(() => io.make_folders("empty"))
    (source_tree, other_tree) = (describe("from"), describe(other))
    (result, change) = sim.pause_at_file_operation(
      operation,
      1m,
      () => run_command("-j 2 from to"),
      _ => on_disk(() => swap.apply(top, other)),
    )

    if operation == last_operation { expect change is none }  // So no operation was left out.
    if change is none { return }

    // The other folder is never changed, and is never compared with a copy of the first.
    expect describe(if swap is :rename { top } else { other }) == other_tree
    expect result.exit_code is 0 | 2

    // A copy that's reported whole is of one tree, and is in the folder that the run made.
    if not result.stdout.contains(" 0 failed") { return }
    if name == "to" {
      expect describe("moved") == source_tree
    } else {
      expect [source_tree, other_tree].has(describe("to"))
    }
  })
}
