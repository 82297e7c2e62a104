// Tests of --update and --delete.
import file_details
import io
import sim
import unix
import server/scenarios { CommandResult, main_host, read_file, run_command, write_file }
import /src/generated { Twin, after_update, make_tree }
import /src/samples { by_path }
import ./machine {
  describe, differences, on_disk, paths_in, refusal, report_on, success, was_killed, with_machine,
  with_sample,
}

const last_update_operation = 500

// Gives each entry of `top` that isn't a folder another name in `snapshot`, as `cp -al` does.
fn make_snapshot(top: Path, snapshot: Path) {
  io.make_folders(snapshot)
  for name in io.list_names(top) {
    if file_details.metadata("{top}/{name}", false)?.kind == :folder {
      make_snapshot("{top}/{name}", "{snapshot}/{name}")
    } else {
      file_details.make_hard_link("{top}/{name}", "{snapshot}/{name}")
    }
  }
}

// Runs a scene in which "to" is an old copy of the sample, that needs each kind of change.
fn with_old_copy(scene: fn()) {
  with_sample(() => {
    expect run_command("from to").exit_code == 0
    on_disk(() => {
      io.save("to/plain", "old")
      io.save("to/three", "split")
      io.remove("to/empty")
      io.save("to/empty", "a file")
      io.remove("to/pipe")
      io.make_folders("to/pipe")
      make_snapshot("to", "snap")
    })

    scene()
  })
}

// Runs a scene in which "to/a" needs each kind of change, in it and in the folders below it.
fn with_busy_folder(scene: fn()) {
  with_machine(() => {
    for path in ["1", "2", "b/1", "b/2", "was_file/1", "was_folder"] {
      write_file("from/a/{path}", "new")
    }

    for path in ["1", "2", "b/1", "b/2", "was_file", "was_folder/1", "old/c/1", "old/c/2"] {
      write_file("to/a/{path}", "old")
    }

    for number in 0..2 {
      write_file("to/a/old/.manyhands-scratch-{number.hex(32)}", "")
    }

    on_disk(() => {
      io.make_folders("from/0")
      for name in 3..5 {
        file_details.make_hard_link("from/a/b/1", "from/a/b/{name}")
        file_details.make_hard_link("from/a/2", "from/0/{name}")
      }

      for top in ["from", "to"] { file_details.chmod("./{top}/a/b", 0o555) }
      file_details.chmod("to/a/old/c", 0o555)
    })

    scene()
  })
}

// Maps each path to its metadata, apart from the scratch file that a worker may be filling.
fn entries_below(top: Path) -> Map<Text, unix.Metadata> {
  var entries = Map<Text, unix.Metadata>()
  for path in paths_in(top) {
    if path.contains("/.manyhands-scratch-") and not path.contains("/old/") { continue }
    place: Path = if path == "." { top } else { top.inside(path[2..]) else panic("it's inside") }
    found = on_disk(() => file_details.metadata(place, false))
    entries[path] = found else panic("it was listed")
  }

  entries
}

test "a copy is made, kept and brought up to date, and only --delete removes" with scenarios {
  with_machine(() => {
    for (path, contents) in [
      ("v1/a.txt", "one\n"),
      ("v1/docs/b.txt", "two\n"),
      ("v1/old/x.txt", "x\n"),
      ("v1/old/y.txt", "y\n"),
      ("v2/a.txt", "ONE\n"),
      ("v2/docs/b.txt", "two, longer\n"),
      ("v2/docs/c.txt", "three\n"),
    ] {
      write_file(path, contents)
    }

    expect run_command("--update v1 copy") == success("7 copied, 0 kept, 0 removed, 0 failed", 7)
    expect run_command("--update v1 copy") == success("0 copied, 7 kept, 0 removed, 0 failed", 7)
    expect describe("copy") == describe("v1")
    expect run_command("--update v2 copy") == differences([
      "3 copied, 2 kept, 0 removed, 0 failed",
      "old: not in the source",
      "6 compared, 1 difference",
    ])
    expect describe("copy/old") == describe("v1/old")
    expect run_command("-j 1 --update --delete v2 copy")
      == success("0 copied, 5 kept, 3 removed, 0 failed", 5)
    expect describe("copy") == describe("v2")
  })
}

test "the names that the source lacks are listed in order, and escaped" with scenarios {
  with_machine(() => {
    write_file("from/a.txt", "a\n")
    for name in ["tab\there", "caf\u{e9}", `back\slash`, "Z"] { write_file("to/{name}", "") }
    expect run_command("--update from to") == differences([
      "1 copied, 1 kept, 0 removed, 0 failed",
      "Z: not in the source",
      `back\x5cslash: not in the source`,
      "caf\u{e9}: not in the source",
      `tab\x09here: not in the source`,
      "6 compared, 4 differences",
    ])
  })
}

test "nested folders that the source lacks are removed, and each entry is counted" with scenarios {
  with_machine(() => {
    write_file("from/a.txt", "a\n")
    for path in ["to/old/a/x", "to/old/a/y", "to/old/b/c/z"] { write_file(path, "old\n") }
    expect run_command("-j 4 --update --delete from to")
      == success("1 copied, 1 kept, 7 removed, 0 failed", 2)
    expect paths_in("to") == [".", "./a.txt"]
  })
}

test "a folder that holds anything only gives way with --delete" with scenarios {
  with_machine(() => {
    write_file("from/x", "a file\n")
    write_file("from/y/z.txt", "z\n")
    write_file("to/x/keep.txt", "mine\n")
    write_file("to/y", "was a file\n")
    expect run_command("--update from to") == CommandResult {
      exit_code: 1,
      stdout: "2 copied, 1 kept, 0 removed, 1 failed\nx: different kind\n4 compared, 1 difference\n",
      stderr: "manyhands: can't copy x: the folder isn't empty\n",
    }

    expect read_file("to/x/keep.txt") == "mine\n"
    expect run_command("--update --delete from to")
      == success("1 copied, 3 kept, 1 removed, 0 failed", 4)
    expect describe("to") == describe("from")
  })
}

test "an empty folder is filled, whatever its mode and owner, and through a link" with scenarios {
  (mode, user, name) = each((0, 0, "to"), (0o300, 0, "to"), (0o555, 0, "link"), (0o1777, 7, "link"))
  with_sample(() => {
    on_disk(() => {
      io.make_folders("to")
      file_details.make_symlink("to", "link")
      file_details.chown("to", user, none)
      file_details.chmod("to", mode)
    })

    expect run_command("--update from {name}")
      == success("10 copied, 1 kept, 0 removed, 0 failed", 11)
    expect describe("to") == describe("from")
  })
}

test "a file with another owner is only kept if owners are ignored" with scenarios {
  with_sample(() => {
    expect run_command("from to").exit_code == 0
    on_disk(() => for name in ["nothing", "empty"] { file_details.chown("to/{name}", 9, none) })
    expect run_command("--update --ignore-owners from to")
      == success("0 copied, 11 kept, 0 removed, 0 failed", 11)
    expect run_command("--compare-only from to")
      == differences(["nothing: different owner", "11 compared, 1 difference"])
    expect run_command("--update from to") == success("1 copied, 10 kept, 0 removed, 0 failed", 11)
  })
}

test "equal files that the source has apart are copied apart" with scenarios {
  with_machine(() => {
    for path in ["from/1/f", "from/2/f", "to/extra"] { write_file(path, "same\n") }
    write_file("to/1/f", "an older one\n")
    expect run_command("-j 4 --update from to") == differences([
      "3 copied, 2 kept, 0 removed, 0 failed",
      "extra: not in the source",
      "6 compared, 1 difference",
    ])
  })
}

test "an update harms nothing else, and with --delete leaves a faithful copy" (
  twins: List<Twin>,
  workers: u8,
) with scenarios {
  has_snapshot = each(false, true)
  with_machine(() => {
    on_disk(() => {
      make_tree("from", twins.map(twin => twin.seed))
      make_tree("to", twins.map(twin => twin.second()))
      if has_snapshot { make_snapshot("to", "snap") } else { io.make_folders("snap") }
    })

    (source, snapshot, had) = (describe("from"), describe("snap"), by_path(describe("to")))
    (wanted, expected) = (by_path(source), after_update(source, describe("to")))
    _ = run_command("-j {workers % 3 + 1} --update from to")
    has = by_path(describe("to"))
    expect had.all((path, details) => wanted.has(path) or has.get(path) == details)
    expect has.all((path, _) => wanted.has(path) or had.has(path))

    removed = had.count((path, _) => not wanted.has(path))
    result = run_command("-j {workers % 3 + 1} --update --delete from to")
    expect result.exit_code == Int(expected != source)
    expect result.stdout.contains(" {removed} removed, 0 failed")
    expect describe("to") == expected
    expect describe("from") == source and describe("snap") == snapshot

    report = report_on("to")
    expect run_command("--update from to").stdout
      == "0 copied, {source.size} kept, 0 removed, 0 failed\n{report}"
  })
}

test "an update that can't start changes nothing" with scenarios {
  with_sample(() => {
    write_file("to/y/z.txt", "z\n")
    on_disk(() => {
      file_details.make_symlink("to", "link-to")
      file_details.make_symlink("absent", "link-absent")
    })

    before = describe(".")
    in_source = refusal("the destination is the source, or is inside it")
    expect run_command("--update --delete to/y to")
      == refusal("the source is inside the destination")
    expect run_command("--update to/y link-to") == refusal("the source is inside the destination")
    expect run_command("--update to to/y") == in_source
    expect run_command("--update to link-to") == in_source
    expect run_command("--update to to/new") == refusal("the destination is inside the source")
    for options in ["--update", "--update --delete"] {
      expect run_command("{options} to from/plain") == refusal(`"from/plain": it isn't a folder`)
    }

    expect run_command("--update from link-absent") == refusal(`"link-absent": it isn't a folder`)
    for (command, reason) in [
      ("--delete from new", "--delete needs --update"),
      ("--update --compare-only from to", "--update can't be used with --compare-only"),
    ] {
      result = run_command(command)
      expect result.exit_code == 2 and result.stdout == "" and result.stderr.contains(reason)
    }

    expect describe(".") == before
  })
}

test "an update is refused on a disk that ignores modes" with scenarios {
  with_sample(() => {
    main_host().edit_disk(disk => { disk.fixed_mode = 0o755 })
    write_file("to/mine", "mine")
    before = describe("to")
    result = run_command("--update --delete from to")
    expect result.exit_code == 2 and result.stderr.contains("can't be made private")
    expect describe("to") == before
  })
}

test "an update finishes a copy, wherever that was killed" with scenarios {
  set_time_limit(120s)
  with_sample(() => {
    _ = simulate(only: [:process_crash], () => run_command("-j 2 from to"))
    expect run_command("--update from to").exit_code == 0 and describe("to") == describe("from")
  })
}

test "an update ends the same wherever it or a worker is killed" with scenarios {
  set_time_limit(120s)
  may_delete = each(false, true)
  command = if may_delete { "-j 2 --update --delete from to" } else { "-j 2 --update from to" }
  with_old_copy(() => {
    if may_delete {
      for path in ["to/pipe/inner", "to/old/inner"] { write_file(path, "") }
    }

    (source, snapshot) = (describe("from"), describe("snap"))
    var result = simulate(only: [:process_crash], () => run_command(command))
    if was_killed(result) { result = run_command(command) }
    expect result.exit_code == 0 and describe("to") == source
    expect describe("from") == source and describe("snap") == snapshot
  })
}

test "at each moment of an update, a name is whole and what's unfinished is private"
    with scenarios {
  set_time_limit(120s)
  operation = each(1..=last_update_operation)
  with_old_copy(() => {
    on_disk(() => file_details.chown("to", 7, none))
    (had, wanted) = (describe("to"), describe("from"))
    (result, seen) = sim.pause_at_file_operation(
      operation,
      1m,
      () => run_command("-j 2 --update from to"),
      _ => describe("to"),
    )

    expect result.exit_code == 0
    if operation == last_update_operation { expect seen is none }  // So no operation was left out.
    has = seen else return
    for path in ["./plain", "./three"] {
      expect [by_path(had).get(path), by_path(wanted).get(path)].has(by_path(has).get(path))
    }

    top = has[0].details
    is_private = top.kind is :folder and top.mode == 0o700 and top.user == 0
    expect is_private or has[1..] == had[1..] or has[1..] == wanted[1..]
  })
}

test "a folder that leaves the destination changes in one entry at most, whenever it leaves"
    with scenarios {
  set_time_limit(120s)
  (options, top, last) =
    each(("--update", "to", 700), ("--update --delete", "to", 750), ("--update", "new", 550))
  operation = each(1..=last)
  with_busy_folder(() => {
    (result, moved) = sim.pause_at_file_operation(
      operation,
      1m,
      () => run_command("-j 1 {options} from {top}"),
      _ => {
        on_disk(() => {
          if io.exists("./{top}/a") {
            io.rename("./{top}/a", "saved")
          } else {
            io.make_folders("saved")
          }
        })

        entries_below("saved")
      },
    )

    if operation == last { expect moved is none }  // So no operation was left out.
    had = moved else return
    has = entries_below("saved")
    changed = Set.of(had.keys() + has.keys()).filter(
      path => had.get(path).map(was => (was.inode, was.mode))
        != has.get(path).map(now => (now.inode, now.mode))
    )
    expect changed.size <= 1

    // Nor does a file that has left with its only name go on getting new ones.
    expect had.all((path, was) => changed.has(path) or was.links > 1 or has[path].links <= 2)
    expect paths_in("saved").size == has.size and result.exit_code is 0 | 1
  })
}
