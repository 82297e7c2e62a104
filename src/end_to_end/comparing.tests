// Tests of the comparison.
import file_details
import io
import server/scenarios { main_host, run_command, write_file }
import /src/generated { Twin, make_tree }
import /src/pace
import /src/samples
import ./machine { differences, on_disk, report_on, was_killed, with_machine, with_sample }

// Runs a scene in which each tree has one large file with four names. The copy's ends as given.
fn with_large_shared_file(ending: Str, scene: fn()) {
  with_machine(() => {
    for (top, last) in [("from", "a"), ("to", ending)] {
      write_file("{top}/0", concat([List.filled(pace.max_small_file_bytes, u8(1)), last]))
      on_disk(() => {
        for name in 1..4 { file_details.make_hard_link("./{top}/0", "./{top}/{name}") }
        samples.set_time("./{top}/0", 1000)
        samples.set_time("./{top}", 1000)
      })
    }

    scene()
  })
}

test "the comparison lists each kind of difference" with scenarios {
  workers = each(1, 4)
  with_sample(() => {
    expect run_command("from to").exit_code == 0
    on_disk(() => {
      io.open_to_write("to/plain").write_at(4, "t")
      samples.set_time("to/plain", 1000)
      file_details.chmod("to/plain", 0o751)
      file_details.chmod("to/empty", 0)
      file_details.chown("to/locked/inner", none, 9)
      io.rename("to/pipe", "to/nothing")
      io.remove("to/link")
      file_details.make_symlink("other", "to/link")
      io.make_folders("to/new\nfolder/below")
    })

    expect run_command("--compare-only -j {workers} from to") == differences([
      ".: different time",
      "empty: different mode",
      "empty: can't be compared: access is denied",
      "link: different time",
      "link: different target",
      "locked/inner: different owner",
      `new\x0afolder: not in the source`,
      "nothing: different kind",
      "pipe: missing from the copy",
      "plain: different mode",
      "plain: different contents",
      "12 compared, 11 differences",
    ])
  })
}

test "owners can be left out of the comparison" with scenarios {
  with_sample(() => {
    expect run_command("from to").exit_code == 0
    on_disk(() => file_details.chown("to/nothing", 9, none))
    expect run_command("--compare-only from to").exit_code == 1
    expect run_command("--compare-only --ignore-owners from to").exit_code == 0
  })
}

test "a name in another case is listed, although the disk finds it" with scenarios {
  with_sample(() => {
    main_host().edit_disk(disk => { disk.ignores_case = true })
    expect run_command("from to").exit_code == 0
    on_disk(() => {
      io.rename("to/plain", "to/aside")
      io.rename("to/aside", "to/PLAIN")
      samples.set_time("to", 3000)
    })

    expect run_command("--compare-only from to") == differences([
      "PLAIN: not in the source",
      "plain: missing from the copy",
      "12 compared, 2 differences",
    ])
  })
}

test "the comparison notices names that share the wrong file" with scenarios {
  workers = each(1, 4)
  with_sample(() => {
    on_disk(
      () => for (top, shared) in [("left", "a"), ("right", "b")] {
        io.make_folders("./{top}")
        for name in ["a", "b"] {
          io.save("./{top}/{name}", "same")
          samples.set_time("./{top}/{name}", 1000)
        }

        file_details.make_hard_link("./{top}/{shared}", "./{top}/c")
        samples.set_time("./{top}", 1000)
      }
    )

    expect run_command("--compare-only -j {workers} left right") == differences([
      "c: shares a file with a only in the source",
      "c: shares a file with b only in the copy",
      "4 compared, 2 differences",
    ])
  })
}

test "each name of a large file that can't be read is listed" with scenarios {
  with_large_shared_file("a", () => {
    on_disk(() => for top in ["from", "to"] { file_details.chmod("./{top}/0", 0) })
    expect run_command("-j {each(1, 3)} --compare-only from to") == differences([
      "0: can't be compared: access is denied",
      "1: can't be compared: access is denied",
      "2: can't be compared: access is denied",
      "3: can't be compared: access is denied",
      "5 compared, 4 differences",
    ])
  })
}

test "the comparison agrees with the plain one" (twins: List<Twin>, workers: u8) with scenarios {
  ignores_case = each(false, true)
  with_machine(() => {
    main_host().edit_disk(disk => { disk.ignores_case = ignores_case })
    on_disk(() => {
      make_tree("from", twins.map(twin => twin.seed))
      make_tree("to", twins.map(twin => twin.second()))
    })

    expected = report_on("to")
    result = run_command("--compare-only -j {workers % 3 + 1} from to")
    expect result.stdout == expected
    expect result.exit_code == if expected.ends_with(" 0 differences\n") { 0 } else { 1 }
  })
}

test "a difference is listed wherever a comparer is killed" with scenarios {
  with_sample(() => {
    expect run_command("from to").exit_code == 0

    // This breaks a link, so that there are two walks.
    on_disk(() => {
      io.save("to/three", "shared")
      file_details.chmod("to/nothing", 0o751)
    })

    expected = report_on("to")
    expect expected.contains("three: shares a file with locked/inner/one only in the source")
    result = simulate(only: [:process_crash], () => run_command("--compare-only -j 2 from to"))
    if was_killed(result) { return }
    expect result.exit_code == 1 and result.stdout == expected
  })
}

test "each name of a large file is listed and updated, wherever its reader is killed"
    with scenarios {
  set_time_limit(120s)
  (ending, option) = (each("a", "b"), each("--compare-only", "--update"))
  with_large_shared_file(ending, () => {
    listed = report_on("to")
    result = simulate(only: [:process_crash], () => run_command("-j 2 {option} from to"))
    if was_killed(result) { return }
    if option == "--compare-only" {
      expect result.stdout == listed
    } else {
      expect result.exit_code == 0 and report_on("to") == "5 compared, 0 differences\n"
    }
  })
}
