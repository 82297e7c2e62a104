// Tests of --exclude, in each kind of run.
import file_details
import server/scenarios { CommandResult, read_file, run_command, write_file }
import /src/generated { Twin, after_update, make_tree }
import /src/plain_comparison { is_excluded }
import /src/samples { by_path }
import ./machine {
  describe, differences, on_disk, paths_in, report_on, success, was_killed, with_machine,
}

// These match some of the generated names, and the last matches scratch files.
const some_patterns: List<Text> = ["*E", "1*", "*e*", "2e", "*\u{e9}", ".*"]

fn mode_of(path: Path) -> Int? { on_disk(() => file_details.metadata(path, false)?.mode) }

test "excluded names are neither copied nor compared" with scenarios {
  with_machine(() => {
    for (path, contents) in [
      ("from/a.txt", "a\n"),
      ("from/a.tmp", "t\n"),
      ("from/.tmp", "t\n"),
      ("from/cache/x.txt", "x\n"),
      ("from/docs/cache", "a file\n"),
      ("from/docs/caches", "kept\n"),
      ("from/docs/b.txt", "b\n"),
      ("from/docs/b.tmp.txt", "kept\n"),
    ] {
      write_file(path, contents)
    }

    expect run_command("--exclude cache --exclude *.tmp from copy")
      == success("6 copied, 0 failed", 6)
    expect paths_in("copy")
      == [".", "./a.txt", "./docs", "./docs/b.tmp.txt", "./docs/b.txt", "./docs/caches"]
    expect run_command("--compare-only from copy") == differences([
      ".tmp: missing from the copy",
      "a.tmp: missing from the copy",
      "cache: missing from the copy",
      "docs/cache: missing from the copy",
      "10 compared, 4 differences",
    ])

    options = "--exclude c*c*e --exclude .* --exclude A.TMP --exclude ?.tmp"
    expect run_command("--compare-only {options} from copy")
      == differences(["a.tmp: missing from the copy", "7 compared, 1 difference"])
  })
}

test "the top is never excluded, and a pattern has to be for one name" with scenarios {
  with_machine(() => {
    write_file("from/a.txt", "a\n")
    write_file("from/docs/b.txt", "b\n")
    expect run_command("--exclude * from copy") == success("1 copied, 0 failed", 1)
    expect paths_in("copy") == ["."]
    expect run_command("--update --exclude * from copy")
      == success("0 copied, 1 kept, 0 removed, 0 failed", 1)

    before = describe(".")
    for options in ["--exclude docs/b.txt", "--exclude a --exclude docs/", "--exclude="] {
      for operands in ["from other", "--update from copy", "--compare-only from copy"] {
        result = run_command("{options} {operands}")
        expect result.exit_code == 2 and result.stdout == "" and result.stderr.contains("--exclude")
      }
    }

    expect describe(".") == before
  })
}

test "a pattern may begin with a dash" with scenarios {
  with_machine(() => {
    for name in ["-v", "--old", "a"] { write_file("from/{name}", "") }
    expect run_command("--exclude -v --exclude --* from to") == success("2 copied, 0 failed", 2)
    expect paths_in("to") == [".", "./a"]
  })
}

test "an update leaves excluded entries alone, even with --delete" with scenarios {
  with_machine(() => {
    for (path, contents) in [
      ("from/a.txt", "new\n"),
      ("from/site.conf", "theirs\n"),
      ("to/a.txt", "the old one\n"),
      ("to/site.conf", "mine\n"),
      ("to/lost+found/f", "found\n"),
      ("to/old.txt", "old\n"),
    ] {
      write_file(path, contents)
    }

    expect run_command("--update --delete --exclude lost+found --exclude *.conf from to")
      == success("1 copied, 1 kept, 1 removed, 0 failed", 2)
    expect read_file("to/site.conf") == "mine\n" and read_file("to/lost+found/f") == "found\n"
    expect run_command("--update from to") == differences([
      "1 copied, 2 kept, 0 removed, 0 failed",
      "lost+found: not in the source",
      "4 compared, 1 difference",
    ])
  })
}

test "an excluded cache is left alone, and isn't counted" with scenarios {
  with_machine(() => {
    write_file("from/a", "a\n")
    write_file("to/cache/f", "cached\n")
    write_file("to/cache/cur/g", "g\n")
    expect run_command("--update --exclude cache from to")
      == success("1 copied, 1 kept, 0 removed, 0 failed", 2)
    expect run_command("-j 4 --update --delete --exclude cache from to")
      == success("0 copied, 2 kept, 0 removed, 0 failed", 2)
    expect read_file("to/cache/f") == "cached\n"
  })
}

test "a folder that holds an excluded entry stays, and counts as failed" with scenarios {
  with_machine(() => {
    write_file("from/a.txt", "a\n")
    write_file("to/old/keep.conf", "mine\n")
    write_file("to/old/x.txt", "x\n")
    expect run_command("-j 1 --update --delete --exclude *.conf from to") == CommandResult {
      exit_code: 1,
      stdout: "1 copied, 1 kept, 1 removed, 1 failed\nold: not in the source\n3 compared, 1 difference\n",
      stderr: "manyhands: can't remove old: the folder isn't empty\n",
    }

    expect paths_in("to/old") == [".", "./keep.conf"]
  })
}

test "a folder that stays for an excluded entry keeps its mode" with scenarios {
  with_machine(() => {
    write_file("from/a.txt", "a\n")
    write_file("to/run/app.sock", "s\n")
    write_file("to/etc/site.conf", "mine\n")
    on_disk(() => {
      file_details.chmod("to/run", 0o1777)
      file_details.chmod("to/etc", 0o555)
    })

    expect run_command("--update --delete --exclude *.sock --exclude *.conf from to")
      == CommandResult {
        ..differences([
          "1 copied, 1 kept, 0 removed, 2 failed",
          "etc: not in the source",
          "run: not in the source",
          "4 compared, 2 differences",
        ]),
        stderr: "manyhands: can't remove etc: the folder isn't empty\nmanyhands: can't remove run: the folder isn't empty\n",
      }

    expect read_file("to/run/app.sock") == "s\n" and read_file("to/etc/site.conf") == "mine\n"
    expect mode_of("to/run") == 0o1777 and mode_of("to/etc") == 0o555
  })
}

test "a folder that can't give way to a file keeps its mode" with scenarios {
  with_machine(() => {
    write_file("from/etc", "a file\n")
    write_file("to/etc/x", "x\n")
    write_file("to/etc/site.conf", "mine\n")
    on_disk(() => file_details.chmod("to/etc", 0o555))
    expect run_command("--update --delete --exclude *.conf from to") == CommandResult {
      exit_code: 1,
      stdout: "0 copied, 1 kept, 1 removed, 1 failed\netc: different kind\n2 compared, 1 difference\n",
      stderr: "manyhands: can't copy etc: the folder isn't empty\n",
    }

    expect paths_in("to/etc") == [".", "./site.conf"] and mode_of("to/etc") == 0o555
  })
}

test "just what's excluded is left out, and left alone" (
  twins: List<Twin>,
  choices: List<u8>,
  workers: u8,
) with scenarios {
  patterns = choices.first_items(2).map(choice => some_patterns[Int(choice) % some_patterns.size])
  options = "-j {workers % 3 + 1}{patterns.map(pattern => " --exclude {pattern}").join("")}"
  with_machine(() => {
    on_disk(() => {
      make_tree("from", twins.map(twin => twin.seed))
      make_tree("to", twins.map(twin => twin.second()))
    })

    (source, had) = (describe("from"), by_path(describe("to")))
    wanted = paths_in("from").filter(path => not is_excluded(path, patterns))
    expect run_command("{options} --compare-only from to").stdout == report_on("to", patterns)
    expect run_command("{options} from new")
      == success("{wanted.size} copied, 0 failed", wanted.size)
    expect paths_in("new") == wanted and report_on("new", patterns).ends_with(" 0 differences\n")

    // A folder that's above an excluded entry stays, and fails unless the source has a folder
    // there.
    expected = by_path(after_update(source, describe("to")))
    mine = had.keys().filter(path => is_excluded(path, patterns))
    stuck = had.keys().filter(
      path => not mine.has(path)
        and mine.any(inner => inner.starts_with("{path}/"))
        and expected.get(path)?.kind != :folder
    )
    removed = had.count((path, _) => not (wanted.has(path) or mine.has(path) or stuck.has(path)))
    result = run_command("{options} --update --delete from to")
    expect result.stdout.ends_with(
      " {removed} removed, {stuck.size} failed\n{report_on("to", patterns)}"
    )
    expect not result.stdout.contains("shares a file")

    has = by_path(describe("to"))
    expect Set.of(has.keys()) == Set.of(wanted + mine + stuck) and describe("from") == source
    expect mine.all(path => has[path] == had[path])
    expect wanted.all(path => stuck.has(path) or has[path] == expected[path])
    for path in stuck {
      (now, was) = (has[path], had[path])
      expect (now.kind, now.mode, now.user, now.group) == (was.kind, was.mode, was.user, was.group)
    }
  })
}

test "an old scratch file goes although it's hidden, and a hidden file stays" with scenarios {
  with_machine(() => {
    write_file("from/a.txt", "a\n")
    write_file("to/.mine", "mine\n")
    write_file("to/.manyhands-scratch-0123456789abcdef0123456789abcdef", "half")
    expect run_command("--update --exclude .* from to")
      == success("1 copied, 1 kept, 0 removed, 0 failed", 2)
    expect paths_in("to") == [".", "./.mine", "./a.txt"]
    expect run_command("--compare-only from to")
      == differences([".mine: not in the source", "3 compared, 1 difference"])
  })
}

test "hidden files stay and scratch files go, wherever an update is killed" with scenarios {
  set_time_limit(120s)
  command = "-j 2 --update --delete --exclude .* from to"
  with_machine(() => {
    for path in ["from/a", "from/docs/b", "from/.both", "from/docs/.theirs"] {
      write_file(path, "new")
    }

    for path in ["to/a", "to/old", "to/.both", "to/docs/.mine"] { write_file(path, "mine") }
    var result = simulate(only: [:process_crash], () => run_command(command))
    if was_killed(result) { result = run_command(command) }
    expect result.exit_code == 0
    expect paths_in("to") == [".", "./.both", "./a", "./docs", "./docs/.mine", "./docs/b"]
    expect read_file("to/.both") == "mine" and read_file("to/docs/.mine") == "mine"
  })
}
