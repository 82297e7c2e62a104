import tasks
import server/scenarios { run_command }

// Each task is the number of milliseconds that it takes.
fn sleepy_worker() -> u8 {
  serve<Int, Int>(milliseconds => {
    _ = tasks.sleep(Duration.from_ms(milliseconds))
    Log.line("{milliseconds}")
    milliseconds
  }) catch _ {
    return 2
  }

  0
}

test "a worker leaves the rest of a batch that runs late" with scenarios {
  scenarios.run(sleepy_worker, autostart: false, () => {
    batches: List<List<Int>> = [[1, 2], [3, 900, 4], [901, 5]]
    result = run_command("", input: batches.flat_map(batch => messages.pack(batch)))
    expect result.exit_code == 0 and result.stderr == "1\n2\n3\n900\n901\n"
  })
}

test "a worker does nothing with half a batch" with scenarios {
  scenarios.run(sleepy_worker, autostart: false, () => {
    whole = messages.pack<List<Int>>([1, 2, 3])
    result = run_command("", input: whole[..whole.size - 1])
    expect result.exit_code == 2 and result.stderr == ""
  })
}
