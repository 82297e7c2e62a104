// A child process's loop. It reads batches of tasks from standard input, and answers each batch
// with the outcomes of the tasks that it had time for, until the input ends.
import bytes { Anywhere, Bytes }
import error
import io
import ./messages
import ./pace

pub fn serve<Task: Bytes<Anywhere> + Owned, Outcome: Bytes<Anywhere> + Owned>(
  perform: fn(Task) -> Outcome,
) {
  var received = List<u8>()
  while io.read_stdin_chunk() is some(chunk) {
    received.extend(chunk)
    while messages.unpack<List<Task>>(edit received) is some(batch) {
      deadline = Clock.monotonic() + pace.max_batch_time
      var outcomes = List<Outcome>()
      for task in batch {
        outcomes.push(perform(task))
        if Clock.monotonic() >= deadline { break }
      }

      io.write_stdout(messages.pack(outcomes))
    }
  }

  error.check(received.is_empty(), "a worker's input ended in the middle of a batch")
}
