// A child process's loop. It reads batches of tasks from standard input, and answers each batch
// with a list of outcomes, until the input ends.
import bytes { Anywhere, Bytes }
import error
import io
import ./messages

pub fn serve<Task: Bytes<Anywhere> + Owned, Outcome: Bytes<Anywhere> + Owned>(
  perform: fn(Task) -> Outcome,
) {
  var received = List<u8>()
  while io.read_stdin_chunk() is some(chunk) {
    received.extend(chunk)
    while messages.unpack<List<Task>>(edit received) is some(batch) {
      io.write_stdout(messages.pack(batch.map(task => perform(task))))
    }
  }

  error.check(received.is_empty(), "a worker's input ended in the middle of a batch")
}
