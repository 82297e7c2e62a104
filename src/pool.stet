// Runs the worker processes, and hands them batches of tasks.
import children { Children }
import error
import exec
import ./messages
import ./pace { BatchSize }
import ./protocol { Id, Work }

pub type WorkerCount = Int where it >= 1, "must be at least 1"

pub data Settings { max_workers: WorkerCount, is_verbose: Bool }

type Worker {
  batch: List<Id> = [],
  sent_at: MonotonicTime,
  batch_size: BatchSize = 1,
  received: List<u8> = [],
}

// Workers are numbered from 1, in the order that they were started.
type Pool {
  command: Command,
  max_workers: WorkerCount,
  is_verbose: Bool,
  processes: Children<Int>,
  backlog: List<Id> = [],  // Tasks that were handed out, and came back with no outcome.
  workers: Map<Int, Worker> = Map(),
  idle: List<Int> = [],
  started_count: Int = 0,
}

// Returns when every task has an outcome. `command` starts one worker.
pub fn run(edit work: any Work, take command: Command, settings: Settings) {
  var pool = Pool {
    command,
    max_workers: settings.max_workers,
    is_verbose: settings.is_verbose,
    processes: Children<Int>.new(max_queued_bytes: 0),
  }

  loop {
    pool.hand_out(edit work)
    if pool.idle.size == pool.workers.size { break }
    pool.processes.wait()
    while pool.processes.next() is some(event) { pool.handle(event, edit work) }
  }

  pool.processes.stop_all()
}

fn Pool.hand_out(edit self, edit work: any Work) {
  while @backlog.size + work.ready_count() > 0 {
    number = @idle.pop() else @start_worker() else return
    size =
      pace.fair_size(@workers[number].batch_size, @backlog.size + work.ready_count(), @max_workers)
    var batch = @backlog.split_off(max(@backlog.size - size, 0))
    while batch.size < size and work.take_ready() is some(id) { batch.push(id) }

    // This is only refused if the worker has died, and then its exit is reported.
    _ = @processes.send(number, messages.pack(batch.map(id => work.task(id))))
    @workers[number].batch = batch
    @workers[number].sent_at = Clock.monotonic()
  }
}

// Returns none if there are enough already.
fn Pool.start_worker(edit self) -> Int? {
  if @workers.size >= @max_workers { return none }
  options = exec.Start {
    input: :pipe,
    output: :pipe,
    error: :inherit,
    input_permit: exec.any_input(),
  }

  @started_count += 1
  _ = @processes.add(@started_count, exec.start(@command, options))
  @workers[@started_count] = Worker { sent_at: Clock.monotonic() }
  @started_count
}

fn Pool.handle<W: Work>(edit self, event: children.Event<Int>, edit work: W) {
  match event {
    :output(number, chunk) => {
      edit worker = @workers[number]
      worker.received.extend(chunk)
      outcomes = messages.unpack<List<W.Outcome>>(edit worker.received) else return
      finished = @end_batch(number, outcomes.size)
      for index, outcome in take outcomes { work.record(finished[index], outcome) }
    }
    :exited(number, _) => fail error.other("worker {number} ended early")
    :error(_, _) | :writable(_) => {}
  }
}

// Frees a worker that has done the first `done` tasks of its batch, and returns those.
fn Pool.end_batch(edit self, number: Int, done: BatchSize) -> List<Id> {
  edit worker = @workers[number]
  var batch = replace(edit worker.batch, [])
  elapsed = Clock.monotonic() - worker.sent_at
  worker.batch_size = pace.next_size(worker.batch_size, done, elapsed.micros())
  if @is_verbose {
    Log.line("worker {number} did {done} of {batch.size} tasks in {elapsed}")
  }

  @backlog.append(batch.split_off(done))
  @idle.push(number)
  batch
}
