// Runs the worker processes, hands them batches of tasks, and replaces those that die.
import children { Children }
import error
import exec
import ./backlog { Backlog, Ticket, max_deaths }
import ./messages
import ./pace { BatchSize }
import ./protocol { Work, fatal_exit_code }

pub type WorkerCount = Int where it >= 1, "must be at least 1"

pub data Settings { max_workers: WorkerCount, is_verbose: Bool }

type Worker {
  batch: List<Ticket> = [],
  sent_at: MonotonicTime,
  batch_size: BatchSize = 1,
  received: List<u8> = [],
}

// Workers are numbered from 1, in the order that they were started.
type Pool {
  command: Command,
  max_workers: WorkerCount,
  is_verbose: Bool,
  processes: Children<Int>,
  backlog: Backlog,
  workers: Map<Int, Worker> = Map(),
  idle: List<Int> = [],
  started_count: Int = 0,
}

// Returns when every task has an outcome or was given up. `command` starts one worker.
pub fn run(edit work: any Work, take command: Command, settings: Settings) {
  var pool = Pool {
    command,
    max_workers: settings.max_workers,
    is_verbose: settings.is_verbose,
    processes: Children<Int>.new(max_queued_bytes: 0),
    backlog: Backlog.new(),
  }

  loop {
    pool.hand_out(edit work)
    if pool.idle.size == pool.workers.size { break }
    pool.processes.wait()
    while pool.processes.next() is some(event) { pool.handle(event, edit work) }
  }

  pool.processes.stop_all()
}

fn Pool.hand_out(edit self, edit work: any Work) {
  loop {
    ready_count = @backlog.tickets.size + work.ready_count()
    if ready_count == 0 { return }
    number = @idle.pop() else @start_worker() else return
    edit worker = @workers[number]
    worker.batch = next_batch(
      edit @backlog,
      edit work,
      pace.fair_size(worker.batch_size, ready_count, @max_workers),
    )
    tasks = worker.batch.map(ticket => work.task(ticket.id, is_retry: ticket.deaths > 0))

    // This is only refused if the worker has died, and then its exit brings the batch back.
    _ = @processes.send(number, messages.pack(tasks))
    worker.sent_at = Clock.monotonic()
  }
}

fn next_batch(edit returned: Backlog, edit work: any Work, size: BatchSize) -> List<Ticket> {
  claim result.size <= size

  if not returned.tickets.is_empty() { return returned.take_batch(size) }
  var batch = List<Ticket>()
  while batch.size < size and work.take_ready() is some(id) { batch.push(Ticket { id }) }
  batch
}

// Returns none if there are enough already, or if the system has no room for more.
fn Pool.start_worker(edit self) -> Int? {
  if @workers.size >= @max_workers { return none }
  options = exec.Start {
    input: :pipe,
    output: :pipe,
    error: :inherit,
    input_permit: exec.any_input(),
  }

  started = exec.start(@command, options)
  if started is not :started(_) {
    @make_do(if started is :failed(reason) { "{reason}" } else { "it isn't runnable" })
    return none
  }

  @started_count += 1
  _ = @processes.add(@started_count, started)
  @workers[@started_count] = Worker { sent_at: Clock.monotonic() }
  @started_count
}

// After a worker couldn't start, carries on with those that are running, or fails if none is.
fn Pool.make_do(edit self, reason: LogLine) {
  @max_workers =
    WorkerCount.of(@workers.size) else fail error.other("can't start a worker: {reason}")
  Log.line("manyhands: can't start a worker: {reason}; going on with {@max_workers}")
}

fn Pool.handle<W: Work>(edit self, event: children.Event<Int>, edit work: W) {
  match event {
    :output(number, chunk) => {
      edit worker = @workers[number]
      worker.received.extend(chunk)
      outcomes = messages.unpack<List<W.Outcome>>(edit worker.received) else return
      finished = @end_batch(number, outcomes.size)
      for index, outcome in take outcomes { work.record(finished[index].id, outcome) }
    }
    :exited(number, ending) => @remove_worker(number, ending.status, edit work)
    :error(_, _) | :writable(_) => {}
  }
}

// Frees a worker that has done the first `done` tasks of its batch, and returns those.
fn Pool.end_batch(edit self, number: Int, done: BatchSize) -> List<Ticket> {
  edit worker = @workers[number]
  var batch = replace(edit worker.batch, [])
  elapsed = Clock.monotonic() - worker.sent_at
  worker.batch_size = pace.next_size(worker.batch_size, done, elapsed.micros())
  if @is_verbose {
    Log.line("worker {number} did {done} of {batch.size} tasks in {elapsed}")
  }

  @backlog.put_back(batch.split_off(done))
  @idle.push(number)
  batch
}

// The process is gone by now, so it can't touch an entry that another worker takes over.
fn Pool.remove_worker(edit self, number: Int, status: exec.ExitStatus, edit work: any Work) {
  worker = @workers.swap_remove(number) else panic("a worker exits once")
  @idle.retain(other => other != number)
  Log.line("manyhands: worker {number} died with {worker.batch.size} of the tasks: {status}")
  if @backlog.reassign(worker.batch) is some(id) {
    work.give_up(id, "{max_deaths} workers died on it")
  }

  if status == :exited(fatal_exit_code) { @make_do("it stopped with an error") }
}
