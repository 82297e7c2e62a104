// Runs the worker processes, hands them batches of tasks, and replaces those that die.
import children { Children }
import error
import exec
import ./backlog { Backlog, Ticket, max_deaths }
import ./messages
import ./pace { BatchSize }
import ./protocol { Answer, Id, Request, Work, fatal_exit_code }
import ./turns { Turns }

pub type WorkerCount = Int where it >= 1, "must be at least 1"

pub data Settings { max_workers: WorkerCount, is_verbose: Bool }

type Worker {
  batch: List<Ticket> = [],
  sent_at: MonotonicTime,
  batch_size: BatchSize = 1,
  received: List<u8> = [],
}

// Workers are numbered from 1, in the order that they were started.
type Pool {
  command: Command,
  max_workers: WorkerCount,
  is_verbose: Bool,
  processes: Children<Int>,
  backlog: Backlog,
  turns: Turns,
  waiting: List<Ticket> = [],  // Each asked for files that another task was reading (src/turns).
  workers: Map<Int, Worker> = Map(),
  idle: List<Int> = [],
  started_count: Int = 0,
}
  claim every number, _ in @workers { number <= @started_count }
  claim every _, worker in @workers { worker.batch.size <= worker.batch_size }
  claim @idle.all_distinct(number => number)
  claim every number in @idle {
    @workers.get(number) is some(worker) and worker.batch.is_empty()
  }

spec fn has_task(tickets: [Ticket], id: Id) -> Bool {
  any ticket in tickets { ticket.id == id }
}

// The task is with a worker, or is waiting to go out again.
spec fn Pool.holds(self, id: Id) -> Bool {
  has_task(@backlog.tickets, id)
    or has_task(@waiting, id)
    or any _, worker in @workers { has_task(worker.batch, id) }
}

spec fn Pool.holds_all(self, work: any Work) -> Bool {
  every id: Id {
    if work.is_under_way(id) { @holds(id) }
  }
}

// Returns when every task has an outcome or was given up. `command` starts one worker.
pub fn run(edit work: any Work, take command: Command, settings: Settings) {
  proved require every id: Id { not work.is_under_way(id) }

  // No task is lost, whichever workers die, and none is left undone.
  claim if succeeds {
    not work.has_ready() and every id: Id { not work.is_under_way(id) }
  }

  var pool = Pool {
    command,
    max_workers: settings.max_workers,
    is_verbose: settings.is_verbose,
    processes: Children<Int>.new(max_queued_bytes: 0),
    backlog: Backlog.new(),
    turns: Turns.new(),
  }

  loop {
    invariant pool.holds_all(work)

    pool.hand_out(edit work)
    proof pigeonhole(pool.idle, number => number, pool.workers.keys())
    if pool.idle.size == pool.workers.size {
      if pool.waiting.is_empty() { break }

      // The tasks that these waited for have all ended, in one way or another.
      pool.backlog.put_back(replace(edit pool.waiting, []))
      continue
    }

    pool.processes.wait()
    while pool.processes.next() is some(event) {
      invariant pool.holds_all(work)

      pool.handle(event, edit work)
    }
  }

  pool.processes.stop_all()
}

fn Pool.hand_out(edit self, edit work: any Work) {
  proved require @holds_all(work)
  claim if succeeds { @holds_all(work) }

  // It stops when nothing is ready, or when every worker is busy.
  claim if succeeds {
    (@backlog.tickets.is_empty() and not work.has_ready())
      or (@idle.is_empty() and @workers.size > 0)
  }

  loop {
    invariant @holds_all(work)

    ready_count = @backlog.tickets.size + work.ready_count()
    if ready_count == 0 { return }
    number = @idle.pop() else @start_worker() else return
    edit worker = @workers[number]
    worker.batch = next_batch(
      edit @backlog,
      edit work,
      pace.fair_size(worker.batch_size, ready_count, @max_workers),
    )
    requests = worker.batch.map(ticket => Request {
      task: work.task(ticket.id, is_retry: ticket.deaths > 0),
      turn: @turns.turn_of(ticket.id),
    })

    // This is only refused if the worker has died, and then its exit brings the batch back.
    _ = @processes.send(number, messages.pack(requests))
    worker.sent_at = Clock.monotonic()
  }
}

fn next_batch(edit returned: Backlog, edit work: any Work, size: BatchSize) -> List<Ticket> {
  claim result.size <= size

  // A task has no deaths to its name when it first goes out.
  claim every ticket in result { ticket.deaths == 0 or (old returned.tickets).has(ticket) }

  claim every id: Id {
    if has_task(old returned.tickets, id) { has_task(returned.tickets, id) or has_task(result, id) }
  }

  claim every id: Id {
    if work.is_under_way(id) { (old work).is_under_way(id) or has_task(result, id) }
  }

  if not returned.tickets.is_empty() { return returned.take_batch(size) }
  var batch = List<Ticket>()
  while batch.size < size and work.take_ready() is some(id) { batch.push(Ticket { id }) }
  batch
}

// Returns none if there are enough already, or if the system has no room for more.
fn Pool.start_worker(edit self) -> Int? {
  claim @idle == old @idle
  claim if succeeds {
    if result is some(number) {
      not (old @workers).has(number) and @workers.get(number)?.batch.is_empty() == true
    } else {
      @workers.size > 0
    }
  }

  claim every id: Id {
    if (old self).holds(id) { @holds(id) }
  }

  if @workers.size >= @max_workers { return none }
  options = exec.Start {
    input: :pipe,
    output: :pipe,
    error: :inherit,
    input_permit: exec.any_input(),
  }

  started = exec.start(@command, options)
  if started is not :started(_) {
    @make_do(if started is :failed(reason) { "{reason}" } else { "it isn't runnable" })
    return none
  }

  @started_count += 1
  _ = @processes.add(@started_count, started)
  @workers[@started_count] = Worker { sent_at: Clock.monotonic() }
  @started_count
}

// After a worker couldn't start, carries on with those that are running, or fails if none is.
fn Pool.make_do(edit self, reason: LogLine) {
  @max_workers =
    WorkerCount.of(@workers.size) else fail error.other("can't start a worker: {reason}")
  Log.line("manyhands: can't start a worker: {reason}; going on with {@max_workers}")
}

fn Pool.handle<W: Work>(edit self, event: children.Event<Int>, edit work: W) {
  proved require @holds_all(work)
  claim if succeeds { @holds_all(work) }

  match event {
    :output(number, chunk) => {
      edit worker = @workers[number]
      worker.received.extend(chunk)
      answers = messages.unpack<List<Answer<W.Outcome>>>(edit worker.received) else return
      finished = @end_batch(number, answers.size)
      for index, answer in take answers {
        invariant every id: Id {
          if work.is_under_way(id) { @holds(id) or has_task(finished[index..], id) }
        }

        ticket = finished[index]
        match take answer {
          :done(outcome, reading) => {
            @turns.end(ticket.id, reading)
            work.record(ticket.id, outcome)
          }
          :asks(files) => if @turns.ask(ticket.id, files) {
            @backlog.put_back([ticket])
          } else {
            @waiting.push(ticket)
          }
        }
      }
    }
    :exited(number, ending) => @remove_worker(number, ending.status, edit work)
    :error(_, _) | :writable(_) => {}
  }
}

// Frees a worker that has done the first `done` tasks of its batch, and returns those.
fn Pool.end_batch(edit self, number: Int, done: BatchSize) -> List<Ticket> {
  claim result == (old @workers)[number].batch[..done]
  claim every id: Id {
    if (old self).holds(id) { @holds(id) or has_task(result, id) }
  }

  // The worker's next size is the one that was worked out from this batch.
  claim any pace.next_size(_, counted, _) returned size {
    counted == done and @workers.get(number)?.batch_size == size
  }

  edit worker = @workers[number]
  var batch = replace(edit worker.batch, [])
  elapsed = Clock.monotonic() - worker.sent_at
  worker.batch_size = pace.next_size(worker.batch_size, done, elapsed.micros())
  if @is_verbose {
    Log.line("worker {number} did {done} of {batch.size} tasks in {elapsed}")
  }

  @backlog.put_back(batch.split_off(done))
  @idle.push(number)
  batch
}

// The process is gone by now, so it can't touch an entry that another worker takes over.
fn Pool.remove_worker(edit self, number: Int, status: exec.ExitStatus, edit work: any Work) {
  proved require @holds_all(work)
  claim if succeeds { @holds_all(work) }

  // A task is only given up at its fifth death, and alone in its batch.
  spec held = (old @workers)[number].batch
  claim every id: Id {
    if (old work).is_under_way(id) and not work.is_under_way(id) {
      held is [only] and only.id == id and only.deaths >= 4
    }
  }

  // No task is doubled.
  claim not @workers.has(number)
  claim @backlog.tickets == (old @backlog).tickets
    or @backlog.tickets.map(ticket => ticket.id)
      == ((old @backlog).tickets + held).map(ticket => ticket.id)

  worker = @workers.swap_remove(number) else panic("a worker exits once")
  @idle.retain(other => other != number)
  Log.line("manyhands: worker {number} died with {worker.batch.size} of the tasks: {status}")
  if @backlog.reassign(worker.batch) is some(id) {
    work.give_up(id, "{max_deaths} workers died on it")
  }

  if status == :exited(fatal_exit_code) { @make_do("it stopped with an error") }
}
