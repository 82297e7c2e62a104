// Runs the worker processes, and hands them batches of tasks.
import children { Children }
import error
import exec
import ./messages
import ./protocol { Id, Work }

const batch_size = 100

pub type WorkerCount = Int where it >= 1, "must be at least 1"

type Worker { batch: List<Id> = [], received: List<u8> = [] }

// Workers are numbered from 1, in the order that they were started.
type Pool {
  command: Command,
  max_workers: WorkerCount,
  processes: Children<Int>,
  workers: Map<Int, Worker> = Map(),
  idle: List<Int> = [],
  started_count: Int = 0,
}

// Returns when every task has an outcome. `command` starts one worker.
pub fn run(edit work: any Work, take command: Command, max_workers: WorkerCount) {
  var pool = Pool { command, max_workers, processes: Children<Int>.new(max_queued_bytes: 0) }
  loop {
    pool.hand_out(edit work)
    if pool.idle.size == pool.workers.size { break }
    pool.processes.wait()
    while pool.processes.next() is some(event) { pool.handle(event, edit work) }
  }

  pool.processes.stop_all()
}

fn Pool.hand_out(edit self, edit work: any Work) {
  while work.ready_count() > 0 {
    number = @idle.pop() else @start_worker() else return
    var batch = List<Id>()
    while batch.size < batch_size and work.take_ready() is some(id) { batch.push(id) }

    // This is only refused if the worker has died, and then its exit is reported.
    _ = @processes.send(number, messages.pack(batch.map(id => work.task(id))))
    @workers[number].batch = batch
  }
}

// Returns none if there are enough already.
fn Pool.start_worker(edit self) -> Int? {
  if @workers.size >= @max_workers { return none }
  options = exec.Start {
    input: :pipe,
    output: :pipe,
    error: :inherit,
    input_permit: exec.any_input(),
  }

  @started_count += 1
  _ = @processes.add(@started_count, exec.start(@command, options))
  @workers[@started_count] = Worker {}
  @started_count
}

fn Pool.handle<W: Work>(edit self, event: children.Event<Int>, edit work: W) {
  match event {
    :output(number, chunk) => {
      edit worker = @workers[number]
      worker.received.extend(chunk)
      outcomes = messages.unpack<List<W.Outcome>>(edit worker.received) else return
      for index, outcome in take outcomes { work.record(worker.batch[index], outcome) }
      @idle.push(number)
    }
    :exited(number, _) => fail error.other("worker {number} ended early")
    :error(_, _) | :writable(_) => {}
  }
}
