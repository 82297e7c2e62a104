// Stands in for the pool, so that a test can carry out a plan in one process.
import ./protocol { Id, Work }

// How each task is tried. A retry may follow a worker that did nothing, or one that did it all.
pub type Try = plain | retry | retry_after_first

// Up to `max_running` tasks are under way at once, and each choice picks the next of them to end.
pub data Schedule { max_running: Int = 1, choices: List<u8> = [] }

// Carries out tasks until none is ready.
pub fn drive<W: Work>(
  edit work: W,
  way: Try,
  schedule: Schedule,
  perform: fn(W.Task) -> W.Outcome,
) {
  var running = List<Id>(), ended_count = 0
  loop {
    while running.size < schedule.max_running and work.take_ready() is some(id) { running.push(id) }
    if running.is_empty() { return }
    id = running.remove(Int(schedule.choices.get(ended_count) else 0) % running.size)
    if way is :retry_after_first { _ = perform(work.task(id, is_retry: false)) }
    work.record(id, perform(work.task(id, is_retry: way is not :plain)))
    ended_count += 1
  }
}
