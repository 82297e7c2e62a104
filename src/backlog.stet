// Holds the tasks that were handed out and came back with no outcome, until they go out again.
import ./protocol { Id }

// After this many deaths, a task may be their cause, so it gets a batch to itself.
const deaths_until_alone = 2

// After this many, it's reported as failed, so that it can't keep the run going forever.
pub const max_deaths = 5

// A task, and the number of workers that have died holding it.
pub data Ticket { id: Id, deaths: Size = 0 }

pub type Backlog { pub readonly tickets: List<Ticket> = [] }

pub fn Backlog.new() -> Backlog { Backlog {} }

pub fn Backlog.put_back(edit self, unstarted: [Ticket]) {
  claim @tickets == old @tickets + unstarted

  @tickets.extend(unstarted)
}

// Takes over a dead worker's batch. Returns the task to give up on, if there's one.
pub fn Backlog.reassign(edit self, batch: [Ticket]) -> Id? {
  // No task is lost or doubled.
  claim if result is none {
    @tickets.map(ticket => ticket.id) == (old @tickets + batch).map(ticket => ticket.id)
  }

  // Each of the batch's tasks has one more death to its name, and no other task does.
  claim if result is none {
    @tickets.map(ticket => ticket.deaths)
      == (old @tickets).map(ticket => ticket.deaths) + batch.map(ticket => ticket.deaths + 1)
  }

  // A task is never given up for what another in its batch did.
  claim if result is some(id) {
    batch.size == 1 and batch[0].id == id and batch[0].deaths >= 4 and @tickets == old @tickets
  }

  if batch is [only] and only.deaths + 1 >= max_deaths { return only.id }
  @tickets.append(batch.map(ticket => Ticket { id: ticket.id, deaths: ticket.deaths + 1 }))
  none
}

pub fn Backlog.take_batch(edit self, size: Size) -> List<Ticket> {
  require size >= 1
  claim @tickets + result == old @tickets
  claim result.size <= size and result.is_empty() == (old @tickets).is_empty()

  candidates = @tickets.last_items(size)
  count = match candidates.find_last_where(ticket => ticket.deaths >= deaths_until_alone) {
    some(suspect) => max(candidates.size - suspect - 1, 1)
    none => candidates.size
  }

  @tickets.split_off(@tickets.size - count)
}

test "only the tasks that kill every worker are given up" (is_fatal: List<Bool>, size: u8) {
  var backlog = Backlog.new(), done = List<Id>(), given_up = List<Id>()
  ids = List.filled_by(is_fatal.size, id => Id(id))
  backlog.put_back(ids.map(id => Ticket { id }))
  while not backlog.tickets.is_empty() {
    batch = backlog.take_batch(Int(size) + 1)
    if batch.all(ticket => not is_fatal[ticket.id]) {
      done.append(batch.map(ticket => ticket.id))
    } else if backlog.reassign(batch) is some(id) {
      given_up.push(id)
    }
  }

  expect done.sorted() == ids.filter(id => not is_fatal[id])
  expect given_up.sorted() == ids.filter(id => is_fatal[id])
}
