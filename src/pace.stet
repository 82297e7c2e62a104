// Chooses the size of each batch. Small batches waste time on messages, and large ones leave
// workers idle and lose more when one dies, so a batch is sized to take a set time.

const target_micros = 50_000

// A worker hands back what's left of a batch after this long, as when it runs into large files.
pub const max_batch_time = 200ms

// A worker that lists a folder spends this long on the entries in it, and leaves the rest to be
// shared out. So it does with a large file, which would hold up the others.
pub const max_folder_time = 20ms
pub const max_small_file_bytes = 1 << 20

const max_batch_size = 8192

pub type BatchSize = Int where 1 <= it <= max_batch_size

// Returns a worker's next size, once it has finished `done` tasks in that many microseconds.
pub fn next_size(size: BatchSize, done: BatchSize, micros: Size) -> BatchSize {
  // At the measured speed, the next batch ends in time.
  claim result == 1 or result * micros <= done * target_micros

  // It's as large as that allows, but one quick batch can't make it more than double.
  claim result <= max(size, 2 * done)
  claim result == min(max(size, 2 * done), max_batch_size)
    or (result + 1) * micros > done * target_micros

  ceiling = min(max(size, 2 * done), max_batch_size)
  if micros == 0 { ceiling } else { (done * target_micros / micros).clamp(1, ceiling) }
}

// Returns how many of the ready tasks a worker gets, leaving the other workers their share.
pub fn fair_size(size: BatchSize, ready_count: Size, worker_count: Int) -> BatchSize {
  require ready_count >= 1, worker_count >= 1
  claim result <= size

  min(size, ready_count.ceil_div(worker_count))
}

test next_size {
  1, 1, 20            => 2
  1000, 1000, 50_000  => 1000
  1000, 1000, 100_000 => 500
  1000, 3, 60         => 1000
  1000, 1, 9_000_000  => 1
  8192, 8192, 0       => 8192
}

test fair_size {
  100, 1, 4    => 1
  100, 41, 4   => 11
  100, 9000, 4 => 100
}
