// The names under which an update makes an entry, before that takes its own name in one step.
import ./protocol { Id, Name }

const prefix = ".manyhands-scratch-"
const digit_count = 32

// With a random number for the run, the name is none of the source's, and no other run's. It's the
// same for each try of a task, so a retry can find what a dead worker left.
pub fn name_for(run: Size, task: Id) -> Name {
  "{prefix}{run.hex(digit_count / 2)}{task.hex(digit_count / 2)}".into_bytes()
}

pub fn is_scratch(name: [u8]) -> Bool {
  name.strip_prefix(prefix) is some(digits)
    and digits.size == digit_count
    and digits.all(digit => digit is '0'..='9' | 'a'..='f')
}

pub fn is_of_run(name: [u8], run: Size) -> Bool {
  is_scratch(name) and name[prefix.size..].starts_with(run.hex(digit_count / 2))
}

test "each name that's made is known again" (run: Size, other: Size, task: Size) {
  name = name_for(run, task)
  expect is_scratch(name) and is_of_run(name, run) and is_of_run(name, other) == (other == run)
}

test is_scratch {
  ".manyhands-scratch-0123456789abcdef0123456789abcdef"  => true
  ".manyhands-scratch-0123456789abcdef0123456789abcdef0" => false
  ".manyhands-scratch-0123456789abcdef0123456789abcdeg"  => false
  "a.manyhands-scratch-0123456789abcdef0123456789abcdef" => false
  ".manyhands-scratch-"                                  => false
}
