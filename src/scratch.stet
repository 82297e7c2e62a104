// The names under which an update makes an entry, before that takes its own name in one step.
import ./protocol { Id, Name }

const prefix = ".manyhands-scratch-"
const digit_count = 32

// With a random number for the run, the name is none of the source's, and no other run's. It's the
// same for each try of a task, so a retry can find what a dead worker left.
pub fn name_for(run: Size, task: Id) -> Name {
  "{prefix}{run.hex(digit_count / 2)}{task.hex(digit_count / 2)}".into_bytes()
}

pub fn is_scratch(name: [u8]) -> Bool {
  name.strip_prefix(prefix) is some(digits)
    and digits.size == digit_count
    and digits.all(digit => digit is '0'..='9' | 'a'..='f')
}

test "each name that's made is known again" (run: Size, task: Size) {
  expect is_scratch(name_for(run, task))
}

test is_scratch {
  ".manyhands-scratch-0123456789abcdef0123456789abcdef"  => true
  ".manyhands-scratch-0123456789abcdef0123456789abcdef0" => false
  ".manyhands-scratch-0123456789abcdef0123456789abcdeg"  => false
  "a.manyhands-scratch-0123456789abcdef0123456789abcdef" => false
  ".manyhands-scratch-"                                  => false
}
