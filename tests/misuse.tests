// Mistakes that a caller could make, which would break the dispatcher's rules if they were allowed.

import irq { Dispatcher }
import sim
import tasks
import ./drivers { Diary, serves }

// If the line were later added as a level line, this device's pulses would hide the others' levels.
fn attach_to_a_line_that_was_never_added() {
  var dispatcher = Dispatcher<Diary>.new(), other = Dispatcher<Diary>.new()
  _ = dispatcher.attach(other.add_line(0, :edge), serves(_, _, _, "stray", 10us))
}

test "a device can't be attached to a line that only another dispatcher has" {
  sim.allow_panics(1)
  expect tasks.isolated(() => attach_to_a_line_that_was_never_added()) fails tasks.StopReport {
    reason: :panic,
    ..,
  }
}
