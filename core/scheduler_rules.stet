// The terms that the scheduler's claims are stated in. None of this is compiled.

part of scheduler

// What's true of a scheduler whenever a driver or the program can see it. Its own helpers break
// this partway through a step, so it's claimed of the Cpu and not of the Scheduler.
pub spec fn Scheduler.is_valid(self) -> Bool { @uses_only_added_lines() }

spec fn Scheduler.uses_only_added_lines(self) -> Bool {
  every line: LineNumber { @added.has(line) or not @machine.has_devices(line) }
}
