// Decides what the processor does next, and moves simulated time along. It names each job and is
// told what it cost, but never runs a driver's code itself.

import ./cpu { Cpu, Device, Trigger }
import ./lines { LineNumber, LineSet }

// The processor time that a piece of a driver's code takes. It can't be 0, or a busy driver could
// keep simulated time from moving.
pub type Cost = Duration where it > 0s

// What a handler is told when it's called.
pub data Call {
  device: Device,   // The device that the handler was attached for.
  is_asking: Bool,  // False if the call is only because of another device on the line.
}

pub data LineTaken { number: LineNumber }

LineTaken is Shown {
  fn text(self) -> Text { "line {@number} has already been added" }
}

// One call of each of a line's handlers, in the order that they were attached. Nothing interrupts
// a pass, and masking its line doesn't cut it short, since the later handlers would miss the edge.
type Pass { line: LineNumber, started_count: Size = 0, busy_until: Duration }

pub type Scheduler { pub cpu: Cpu, added: LineSet, pass: Pass? }

pub fn Scheduler.new() -> Scheduler {
  Scheduler { cpu: Cpu.new(), added: LineSet.empty(), pass: none }
}

pub fn Scheduler.add_line(edit self, line: LineNumber, trigger: Trigger) {
  if @added.has(line) { fail LineTaken { number: line } }
  @added.add(line)
  @cpu.set_trigger(line, trigger)
}

pub fn Scheduler.add_device(edit self, line: LineNumber) -> Device { @cpu.add_device(line) }

// Moves time on to the start of the next job, which the caller has to run and then charge for. If
// none starts before `until`, moves time there and returns none.
pub fn Scheduler.next_job(edit self, until: Duration) -> Call? {
  claim never allocates

  while @cpu.now < until {
    if edit @pass is some(pass) {
      @cpu.advance_to(min(pass.busy_until, until))
      if @cpu.now == until { break }
      if @cpu.devices_on(pass.line).get(pass.started_count) is some(device) {
        pass.started_count += 1
        return Call { device, is_asking: @cpu.serve(device) }
      }

      @pass = none
    }

    if @cpu.ready_lines().most_urgent() is some(line) {
      @cpu.acknowledge(line)
      @pass = Pass { line, busy_until: @cpu.now }
    } else {
      @cpu.advance_to(until)
    }
  }

  none
}

pub fn Scheduler.charge_handler(edit self, cost: Cost) {
  claim never allocates

  edit pass = @pass else panic("a handler only runs in a pass")
  pass.busy_until = @cpu.now + cost
}
