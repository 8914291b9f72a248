// An interrupt dispatcher that runs in simulated time.
//
// Your program plays the hardware: it runs the dispatcher up to the time of its next event, raises
// a device, and repeats. A driver's code takes effect at the moment it starts, and returns how long
// it then keeps the one simulated processor busy.

pub module

import ./core/bottom_halves
import ./core/cpu
import ./core/lines
import ./core/scheduler { Scheduler }
import ./core/work_clock
import ./core/storms
import ./core/waits

pub type BottomHalf = bottom_halves.BottomHalf
pub type Call = scheduler.Call
pub type Cost = scheduler.Cost
pub type Cpu = cpu.Cpu
pub type Device = cpu.Device
pub type Health = storms.Health
pub type LineNumber = lines.LineNumber
pub type LineReport = storms.LineReport
pub type LineTaken = scheduler.LineTaken
pub type Share = work_clock.Share
pub type StormPolicy = storms.StormPolicy
pub type Trigger = cpu.Trigger
pub type Waits = waits.Waits

// A line that has been added. Use it only with the dispatcher that it came from.
pub type Line { pub readonly number: LineNumber }

// State is whatever your drivers share. They're given it and the Cpu, but not the dispatcher, so
// none of them can call back into `run_until`.
pub type Dispatcher<State: Owned> {
  scheduler: Scheduler,
  handlers: List<fn(edit State, edit Cpu, Call) -> Cost>,
  bottom_halves: List<fn(edit State, edit Cpu, BottomHalf) -> Cost>,
}

pub fn Dispatcher.new(share: Share = Share {}) -> Dispatcher<State> {
  Dispatcher { scheduler: Scheduler.new(share), handlers: [], bottom_halves: [] }
}

// Sets up one of the 64 lines. Its number is also its priority, and line 0 is the most urgent.
// With `storm: none` it's never paused, however often it fires.
pub fn Dispatcher.add_line(
  edit self,
  number: LineNumber,
  trigger: Trigger,
  storm: StormPolicy? = StormPolicy {},
) -> Line fails LineTaken {
  @scheduler.add_line(number, trigger, storm)
  Line { number }
}

// Wires a new device to a line. Each interrupt calls all of the line's handlers, in the order that
// they were attached.
pub fn Dispatcher.attach(
  edit self,
  line: Line,
  take handler: fn(edit State, edit Cpu, Call) -> Cost,
) -> Device {
  require @scheduler.added.has(line.number)

  @handlers.push(handler)
  @scheduler.add_device(line.number)
}

// Adds work for drivers to schedule. Bottom halves run one at a time, in the order that they were
// scheduled, and handlers interrupt them. Each is given its own id, so it can schedule itself.
pub fn Dispatcher.add_bottom_half(
  edit self,
  take run: fn(edit State, edit Cpu, BottomHalf) -> Cost,
) -> BottomHalf {
  @bottom_halves.push(run)
  @scheduler.add_bottom_half()
}

// Runs everything that starts before `time`. Work that would start exactly then is left for the
// next call, so that devices which you raise in between are served in order of priority.
pub fn Dispatcher.run_until(edit self, time: Duration, edit state: State) {
  require time >= @now()

  while @scheduler.has_step_before(time) { @step(edit state) }
  @scheduler.skip_to(time)
}

// Runs one job at most. With a loop here, every call would pay to set that loop up.
//
// There are no vectors here. `simd` lets it use newer bit instructions, and keeps it out of
// `run_until`, which usually has no step to take and so should be small enough to inline.
simd fn Dispatcher.step(edit self, edit state: State) {
  job = @scheduler.step() else return
  match job {
    :handler(call) => {
      cost = @handlers[call.device.index](edit state, edit @scheduler.cpu, call)
      @scheduler.charge_handler(cost)
    }
    :bottom_half(work) => {
      cost = @bottom_halves[work.index](edit state, edit @scheduler.cpu, work)
      @scheduler.charge_bottom_half(cost)
    }
  }
}

pub fn Dispatcher.line_report(self, line: Line) -> LineReport {
  @scheduler.line_report(line.number)
}

// These do the same as the Cpu's methods, for code that's outside any driver.

pub fn Dispatcher.now(self) -> Duration { @scheduler.cpu.now }
pub fn Dispatcher.raise(edit self, device: Device) { @scheduler.cpu.raise(device) }
pub fn Dispatcher.lower(edit self, device: Device) { @scheduler.cpu.lower(device) }
pub fn Dispatcher.mask(edit self, device: Device) { @scheduler.cpu.mask(device) }
pub fn Dispatcher.unmask(edit self, device: Device) { @scheduler.cpu.unmask(device) }
pub fn Dispatcher.schedule(edit self, work: BottomHalf) { @scheduler.cpu.schedule(work) }
pub fn Dispatcher.waits(self, device: Device) -> Waits { @scheduler.cpu.waits(device) }

pub fn Dispatcher.bottom_half_waits(self, work: BottomHalf) -> Waits {
  @scheduler.cpu.bottom_half_waits(work)
}
