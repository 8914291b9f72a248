// An interrupt dispatcher that runs in simulated time.
//
// Your program plays the hardware: it runs the dispatcher up to the time of its next event, raises
// a device, and repeats. A driver's code takes effect at the moment it starts, and returns how long
// it then keeps the one simulated processor busy.

pub module

// Apart from counts, nothing here or in core/ may panic by accident, as on an index or a sum.
must only panic explicitly

import ./core/bottom_halves
import ./core/catch_ups
import ./core/lines
import ./core/responses
import ./core/scheduler { JobInHand, Scheduler }
import ./core/simulated_time { end_of_time }
import ./core/storms
import ./core/timeline { Timeline }
import ./core/waits
import ./core/windows
import ./core/wiring
import ./core/work_clock

pub type BottomHalf = bottom_halves.BottomHalf
pub type Call = scheduler.Call
pub type CatchUp = catch_ups.CatchUp
pub type Cost = scheduler.Cost
pub type Deadline = responses.Deadline
pub type Device = wiring.Device
pub type Health = storms.Health
pub type LineNumber = lines.LineNumber
pub type LineReport = storms.LineReport
pub type LineTaken = scheduler.LineTaken
pub type Priority = bottom_halves.Priority
pub type Responses = responses.Responses
pub type Share = work_clock.Share
pub type StormPolicy = windows.StormPolicy
pub type Trigger = wiring.Trigger
pub type Waits = waits.Waits

// A line that has been added. Use it only with the dispatcher that it came from.
pub type Line { pub readonly number: LineNumber }

// State is whatever your drivers share. They're given it and the Cpu, but not the dispatcher, so
// none of them can call back into `run_until`.
pub type Dispatcher<State: Owned> {
  cpu: Cpu,
  handlers: List<fn(edit State, edit Cpu, Call) -> Cost>,
  bottom_halves: List<fn(edit State, edit Cpu, BottomHalf) -> Cost>,
}
  claim @cpu.scheduler.is_between_jobs()

pub fn Dispatcher.new(
  share: Share = Share {},
  catch_up: CatchUp = CatchUp {},
) -> Dispatcher<State> {
  Dispatcher {
    cpu: Cpu { now: 0s, scheduler: Scheduler.new(share, catch_up) },
    handlers: [],
    bottom_halves: [],
  }
}

// Sets up one of the 64 lines. Its number is also its priority, and line 0 is the most urgent.
// With `storm: none` it's never paused, however often it fires.
pub fn Dispatcher.add_line(
  edit self,
  number: LineNumber,
  trigger: Trigger,
  storm: StormPolicy? = StormPolicy {},
) -> Line fails LineTaken {
  @cpu.scheduler.add_line(number, trigger, storm)
  Line { number }
}

// Wires a new device to a line. Each interrupt calls all of the line's handlers, in the order that
// they were attached.
pub fn Dispatcher.attach(
  edit self,
  line: Line,
  take handler: fn(edit State, edit Cpu, Call) -> Cost,
) -> Device {
  require @cpu.scheduler.added.has(line.number)

  @handlers.push(handler)
  @cpu.scheduler.add_device(line.number)
}

// Adds work for drivers to schedule. Apart from catch-ups, the most urgent run goes first, or the
// oldest among equals, and handlers interrupt any of them. So one bottom half can start while a
// run of another priority is unfinished. Each is given its own id, so it can schedule itself. A
// deadline only changes what `responses` reports.
pub fn Dispatcher.add_bottom_half(
  edit self,
  take run: fn(edit State, edit Cpu, BottomHalf) -> Cost,
  priority: Priority = 4,
  deadline: Deadline? = none,
) -> BottomHalf {
  @bottom_halves.push(run)
  @cpu.scheduler.add_bottom_half(priority, deadline)
}

// Runs everything that starts before `time`. Work that would start exactly then is left for the
// next call, so that devices which you raise in between are served in order of priority.
pub fn Dispatcher.run_until(edit self, time: Duration, edit state: State) {
  require time >= @now()
  claim @now() == time
  claim terminates
  claim never uses Timeline.advance_to except [Scheduler.skip_to]

  while @cpu.scheduler.has_step_before(time) {
    spec left = @cpu.scheduler.countdown()

    decreases (left.0, left.1, left.2, left.3)

    @step(edit state)
  }

  @cpu.scheduler.skip_to(time)
}

// Runs one job at most. With a loop here, every call would pay to set that loop up.
//
// There are no vectors here. `simd` lets it use newer bit instructions, and keeps it out of
// `run_until`, which usually has no step to take and so should be small enough to inline.
simd fn Dispatcher.step(edit self, edit state: State) {
  proved require @cpu.scheduler.has_step_before(end_of_time)
  claim @now() == old @cpu.scheduler.timeline.next_step_at
  claim @cpu.scheduler.countdown() < (old @cpu).scheduler.countdown()

  job = @cpu.scheduler.step() else return
  now = @cpu.scheduler.timeline.now
  @cpu.now = now
  match job {
    :handler(call) => {
      handler = @handlers.get(call.device.index) else cpu_was_exchanged()
      cost = handler(edit state, edit @cpu, call)
      @cpu.check_returned(now, :handler)
      @cpu.scheduler.charge_handler(call.device, cost)
    }
    :bottom_half(work) => {
      run = @bottom_halves.get(work.index) else cpu_was_exchanged()
      priority = @cpu.scheduler.queue.current
      cost = run(edit state, edit @cpu, work)
      @cpu.check_returned(now, :bottom_half, priority)
      @cpu.scheduler.charge_bottom_half(cost)
    }
  }
}

pub fn Dispatcher.line_report(self, line: Line) -> LineReport {
  require @cpu.scheduler.added.has(line.number)

  @cpu.scheduler.line_report(line.number)
}

// These do the same as the Cpu's methods, for code that's outside any driver.

pub fn Dispatcher.now(self) -> Duration { @cpu.scheduler.timeline.now }
pub fn Dispatcher.raise(edit self, device: Device) { @cpu.raise(device) }
pub fn Dispatcher.lower(edit self, device: Device) { @cpu.lower(device) }
pub fn Dispatcher.mask(edit self, device: Device) { @cpu.mask(device) }
pub fn Dispatcher.unmask(edit self, device: Device) { @cpu.unmask(device) }
pub fn Dispatcher.schedule(edit self, work: BottomHalf) { @cpu.schedule(work) }
pub fn Dispatcher.priority(self, work: BottomHalf) -> Priority { @cpu.priority(work) }
pub fn Dispatcher.waits(self, device: Device) -> Waits { @cpu.waits(device) }

pub fn Dispatcher.set_priority(edit self, work: BottomHalf, priority: Priority) {
  @cpu.set_priority(work, priority)
}

pub fn Dispatcher.bottom_half_waits(self, work: BottomHalf) -> Waits {
  @cpu.bottom_half_waits(work)
}

pub fn Dispatcher.responses(self, work: BottomHalf) -> Responses { @cpu.responses(work) }

// What a driver is lent while it runs. It's unique so that a driver can't raise or mask a copy by
// mistake. It holds the whole scheduler, so that a claim on this type holds whatever a driver does.
pub unique type Cpu {
  pub readonly now: Duration,  // When the driver started, in simulated time.
  scheduler: Scheduler,
}
  claim @scheduler.is_valid()
  // A driver's calls leave the time, the pass, the storms and the runs that have started alone.
  claim every pub method { @scheduler.was_only_driven(old @scheduler) }

// Makes a device ask for attention. That pulses an edge line, and holds a level line high until
// `lower` is called.
pub fn Cpu.raise(edit self, device: Device) { @scheduler.raise(device) }

// Makes a device let go of its level line, which stays high if another device is holding it. A
// pulse can't be taken back, so on an edge line this does nothing.
pub fn Cpu.lower(edit self, device: Device) { @scheduler.lower(device) }

// Masks a device's whole line, until that device unmasks it. That stops polls too.
pub fn Cpu.mask(edit self, device: Device) { @scheduler.set_masking(device, true) }

// The line stays masked if another of its devices has masked it too.
pub fn Cpu.unmask(edit self, device: Device) { @scheduler.set_masking(device, false) }

// Queues a bottom half, unless it's already waiting. If it's running or suspended, it runs again
// afterwards, and until then the unfinished run takes any turn that the new one gets.
pub fn Cpu.schedule(edit self, work: BottomHalf) { @scheduler.schedule(work) }

// Sets the priority of the runs that are queued from now on. Those that are already queued keep
// theirs, and so does a waiting run that a later request merges with.
pub fn Cpu.set_priority(edit self, work: BottomHalf, priority: Priority) {
  @scheduler.set_priority(work, priority)
}

// The priority that a new run of the bottom half would be queued with.
pub fn Cpu.priority(self, work: BottomHalf) -> Priority { @scheduler.queue.priority(work) }

// How long a device has waited, from each `raise` to the start of its handler. The longest wait
// also covers the time that a level device stays high after its handler.
pub fn Cpu.waits(self, device: Device) -> Waits {
  @scheduler.wiring.waits(device, @scheduler.timeline.now)
}

// How long a bottom half has waited, from each `schedule` to its start.
pub fn Cpu.bottom_half_waits(self, work: BottomHalf) -> Waits {
  @scheduler.queue.waits(work, @scheduler.timeline.now)
}

// How long a bottom half's runs have taken, from each one's `schedule` to the end of its cost.
pub fn Cpu.responses(self, work: BottomHalf) -> Responses { @scheduler.responses(work) }

// No call of the Cpu changes the time, the job in hand or the priority of a bottom half's run. But
// a driver that runs a second dispatcher can get hold of two Cpus, and could exchange them.
inline fn Cpu.check_returned(self, lent_at: Duration, job: JobInHand, priority: Priority? = none) {
  if @scheduler.timeline.now != lent_at or @scheduler.in_hand != job { cpu_was_exchanged() }
  if priority is some(of_run) and @scheduler.queue.current != of_run { cpu_was_exchanged() }
}

fn cpu_was_exchanged() -> never { panic("a driver exchanged its Cpu for another") }
