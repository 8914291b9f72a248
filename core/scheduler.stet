// Decides what the processor does next, and moves simulated time along. It names each job and is
// told what it cost, but never runs a driver's code itself.

import ./bottom_halves { BottomHalf }
import ./cpu { Cpu, Device, Trigger }
import ./lines { LineNumber, LineSet, line_count }
import ./storms { LineReport, StormGuard, StormPolicy }
import ./work_clock { Share, WorkClock }

// The processor time that a piece of a driver's code takes. It can't be 0, or a busy driver could
// keep simulated time from moving.
pub type Cost = Duration where it > 0s

// What a handler is told when it's called.
pub data Call {
  device: Device,   // The device that the handler was attached for.
  is_asking: Bool,  // False if the device has nothing new, as when another raised the line.
  is_poll: Bool,    // True if the line is paused because of a storm.
}

pub type Job = handler(Call) | bottom_half(BottomHalf)

pub data LineTaken { number: LineNumber }

LineTaken is Shown {
  fn text(self) -> Text { "line {@number} has already been added" }
}

pub type Scheduler {
  pub cpu: Cpu,
  added: LineSet,
  guard: StormGuard,
  pass: Pass,               // The latest, which may be over.
  was_suspects_turn: Bool,  // Whether the last pass was for a line that had stormed.
  last_suspect: LineNumber,
  clock: WorkClock,
}

// One call of each of a line's handlers, in the order that they were attached. Nothing interrupts
// a pass, and masking its line doesn't cut it short, since the later handlers would miss the edge.
type Pass { line: LineNumber, next: Device? }

pub fn Scheduler.new(share: Share) -> Scheduler {
  Scheduler {
    cpu: Cpu.new(),
    added: LineSet.empty(),
    guard: StormGuard.new(),
    pass: Pass { line: 0, next: none },
    was_suspects_turn: false,
    last_suspect: line_count - 1,
    clock: WorkClock.new(share),
  }
}

pub fn Scheduler.add_line(edit self, line: LineNumber, trigger: Trigger, storm: StormPolicy?) {
  if @added.has(line) { fail LineTaken { number: line } }
  @added.add(line)
  @cpu.set_trigger(line, trigger)
  @guard.set_policy(line, storm)
}

pub fn Scheduler.add_device(edit self, line: LineNumber) -> Device {
  device = @cpu.add_device(line)

  // A pass is closed as its last handler starts, but a device can join it until that one ends.
  is_handling = @cpu.free_at > 0s and @cpu.now <= @cpu.free_at
  if is_handling and @pass.line == line and @pass.next is none {
    @pass.next = device
    @cpu.request_step()
  }

  device
}

pub fn Scheduler.add_bottom_half(edit self) -> BottomHalf { @cpu.queue.add_bottom_half() }

pub fn Scheduler.line_report(self, line: LineNumber) -> LineReport { @guard.report(line, @cpu.now) }

pub fn Scheduler.has_step_before(self, until: Duration) -> Bool { @cpu.next_step_at < until }

// Call this only when there's no step before `time`.
pub fn Scheduler.skip_to(edit self, time: Duration) { @cpu.advance_to(time) }

// Moves time on to the start of the next job, which the caller has to run and then charge for.
// Returns none if no job starts before `until`.
pub fn Scheduler.next_job(edit self, until: Duration) -> Job? {
  claim never allocates

  // A bottom half never starts while another run of any of them, or a handler, is unfinished.
  tested claim if result is some(:bottom_half(_)) {
    not @clock.is_running(@cpu.now) and @pass.next is none and @cpu.free_at <= @cpu.now
  }

  while @has_step_before(until) {
    @cpu.advance_to(@cpu.next_step_at)
    if @pass.next is some(device) { return :handler(@start_handler(device)) }

    now = @cpu.now
    is_running = @clock.is_running(now)
    if not is_running and @cpu.queue.finish() { @clock.end_slice() }
    @guard.wake(now)
    if not @clock.holds_off_interrupts(now) and @choose_line() is some(line) {
      if @start_pass(line) { return :handler(@start_handler(@cpu.first_device(line))) }
    } else if not is_running and @cpu.queue.take_first(now) is some(work) {
      return :bottom_half(work)
    } else {
      @plan_step(now)
    }
  }

  none
}

fn Scheduler.start_handler(edit self, device: Device) -> Call {
  @pass.next = @cpu.device_after(device)
  Call { device, is_asking: @cpu.serve(device), is_poll: @guard.paused.has(@pass.line) }
}

pub fn Scheduler.charge_handler(edit self, cost: Cost) {
  claim never allocates

  end = @cpu.now + cost
  @cpu.keep_busy_until(end)
  if @cpu.queue.has_work { @clock.hold_up(@cpu.now, cost) }
  if @pass.next is none {
    @guard.end_pass(@pass.line, end)
    @plan_step(end)
  }
}

pub fn Scheduler.charge_bottom_half(edit self, cost: Cost) {
  claim never allocates

  @clock.start_work(@cpu.now, cost)
  @plan_step(@cpu.now)
}

// Finds the first time, from `start` on, when a job could start or a bottom half ends.
fn Scheduler.plan_step(edit self, start: Duration) {
  time = if @clock.holds_off_interrupts(start) {
    min(@clock.work_end(), @clock.slice_end())
  } else if not @waiting_lines().is_empty() {
    start
  } else if @cpu.queue.has_work {
    min(@clock.work_end(), @guard.next_alarm)
  } else {
    @guard.next_alarm
  }

  @cpu.step_at(max(start, time))
}

// The lines that are ready for an interrupt, or due for a poll.
fn Scheduler.waiting_lines(self) -> LineSet {
  @cpu.ready_lines().without(@guard.paused).union(@guard.poll_due.without(@cpu.masked_lines()))
}

// Healthy lines go by priority. Lines that have stormed give theirs up, and go round in turn, with
// every other pass at most while a healthy line waits. So however many of them there are, their
// polls and retries neither starve the healthy lines nor are starved by them.
fn Scheduler.choose_line(self) -> LineNumber? {
  claim if result is some(line) { not @cpu.masked_lines().has(line) }
  claim if result is some(line) and @guard.paused.has(line) { @guard.poll_due.has(line) }

  // If any line may be served, then one is.
  claim every line: LineNumber {
    if @cpu.ready_lines().has(line) and not @guard.paused.has(line) { result is not none }
  }

  // A line that has stormed never goes twice in a row while a healthy one waits.
  claim every line: LineNumber {
    if @was_suspects_turn
        and @cpu.ready_lines().has(line)
        and not @guard.paused.has(line)
        and not @guard.suspect.has(line) {
      result is some(chosen) and chosen <= line and not @guard.suspect.has(chosen)
    }
  }

  ready = @cpu.ready_lines().without(@guard.paused)
  polls = @guard.poll_due.without(@cpu.masked_lines())
  healthy = ready.without(@guard.suspect).most_urgent()
  suspect = ready.intersection(@guard.suspect).union(polls).next_after(@last_suspect)
  if @was_suspects_turn { healthy else suspect } else { suspect else healthy }
}

// If the line turns out to be storming, no pass starts. Its edge stays latched, and polls leave it
// there too.
fn Scheduler.start_pass(edit self, line: LineNumber) -> Bool {
  is_suspect = @guard.suspect.has(line)
  if @guard.paused.has(line) {
    @guard.start_poll(line)
  } else {
    if not @guard.admit(line, @cpu.ready_since(line), @cpu.now) { return false }
    @cpu.acknowledge(line)
  }

  @was_suspects_turn = is_suspect
  if is_suspect { @last_suspect = line }
  @pass.line = line
  true
}
