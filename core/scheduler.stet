// Decides what the processor does next, and moves simulated time along. It names each job and is
// told what it cost, but never runs a driver's code itself.
//
// Time moves in steps, and only to moments when something may happen. Nearly every step is routine:
// it calls the next handler of a pass, or starts a pass for a healthy line. Any other is a review,
// which looks at the alarms, the bottom halves and the lines that have stormed.

part driver_calls, scheduler_rules

import ./bottom_halves { BottomHalf, Priority, Queue, priority_count }
import ./catch_ups { CatchUp }
import ./lines { LineNumber, LineSet, distance, line_count }
import ./responses { Deadline, Responses }
import ./rests { Rests }
import ./simulated_time { end_of_time }
import ./storms { LineReport, StormGuard }
import ./timeline { Timeline }
import ./windows { StormPolicy }
import ./wiring { Device, Link, Trigger, Wiring }
import ./work_clock { Share, WorkClock }

// The processor time that a piece of a driver's code takes. It can't be 0, or a busy driver could
// keep simulated time from moving.
pub type Cost = Duration where it > 0s

// What a handler is told when it's called.
pub data Call {
  device: Device,   // The device that the handler was attached for.
  is_asking: Bool,  // False if the device has nothing new, as when another raised the line.
  is_poll: Bool,    // True if the line is paused because of a storm.
}

pub type Job = handler(Call) | bottom_half(BottomHalf)

// What a step has chosen to start.
type Start = handler(Device) | bottom_half(BottomHalf)

// A job is in hand from the step that names it until it has been charged for.
pub type JobInHand = nothing | handler | bottom_half

pub data LineTaken { number: LineNumber }

LineTaken is Shown {
  fn text(self) -> Text { "line {@number} has already been added" }
}

pub type Scheduler {
  pub readonly timeline: Timeline,
  pub readonly wiring: Wiring,
  pub readonly queue: Queue,
  pub readonly added: LineSet,
  rests: Rests,
  guard: StormGuard,
  pass: Pass,  // The latest, which may be over.
  last_in_round: LineNumber,
  clock: WorkClock,
  pub readonly in_hand: JobInHand,
}
  claim @wiring.is_up_to(@timeline.now) and @queue.is_up_to(@timeline.now)
  // Nothing that a driver does is a rest in itself.
  claim every pub method except [step, charge_handler] { @rests == old @rests }
  // Nothing cuts a pass short, takes a line's turn or changes a storm's or a bottom half's times,
  // apart from the methods whose own claims say how.
  claim every pub method except [step, add_device] { @pass == old @pass }
  claim every pub method except [step] { @last_in_round == old @last_in_round }
  claim every pub method except [step] {
    @guard.stormed == old @guard.stormed and @guard.alarm.poll_due == old @guard.alarm.poll_due
  }
  claim every pub method except [step, charge_handler, add_line] { @guard == old @guard }
  claim every pub method except [step, schedule, charge_handler, charge_bottom_half] {
    @clock == old @clock
  }
  claim every pub method except [
    step,
    raise,
    lower,
    set_masking,
    add_line,
    add_device,
    charge_handler,
  ] { identical(@wiring, old @wiring) }
  claim every pub method except [
    step,
    schedule,
    set_priority,
    add_bottom_half,
    charge_bottom_half,
  ] { identical(@queue, old @queue) }

// One call of each of a line's handlers, in the order that they were attached. Nothing interrupts
// a pass, and masking its line doesn't cut it short, since the later handlers would miss the edge.
type Pass { line: LineNumber, kind: PassKind, next: Link }

// Whether it still has a handler to call. It's closed as its last one starts.
fn Pass.is_open(self) -> Bool { @next.device() is not none }

fn Pass.next_start(self) -> Start? { :handler(try @next.device()) }

// How the line was chosen. A poll is always a turn in the round.
type PassKind = by_priority | in_round | poll

pub fn Scheduler.new(share: Share, catch_up: CatchUp) -> Scheduler {
  claim result.is_between_jobs()

  Scheduler {
    timeline: Timeline.new(),
    wiring: Wiring.new(),
    queue: Queue.new(catch_up),
    added: LineSet.empty(),
    rests: Rests.new(),
    guard: StormGuard.new(),
    pass: Pass { line: 0, kind: :by_priority, next: Link.empty() },
    last_in_round: line_count - 1,
    clock: WorkClock.new(share),
    in_hand: :nothing,
  }
}

pub fn Scheduler.add_line(edit self, line: LineNumber, trigger: Trigger, storm: StormPolicy?) {
  proved require @is_between_jobs()
  claim @is_between_jobs()
  claim if succeeds and storm is some(policy) { @guard.watches[line].policy == policy }
  claim every other: LineNumber {
    (succeeds and other == line) or @guard.watches[other] == (old @guard).watches[other]
  }

  claim @guard.alarm == old @guard.alarm

  if @added.has(line) { fail LineTaken { number: line } }
  @added.add(line)
  @wiring.set_trigger(line, trigger)
  @guard.set_policy(line, storm)
}

pub fn Scheduler.add_device(edit self, line: LineNumber) -> Device {
  proved require @is_between_jobs(), @added.has(line)
  claim @is_between_jobs() and @wiring.is_on(result.index, line)

  // A pass that still has handlers to call goes on as it was, and an older one can only gain this.
  claim @kept_turn(old self)
  claim @pass == old @pass or (not (old @pass).is_open() and @pass.next.device() == result)

  device = @wiring.add_device(line)

  // A device can join a closed pass until that pass's last handler ends.
  is_handling = @timeline.free_at > 0s and @timeline.now <= @timeline.free_at
  if is_handling and @pass.line == line and not @pass.is_open() {
    @pass.next = Link.to(device)
    @timeline.request_step()
  }

  device
}

pub fn Scheduler.add_bottom_half(edit self, priority: Priority, deadline: Deadline?) -> BottomHalf {
  proved require @is_between_jobs()
  claim @is_between_jobs() and @was_only_driven(old self)

  @queue.add_bottom_half(priority, deadline)
}

pub fn Scheduler.responses(self, work: BottomHalf) -> Responses {
  @queue.responses(work, @timeline.now, has_run_out: not @clock.is_running(@timeline.now))
}

pub fn Scheduler.line_report(self, line: LineNumber) -> LineReport {
  proved require @added.has(line)
  claim result.health
    == if @timeline.now < @guard.alarm.times[line].retry_at {
      :paused
    } else if @is_suspect_at(line, @timeline.now) {
      :on_trial
    } else {
      :healthy
    }

  (now, watch) = (@timeline.now, @guard.watches[line])
  LineReport {
    health: @guard.health(line, @wiring.controller.paused, now, @rests.has_rested(line, now)),
    interrupts: watch.interrupts,
    polls: watch.polls,
    storms: watch.storms,
  }
}

pub fn Scheduler.has_step_before(self, until: Duration) -> Bool { @timeline.next_step_at < until }

// Time only moves here.
pub fn Scheduler.skip_to(edit self, time: Duration) {
  proved require @is_between_jobs(), @timeline.now <= time <= @timeline.next_step_at
  claim @is_between_jobs() and @timeline.now == time

  // A jump never passes a ready line, a run's turn, a poll or the end of a pause. Any of it that no
  // handler takes brings every run closer to finishing.
  claim (old self).has_nothing_due_before(@timeline.now)
  claim @counted_work(old self, false)
  claim if @queue.has_work and @free_from() > (old self).free_from() {
    @finish_distance() < (old self).finish_distance()
  } else if @queue.has_work {
    @finish_distance() == (old self).finish_distance()
  }

  // Time that a line is waiting for gives no line a rest.
  claim every line: LineNumber {
    if not @wiring.controller.ready().is_empty() {
      @has_rested(line) == (old self).has_rested(line)
    }
  }

  @timeline.advance_to(time)
}

// Moves time on to the next step. If a job starts then, the caller has to run it and charge for it.
pub inline fn Scheduler.step(edit self) -> Job? {
  proved require @is_between_jobs(), @timeline.next_step_at < end_of_time
  claim never allocates

  // It comes when it was planned, and brings `run_until` closer to its end.
  claim @is_valid() and @has_in_hand(result)
  claim @timeline.now == old @timeline.next_step_at and @timeline.free_at == old @timeline.free_at
  claim @counted_down(old self)

  // It calls the right handler, for the line whose turn it is.
  claim @followed_pass(old self, result) and @served_only(old self, result)

  // It loses no edge, hides no storm and starves no line.
  claim @judged_lines(old self) and @gave_no_false_rest(old self) and @kept_places(old self)

  // It starts a run in its turn, and leaves none further from finishing.
  claim @started_in_turn(old self, result) and @counted_work(old self, @in_hand == :bottom_half)
  claim @kept_finishing(old self) and @respected_patience(old self)

  @skip_to(@timeline.next_step_at)
  start = @pass.next_start() else @start_routine_pass() else @review()
  spec is_new_pass = @pass.is_open() and not (old @pass).is_open()
  prove if is_new_pass { @chose_fairly(old self) }
  prove every line: LineNumber {
    if not (old @pass).is_open() {
      @treated_rightly(old self, line, is_new_pass and @is_delivering(line))
    }
  }

  match try start {
    :handler(device) => {
      @in_hand = :handler
      @pass.next = @wiring.device_after(device)
      is_asking = @wiring.serve(device, @timeline.now)
      :handler(Call { device, is_asking, is_poll: @pass.kind == :poll })
    }
    :bottom_half(work) => {
      @in_hand = :bottom_half
      :bottom_half(work)
    }
  }
}

// Does what a review would, if it's plain to see that a healthy line goes next. Otherwise it
// starts nothing.
inline fn Scheduler.start_routine_pass(edit self) -> Start? {
  proved require @can_start_job(), @reviews_in_time()
  claim result == @pass.next_start() and @noted_rests(old self, @pass.is_open())

  // It only takes the most urgent line that's ready, and never one that has stormed.
  claim if @pass.is_open() {
    @is_consistent()
      and @reviews_in_time()
      and (old @wiring).controller.ready().most_urgent() == @pass.line
      and not @guard.stormed.has(@pass.line)
      and not @clock.holds_off_interrupts(@timeline.now)
      and @chose_fairly(old self)
      and @wiring.is_next_on(@pass.line, -1, @pass.next.device())
      and every line: LineNumber { @treated_rightly(old self, line, @is_delivering(line)) }
  }

  // Otherwise, the most that it has done is to pause a line.
  claim if not @pass.is_open() {
    @can_start_job()
      and @kept_turn(old self)
      and @countdown() <= (old self).countdown()
      and every line: LineNumber {
        @left_alone(old self, line) or @has_just_paused(old self, line)
      }
  }

  if @timeline.now >= @timeline.review_at { return none }
  ready = @wiring.controller.ready()
  line = try ready.most_urgent()
  if not ready.intersection(@guard.stormed).is_empty() { return none }
  if not @admit(line) { return none }
  @open_pass(line, :by_priority)
}

// Starts a pass or a run, or else plans when the next step will be. It's `simd` for the sake of the
// newer bit instructions.
simd fn Scheduler.review(edit self) -> Start? {
  proved require @can_start_job(), @is_closed_for_slice()
  claim @is_consistent() and (started_run(result) is not none or result == @pass.next_start())
  claim @is_closed_for_slice()
  claim @noted_rests(old self, @pass.is_open())
  claim @reviews_in_time()
  claim @steps_in_time() and not @queue.is_outranked()
  claim if @pass.next.device() is some(device) {
    @chose_fairly(old self) and @wiring.is_next_on(@pass.line, -1, device)
  } else {
    @kept_turn(old self)
  }

  claim every line: LineNumber {
    @treated_rightly(old self, line, @pass.is_open() and @is_delivering(line))
  }

  claim if result is none { @countdown() < (old self).countdown() }
  claim @started_only(old self, started_run(result))
  claim @counted_work(old self, started_run(result) is not none)
  claim @kept_finishing(old self)
  claim not @pass.is_open() or not @clock.holds_off_interrupts(@timeline.now)
  claim if started_run(result) is not none {
    @timeline.next_step_at == @timeline.now
      and not @pass.is_open()
      and @queue.is_starting()
      and @queue.current < (old self).countdown().1
  }

  now = @timeline.now
  @answer_alarm()
  @end_trials()
  @review_stint()
  if @clock.holds_off_interrupts(now) {
    @wait_out_slice()
  } else if @choose_line() is some(line) {
    spec awake = self
    start = @start_pass(line)
    spec has_started = @pass.is_open()
    prove if has_started { @chose_fairly(old self) }
    prove every other: LineNumber {
      @treated_rightly(old self, other, has_started and @is_delivering(other))
    } by {
      @treated_rightly_since(old self, awake, other, has_started and @is_delivering(other))
    }

    @step_again()
    return start
  } else if not @has_run_to_start() {
    @sleep_until_alarm()
  }

  if @has_run_to_start() { :bottom_half(try @start_run()) } else { none }
}

// What comes next is planned once the run has been charged for.
inline fn Scheduler.start_run(edit self) -> BottomHalf? {
  proved require @can_start_job(), @is_closed_for_slice()
  proved require @has_run_to_start(), @queue.cost_left(@queue.turn, 0) == 0
  claim @can_start_job() and @is_closed_for_slice() and @reviews_in_time() and @steps_in_time()
  claim result is not none and @queue.is_starting()
  claim @queue.current == old @queue.turn
  claim @queue.current == (old @queue).leader()
  claim @started_only(old self, result) and @counted_work(old self, true)
  claim @kept_finishing(old self)

  @timeline.request_review()
  @queue.start(@timeline.now)
}

fn Scheduler.has_run_to_start(self) -> Bool { @queue.has_work and @queue.stint == 0 }

// Ends a stint that has run out or is outranked, and resumes the run whose turn it then is, if that
// has started. Ends the bottom halves' slice if the last of them has finished.
inline fn Scheduler.review_stint(edit self) {
  proved require @can_start_job(), @is_closed_for_slice()
  claim @can_start_job() and @is_closed_for_slice()
  claim @queue.has_work or not @clock.holds_off_interrupts(@timeline.now)
  claim @clock.is_running(@timeline.now) == (@queue.stint > 0)
  claim not @queue.is_outranked()
  claim not @has_run_to_start() or @queue.cost_left(@queue.turn, 0) == 0
  claim @started_only(old self, none) and @counted_work(old self, false)
  claim @kept_finishing(old self)
  claim @switches_left(@timeline.now) <= (old self).switches_left(@timeline.now)

  now = @timeline.now
  if @clock.is_running(now) and not @queue.is_outranked() { return }
  if @queue.stint > 0 { @queue.end_stint(@clock.unused(now), now) }
  if @queue.has_work {
    @queue.resume()
    @clock.start_work(now, @queue.stint)
  } else {
    @clock.end_slice()
  }
}

inline fn Scheduler.wait_out_slice(edit self) {
  proved require @can_start_job(),
    @is_closed_for_slice(),
    @clock.holds_off_interrupts(@timeline.now)
  claim @reviews_in_time() and @steps_in_time() and @is_closed_for_slice()
  claim @noted_rests(old self, false)
  claim (@timeline.next_step_at > @timeline.now) == @clock.is_running(@timeline.now)

  @timeline.plan(review_at: @timeline.now, step_at: min(@clock.work_end(), @clock.slice_end()))
  @rests.close_until(@timeline.next_step_at)
}

inline fn Scheduler.answer_alarm(edit self) {
  proved require @can_start_job()
  claim @can_start_job() and @timeline.now < @guard.alarm.next_at
  claim @countdown() <= (old self).countdown()
  claim every line: LineNumber {
    @wiring.controller.paused.has(line) == (old self).is_paused_at(line, @timeline.now)
      and @is_paused_at(line, @timeline.now) == @wiring.controller.paused.has(line)
      and @waiting_lines().has(line) == (old self).wants_pass(line, @timeline.now)
  }

  claim every line: LineNumber { @only_woke(old self, line) }
  claim @guard.watches == old @guard.watches and @guard.alarm.times == old @guard.alarm.times
  claim @rests.closed_until >= old @rests.closed_until

  if @timeline.now < @guard.alarm.next_at { return }
  var paused = copy @wiring.controller.paused
  @guard.alarm.wake(edit paused, @timeline.now)
  @rests.forget(@wiring.controller.paused.without(paused), @timeline.now)
  @wiring.set_paused(paused)
}

// A trial is over as soon as its window could end. That lasts until the line's next interrupt, and
// only changes what runs while the line is ready, so it needs no alarm.
inline fn Scheduler.end_trials(edit self) {
  proved require @can_start_job()
  claim @can_start_job()
  claim every line: LineNumber {
    @guard.stormed.has(line)
      == if @wiring.controller.ready().has(line) {
        (old self).is_suspect_at(line, @timeline.now)
      } else {
        (old @guard).stormed.has(line)
      }
  }

  @guard.end_trials(
    @wiring.controller.ready().without(@rests.unrested_at(@timeline.now)),
    @timeline.now,
  )
}

// Has the next step come at once. It can be a routine one, unless a poll is due.
inline fn Scheduler.step_again(edit self) {
  proved require @timeline.free_at <= @timeline.now, not @clock.holds_off_interrupts(@timeline.now)
  claim @reviews_in_time() and @steps_in_time() and @is_closed_for_slice()
  claim @timeline.next_step_at == @timeline.now

  now = @timeline.now
  @timeline.plan(review_at: if @due_polls().is_empty() { @next_alarm() } else { now }, step_at: now)
}

fn Scheduler.sleep_until_alarm(edit self) {
  proved require @timeline.free_at <= @timeline.now, not @pass.is_open()
  proved require @waiting_lines().is_empty(), not @clock.holds_off_interrupts(@timeline.now)
  claim @reviews_in_time() and @steps_in_time() and @is_closed_for_slice()
  claim @timeline.next_step_at == max(@next_alarm(), @timeline.now)

  alarm = @next_alarm()
  @timeline.plan(review_at: alarm, step_at: alarm)
}

// When a poll falls due, a pause runs out or a stint ends. Handlers can make that later, but
// a review that comes early does no harm.
fn Scheduler.next_alarm(self) -> Duration {
  if @queue.has_work { min(@clock.work_end(), @guard.alarm.next_at) } else { @guard.alarm.next_at }
}

pub inline fn Scheduler.charge_handler(edit self, device: Device, cost: Cost) {
  proved require @is_valid(), @in_hand == :handler
  claim never allocates
  claim @is_between_jobs()
    and @wiring.has_ended_handler(device, @timeline.free_at, old @wiring.pins)
  claim @wiring.controller == old @wiring.controller
  claim @timeline.free_at == @timeline.now + cost
  claim every line: LineNumber { @has_rested(line) == (old self).has_rested(line) }

  // A handler takes nothing off a stint, and brings every run closer to finishing. It can only fail
  // to if patience ran out earlier in its pass, or time itself runs out.
  claim @timeline.free_at == end_of_time or @work_left() == (old self).work_left()
  claim if @timeline.free_at < end_of_time and @queue.has_work {
    if (old @clock).holds_off_interrupts(@timeline.now) {
      @finish_distance() == (old self).finish_distance()
    } else {
      @finish_distance() < (old self).finish_distance()
    }
  }

  // A line's gap, and the wait for its next poll, start when its last handler ends.
  claim every line: LineNumber {
    if line == @pass.line and not @pass.is_open() {
      @has_ended_pass(old @guard)
    } else {
      @guard.kept_line(old @guard, line)
    }
  }

  @in_hand = :nothing
  now = @timeline.now
  end = now + cost
  @wiring.end_handler(device, end)
  @timeline.keep_busy_until(end)
  @rests.close_until(end)
  if @queue.has_work {
    @clock.hold_up(now, cost)
    if @clock.holds_off_interrupts(now) { @timeline.review_by(now) }
  }

  if @pass.is_open() { return }
  if @wiring.controller.paused.has(@pass.line) {
    @guard.end_poll(@pass.line, end)
    @timeline.review_by(@guard.alarm.next_at)
  } else {
    @guard.end_interrupt(@pass.line, end)
  }

  if @wiring.controller.ready().is_empty() { @timeline.step_at(@timeline.review_at) }
}

pub inline fn Scheduler.charge_bottom_half(edit self, cost: Cost) {
  proved require @is_valid(), @in_hand == :bottom_half
  claim never allocates
  claim @is_between_jobs() and @started_only(old self, none)
  claim every priority: Priority {
    @cost_left(priority)
      == if priority == old @queue.current { cost.micros() } else { (old self).cost_left(priority) }
  }

  claim @finish_distance() <= (old self).finish_distance()
  claim @timeline.next_step_at > @timeline.now or @countdown().1 <= old @queue.current

  @in_hand = :nothing
  now = @timeline.now
  @queue.charge(cost.micros())
  @clock.start_work(now, @queue.stint)
  can_go_on = @waiting_lines().is_empty() and not @queue.is_outranked()
  if can_go_on and not @clock.holds_off_interrupts(now) {
    @sleep_until_alarm()
  } else {
    @timeline.request_review()
  }
}

fn Scheduler.waiting_lines(self) -> LineSet { @wiring.controller.ready().union(@due_polls()) }

fn Scheduler.due_polls(self) -> LineSet { @guard.alarm.poll_due.without(@wiring.controller.masked) }

// Whether the next pass is a turn in the round. While a line that has stormed is waiting, that's
// every other pass, and all of them if no healthy line is waiting too.
fn Scheduler.is_round_next(self) -> Bool {
  claim if result {
    @waiting_lines().intersection(@guard.stormed).most_urgent() is some(line)
      and @waiting_lines().has(line)
      and @guard.stormed.has(line)
  }

  waiting = @waiting_lines()
  not waiting.intersection(@guard.stormed).is_empty()
    and (@pass.kind == :by_priority or waiting.without(@guard.stormed).is_empty())
}

// Healthy lines go by priority. Lines that have stormed give theirs up, and wait for their turn in
// a round of all the waiting lines. Healthy ones have to be in that round too, since an urgent one
// may be ready again after every poll, and so take all the passes that go by priority.
fn Scheduler.choose_line(self) -> LineNumber? {
  proved require every line: LineNumber {
    not (@waiting_lines().has(line) and @has_passed_trial(line, @timeline.now))
  }

  // If any line is waiting then one is chosen, and it's the one whose turn it is.
  claim if result is some(line) { @waiting_lines().has(line) } else { @waiting_lines().is_empty() }
  claim every other: LineNumber {
    if result is some(line) and @waiting_lines().has(other) {
      @goes_before(line, other, @is_round_next(), @timeline.now)
    }
  }

  // It's never a line that a driver has masked, or a paused one that has no poll due.
  claim if result is some(line) {
    not @wiring.controller.masked.has(line)
      and (not @wiring.controller.paused.has(line) or @guard.alarm.poll_due.has(line))
  }

  waiting = @waiting_lines()
  if @is_round_next() {
    waiting.next_after(@last_in_round)
  } else {
    waiting.without(@guard.stormed).most_urgent()
  }
}

// Starts a poll or an interrupt for the line that a review has chosen, unless it's found to storm.
inline fn Scheduler.start_pass(edit self, line: LineNumber) -> Start? {
  proved require @can_start_job(), @waiting_lines().has(line)
  proved require @timeline.now < @guard.alarm.next_at, not @has_passed_trial(line, @timeline.now)
  proved require @is_round_next() or not @guard.stormed.has(line)
  claim @is_consistent() and result == @pass.next_start()
  claim @noted_rests(old self, @pass.is_open())
  claim @pass.is_open() or @countdown() < (old self).countdown()
  claim if @pass.next.device() is some(device) {
    @pass.line == line
      and (@pass.kind != :by_priority) == (old self).is_round_next()
      and @noted_turn(old self)
      and @wiring.is_next_on(line, -1, device)
  } else {
    @kept_turn(old self)
  }

  claim every other: LineNumber { other == line or @left_alone(old self, other) }
  claim @treated_rightly(old self, line, @pass.is_open() and @is_delivering(line))

  turn: PassKind = if @is_round_next() { :in_round } else { :by_priority }
  is_poll = @wiring.controller.paused.has(line)
  if is_poll { @guard.start_poll(line) } else if not @admit(line) { return none }
  @open_pass(line, if is_poll { :poll } else { turn })
}

// Every pass starts here, once its line has been chosen and let through.
inline fn Scheduler.open_pass(edit self, line: LineNumber, kind: PassKind) -> Start {
  @rests.note_pass(line, @wiring.controller.asking(), @timeline.now)
  if kind != :by_priority { @last_in_round = line }
  first = @wiring.first_device(line)
  @pass = Pass { line, kind, next: Link.to(first) }
  :handler(first)
}

// Returns false if the line turns out to be storming. Its edge then stays latched, and polls leave
// it there too.
inline fn Scheduler.admit(edit self, line: LineNumber) -> Bool {
  proved require @can_start_job(), @wiring.controller.ready().has(line)
  proved require not @has_passed_trial(line, @timeline.now)
  claim @can_start_job()
  claim every other: LineNumber { other == line or @left_alone(old self, other) }
  claim result or (@has_just_paused(old self, line) and @countdown() < (old self).countdown())
  claim @treated_rightly(old self, line, result)
  claim if result {
    @guard.alarm.next_at == old @guard.alarm.next_at
      and @guard.alarm.poll_due == old @guard.alarm.poll_due
      and @guard.stormed == old @guard.stormed
      and @wiring.controller.paused == (old @wiring).controller.paused
  }

  is_delayed = @wiring.asking_since(line) < @timeline.now
  if not @guard.admit(line, @timeline.now, @rests.has_rested(line, @timeline.now), is_delayed) {
    var paused = copy @wiring.controller.paused
    paused.add(line)
    @wiring.set_paused(paused)
    return false
  }

  @wiring.acknowledge(line)
  true
}
