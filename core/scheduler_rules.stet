// The terms that the scheduler's claims are stated in. None of this is compiled. Where there's a
// `was`, it's the scheduler before a call, and `self` is the scheduler after it.

part of scheduler

// What always holds.

// What's true of a scheduler whenever a driver or the program can see it. Its own helpers break
// this partway through a step, so it's claimed of the Cpu and not of the Scheduler.
pub spec fn Scheduler.is_valid(self) -> Bool {
  @is_consistent()
    and @remembers_edges()
    and @reviews_in_time()
    and @steps_in_time()
    and @suspends_at_once()
    and @job_starts_now()
    and @counts_rests()
    and @charges_patience()
}

// A valid scheduler that isn't waiting to be told a job's cost.
pub spec fn Scheduler.is_between_jobs(self) -> Bool { @is_valid() and @in_hand == :nothing }

// Where a step stands as it chooses what to do: time has reached it, and no pass is under way.
spec fn Scheduler.can_start_job(self) -> Bool {
  @is_consistent()
    and @in_hand == :nothing
    and not @pass.is_open()
    and @timeline.now == @timeline.next_step_at
    and @timeline.now < end_of_time
}

// Whether the devices and the waiting runs are all that has changed, apart from the plan. Patience
// can be used up too, but only partway through a handler's cost, when no driver's code runs.
pub spec fn Scheduler.was_only_driven(self, was: Scheduler) -> Bool {
  identical(self, Scheduler {
    ..was,
    timeline: @timeline,
    wiring: @wiring,
    queue: @queue,
    clock: @clock,
  })
    and @timeline.now == was.timeline.now
    and @timeline.free_at == was.timeline.free_at
    and @queue.only_queued(was.queue)
    and (@clock == was.clock or (@timeline.now < @timeline.free_at and not was.queue.has_work))
}

// Whether a driver's call has asked for a step if it made a line ready, and for a review if it
// unmasked one, added the only work or outranked a stint. It never puts either of those off.
spec fn Scheduler.has_asked_for_step(self, was: Scheduler) -> Bool {
  (before, after) = (was.wiring.controller, @wiring.controller)
  steps_at_once = @timeline.next_step_at == @free_from()
  reviews_at_once = steps_at_once and @timeline.review_at == @timeline.now
  has_no_new_line = after.ready().without(before.ready()).is_empty()
  reviews_at_once
    or (@timeline.review_at == was.timeline.review_at
      and @queue.has_work == was.queue.has_work
      and (was.queue.is_outranked() or not @queue.is_outranked())
      and before.masked.without(after.masked).is_empty()
      and (steps_at_once
        or (has_no_new_line and @timeline.next_step_at == was.timeline.next_step_at)))
}

// The first moment from now when no handler is running.
spec fn Scheduler.free_from(self) -> Duration { max(@timeline.now, @timeline.free_at) }

// The parts agree with each other. Unlike the rest, this holds between a step's helpers too.
spec fn Scheduler.is_consistent(self) -> Bool {
  is_mid_pass = @pass.is_open() or @in_hand == :handler
  polling: LineNumber? = if is_mid_pass and @pass.kind == :poll { @pass.line } else { none }
  @guard.keeps_watch(@wiring.controller.paused, polling)
    and (@queue.has_work or @clock.is_idle(@timeline.now.micros()))
    and (@free_from() == end_of_time or @clock.is_within_limits(@free_from().micros()))
    and (@free_from() == end_of_time or @work_left() <= @queue.stint)
    and (if @pass.next.device() is some(next) { @wiring.is_on(next.index, @pass.line) })
    and @counts_time()
    and @timeline.free_at <= @rests.closed_until
    and every line: LineNumber {
      if @wiring.has_devices(line) {
        @added.has(line)
      } else {
        not @wiring.controller.paused.has(line) and not @rests.unrested.has(line)
      }
    }
}

// No window has been told of time that has yet to come, unless its line is paused until then.
spec fn Scheduler.counts_time(self) -> Bool {
  every line: LineNumber {
    watch = @guard.watches[line]
    watch.counted_until <= @free_from()
      or (@wiring.controller.paused.has(line)
        and watch.counted_until == @guard.alarm.times[line].retry_at)
  }
}

// No edge is lost. While a device waits, its edge is latched or the present pass has yet to call
// it.
spec fn Scheduler.remembers_edges(self) -> Bool {
  every at, pin in @wiring.pins {
    if pin.signal == :pulses and pin.meter.is_waiting() {
      @wiring.controller.latched.has(pin.line)
        or (pin.line == @pass.line and @pass.next.device() is some(next) and next.index <= at)
    }
  }
}

// A routine step is only allowed while a review would find nothing but the lines that are ready.
spec fn Scheduler.reviews_in_time(self) -> Bool {
  free_from = @free_from()
  @timeline.review_at <= free_from
    or (@timeline.review_at <= @next_alarm()
      and @due_polls().is_empty()
      and not @clock.holds_off_interrupts(free_from))
}

// A step is only put off for the bottom halves' slice, or until the next review if no line is
// ready.
spec fn Scheduler.steps_in_time(self) -> Bool {
  step_at = @timeline.next_step_at
  is_in_slice = @clock.holds_off_interrupts(@free_from())
    and step_at <= min(@clock.work_end(), @clock.slice_end())
  is_quiet = @wiring.controller.ready().is_empty() and step_at <= @timeline.review_at
  step_at == @free_from() or (not @pass.is_open() and (is_in_slice or is_quiet))
}

// A run that's outranked is reviewed before it has any more time.
spec fn Scheduler.suspends_at_once(self) -> Bool {
  if @queue.is_outranked() {
    @timeline.review_at <= @free_from() and @timeline.next_step_at == @free_from()
  }
}

spec fn Scheduler.job_starts_now(self) -> Bool {
  starts_now = @timeline.now == @timeline.next_step_at and @timeline.now < end_of_time
  match @in_hand {
    :nothing => true
    :handler => starts_now
    :bottom_half => starts_now and not @pass.is_open() and @queue.is_starting()
  }
}

// No pass or slice gives a line time to rest.
spec fn Scheduler.counts_rests(self) -> Bool {
  is_mid_pass = @pass.is_open() or @in_hand == :handler
  @is_closed_for_slice() and (if is_mid_pass { @timeline.now <= @rests.closed_until })
}

spec fn Scheduler.is_closed_for_slice(self) -> Bool {
  if @clock.holds_off_interrupts(@free_from()) { @timeline.next_step_at <= @rests.closed_until }
}

// While a run is unfinished, the rest of any handler that's running has come off its patience,
// whenever it was scheduled.
spec fn Scheduler.charges_patience(self) -> Bool {
  end = @timeline.free_at.micros()
  rest = end - @timeline.now.micros()
  if @queue.has_work and rest > 0 and @timeline.free_at < end_of_time {
    @clock.slice_left(end) > 0
      and @clock.patience_left(end) <= max(@clock.share.patience.micros() - rest, 0)
  }
}

// What a step does, in the order that `step` claims it. `job` is the job that it names, if any.

spec fn Scheduler.has_in_hand(self, job: Job?) -> Bool {
  @in_hand == match job {
    none => :nothing
    some(:handler(_)) => :handler
    some(:bottom_half(_)) => :bottom_half
  }
}

// A handler's cost moves time on, so only the other steps have to show that they get somewhere.
spec fn Scheduler.counted_down(self, was: Scheduler) -> Bool {
  (if @in_hand == :nothing { @countdown() < was.countdown() })
    and (if @in_hand == :bottom_half { @queue.current < was.countdown().1 })
}

// A pass is for the line whose turn it is, and calls each of that line's handlers in order.
spec fn Scheduler.followed_pass(self, was: Scheduler, job: Job?) -> Bool {
  is_right_job = if was.pass.next.device() is some(next) {
    job is some(:handler(call)) and call.device == next and @kept_turn(was)
  } else if job is some(:handler(call)) {
    @chose_fairly(was) and @wiring.is_next_on(@pass.line, -1, call.device)
  } else {
    @kept_turn(was)
  }

  is_right_job
    and if job is some(:handler(call)) {
      @wiring.is_on(call.device.index, @pass.line)
        and @wiring.is_next_on(@pass.line, call.device.index, @pass.next.device())
        and call.is_poll == (@pass.kind == :poll)
    }
}

// A step only ends the wait of the device whose handler it names, and that handler is told.
spec fn Scheduler.served_only(self, was: Scheduler, job: Job?) -> Bool {
  if job is some(:handler(call)) {
    @wiring.has_served(call.device, was.wiring.pins)
      and was.wiring.pins.get(call.device.index) is some(pin)
      and call.is_asking == (pin.meter.is_waiting() or pin.signal == :high)
  } else {
    @wiring.pins == was.wiring.pins
  }
}

// Edges are taken and storms are judged between passes, and only there.
spec fn Scheduler.judged_lines(self, was: Scheduler) -> Bool {
  if was.pass.is_open() {
    @guard == was.guard and @wiring.controller == was.wiring.controller
  } else {
    every line: LineNumber {
      @treated_rightly(was, line, @in_hand == :handler and @is_delivering(line))
    }
  }
}

// While any line is ready, one that goes on asking gets no rest from one pass to the next. Nor does
// it keep one that it had during a pause.
spec fn Scheduler.gave_no_false_rest(self, was: Scheduler) -> Bool {
  every line: LineNumber {
    has_ended_pause = not was.pass.is_open() and was.has_outlasted_pause(line, @timeline.now)
    if @has_started_pass(was) and line == @pass.line {
      not @has_rested(line)
    } else if was.is_asking(line) and has_ended_pause {
      not @has_rested(line)
    } else if was.is_asking(line) and not was.wiring.controller.ready().is_empty() {
      @has_rested(line) == was.has_rested(line)
    }
  }
}

// Storms starve nobody, whatever the other lines do.
spec fn Scheduler.kept_places(self, was: Scheduler) -> Bool {
  every line: LineNumber {
    if @has_started_pass(was) { @kept_place(was, line) }
  }
}

// A run only starts in its turn, and never while a pass or a handler is unfinished. `started_only`
// says the same of its bottom half's last run, and `counted_work` of the runs of its priority.
spec fn Scheduler.started_in_turn(self, was: Scheduler, job: Job?) -> Bool {
  if job is some(:bottom_half(work)) {
    @started_only(was, work) and not @pass.is_open() and @timeline.free_at <= @timeline.now
  } else {
    @started_only(was, none)
  }
}

// No pass starts once the bottom halves' patience has run out.
spec fn Scheduler.respected_patience(self, was: Scheduler) -> Bool {
  if @has_started_pass(was) { not @clock.holds_off_interrupts(@timeline.now) }
}

spec fn Scheduler.has_started_pass(self, was: Scheduler) -> Bool {
  @in_hand == :handler and not was.pass.is_open()
}

// When time may pass.

// Whether time can go straight to `time` without passing anything that should have run. This looks
// at the lines, the pauses and the queue themselves, and not at the times that were planned for
// them.
pub spec fn Scheduler.has_nothing_due_before(self, time: Duration) -> Bool {
  start = @free_from().micros()
  gap = time.micros() - start
  if gap <= 0 { return true }

  is_working = @clock.work_left(start) >= gap and @queue.current == @queue.turn
  is_in_slice = is_working and @clock.slice_left(start) >= gap and @clock.patience_left(start) == 0
  not @pass.is_open()
    and (is_working or not @queue.has_work)
    and (is_in_slice
      or (@devices_can_wait() and every line: LineNumber { @line_can_wait(line, time) }))
}

// Whether every device that wants attention is on a line that's masked or paused.
spec fn Scheduler.devices_can_wait(self) -> Bool {
  every pin in @wiring.pins {
    if pin.meter.is_waiting() or pin.signal == :high {
      @wiring.controller.masked.has(pin.line) or @wiring.controller.paused.has(pin.line)
    }
  }
}

spec fn Scheduler.line_can_wait(self, line: LineNumber, time: Duration) -> Bool {
  times = @guard.alarm.times[line]
  is_masked = @wiring.controller.masked.has(line)
  if @wiring.controller.paused.has(line) {
    time <= times.retry_at
      and (is_masked or (time <= times.poll_at and not @guard.alarm.poll_due.has(line)))
  } else {
    is_masked or not @is_asking(line)
  }
}

spec fn Scheduler.is_asking(self, line: LineNumber) -> Bool {
  @wiring.controller.latched.has(line) or @wiring.controller.asserted.has(line)
}

// This falls with every step, so `run_until` ends. A step that doesn't put the next one later has
// to start or resume a run, answer the alarm or pause a line.
pub spec fn Scheduler.countdown(self) -> (Int, Int, Int, Int) {
  time = @timeline.next_step_at
  (
    end_of_time.micros() - time.micros(),
    @switches_left(time),
    Int(@guard.alarm.next_at <= time),
    (1 << 64) - @wiring.controller.paused.weight(),
  )
}

// Several runs can start at the same time, but only if each is more urgent than the last.
spec fn Scheduler.switches_left(self, time: Duration) -> Int {
  queue = @queue
  if queue.stint > 0 and not @clock.is_running(time) {
    priority_count + 1
  } else if @has_run_to_start() or queue.is_outranked() {
    queue.leader() + 1
  } else {
    0
  }
}

// Whose turn it is.

// A pause that has run out by `time` doesn't count, even if no step has ended it yet.
spec fn Scheduler.is_paused_at(self, line: LineNumber, time: Duration) -> Bool {
  @wiring.controller.paused.has(line) and time < @guard.alarm.times[line].retry_at
}

// Whether a line's pause has run out by `time`, and no step has ended it yet.
spec fn Scheduler.has_outlasted_pause(self, line: LineNumber, time: Duration) -> Bool {
  @wiring.controller.paused.has(line) and not @is_paused_at(line, time)
}

// Whether a line's trial is over by `time`, and no step has ended it yet.
spec fn Scheduler.has_passed_trial(self, line: LineNumber, time: Duration) -> Bool {
  @guard.stormed.has(line)
    and not @wiring.controller.paused.has(line)
    and @guard.watches[line].ends_window(time, @has_rested(line))
}

// Whether a line is paused or on trial at `time`, and so has no priority.
spec fn Scheduler.is_suspect_at(self, line: LineNumber, time: Duration) -> Bool {
  @guard.stormed.has(line) and not @has_passed_trial(line, time)
}

// Whether a line is owed an interrupt at `time`, or a poll if it's paused.
spec fn Scheduler.wants_pass(self, line: LineNumber, time: Duration) -> Bool {
  is_poll_due = @guard.alarm.poll_due.has(line) or @guard.alarm.times[line].poll_at <= time
  not @wiring.controller.masked.has(line)
    and if @is_paused_at(line, time) { is_poll_due } else { @is_asking(line) }
}

// Healthy lines go by priority, and the round takes any line in turn. The two alternate while both
// a healthy line and one that has stormed are waiting.
spec fn Scheduler.goes_before(
  self,
  line: LineNumber,
  other: LineNumber,
  is_in_round: Bool,
  time: Duration,
) -> Bool {
  if is_in_round {
    distance(@last_in_round, line) <= distance(@last_in_round, other)
      and (@is_suspect_at(other, time) or @pass.kind == :by_priority)
  } else {
    not @is_suspect_at(line, time)
      and if @is_suspect_at(other, time) { @pass.kind != :by_priority } else { line <= other }
  }
}

spec fn Scheduler.has_only_healthy_waiting(self, time: Duration) -> Bool {
  every line: LineNumber { not (@is_suspect_at(line, time) and @wants_pass(line, time)) }
}

// Whether the pass that has just started is for the line whose turn it was. A line only loses its
// turn by being found to storm.
spec fn Scheduler.chose_fairly(self, was: Scheduler) -> Bool {
  now = @timeline.now
  is_in_round = @pass.kind != :by_priority
  was.wants_pass(@pass.line, now)
    and @noted_turn(was)
    and (if was.has_only_healthy_waiting(now) { not is_in_round })
    and every other: LineNumber {
      has_just_stormed = @is_paused_at(other, now) and not was.is_paused_at(other, now)
      if was.wants_pass(other, now) and not has_just_stormed {
        was.goes_before(@pass.line, other, is_in_round, now)
      }
    }
}

// Whether a line that has to wait for that pass is no further from its turn in the round, and is
// closer if the pass is for a line that has stormed. So only so many of those can go ahead of it.
spec fn Scheduler.kept_place(self, was: Scheduler, line: LineNumber) -> Bool {
  (before, after) = (distance(was.last_in_round, line), distance(@last_in_round, line))
  is_waiting = was.wants_pass(line, @timeline.now) and @wants_pass(line, @timeline.now)
  if is_waiting and line != @pass.line {
    if was.is_suspect_at(@pass.line, @timeline.now) { after < before } else { after <= before }
  }
}

// Whether that pass is of the right kind, and has been remembered as a turn.
spec fn Scheduler.noted_turn(self, was: Scheduler) -> Bool {
  (@pass.kind == :poll) == was.is_paused_at(@pass.line, @timeline.now)
    and not @guard.alarm.poll_due.has(@pass.line)
    and @last_in_round == if @pass.kind == :by_priority { was.last_in_round } else { @pass.line }
}

spec fn Scheduler.kept_turn(self, was: Scheduler) -> Bool {
  @pass.line == was.pass.line
    and @pass.kind == was.pass.kind
    and @last_in_round == was.last_in_round
}

// Edges and storms.

// What a step between passes may do to a line, given whether it starts to deliver an interrupt
// there. Nothing else makes it forget an edge, not even a poll.
spec fn Scheduler.treated_rightly(
  self,
  was: Scheduler,
  line: LineNumber,
  is_delivered: Bool,
) -> Bool {
  had_edge = was.wiring.controller.latched.has(line)
  @wiring.controller.latched.has(line) == (had_edge and not is_delivered)
    and @kept_policy(was, line, is_delivered)
    and @kept_health(was, line, is_delivered)
}

spec fn Scheduler.has_rested(self, line: LineNumber) -> Bool {
  @rests.has_rested(line, @timeline.now)
}

// Whether a line that's asking has rested in its gap, when a step comes at `time`. If its pause is
// only now being ended, any rest that it had was during that pause.
spec fn Scheduler.has_rested_in_gap(self, line: LineNumber, time: Duration) -> Bool {
  @has_rested(line) and not @has_outlasted_pause(line, time)
}

// An interrupt is delivered if it's within the limit or is a spare, and otherwise the line is
// paused until its time is up.
spec fn Scheduler.kept_policy(self, was: Scheduler, line: LineNumber, is_delivered: Bool) -> Bool {
  (before, after) = (was.guard.watches[line], @guard.watches[line])
  has_rested = was.has_rested_in_gap(line, @timeline.now)
  is_delayed = was.wiring.asking_since(line) < @timeline.now
  is_paused = @wiring.controller.paused.has(line)
  after.policy == before.policy
    and if was.is_paused_at(line, @timeline.now) {
      is_paused
        and not is_delivered
        and @guard.alarm.times[line] == was.guard.alarm.times[line]
        and after.kept_window(before)
        and (if @guard.alarm.poll_due.has(line) {
          was.guard.alarm.poll_due.has(line) or was.guard.alarm.times[line].poll_at <= @timeline.now
        })
    } else if is_delivered {
      not is_paused
        and not before.would_storm(@timeline.now, has_rested)
        and after.has_counted(before, @timeline.now, has_rested, is_delayed)
    } else if is_paused {
      @has_just_paused(was, line)
    } else {
      after.kept_window(before)
    }
}

// Whether all that has happened to a line is that its pause or its trial has ended, or its poll has
// fallen due.
spec fn Scheduler.only_woke(self, was: Scheduler, line: LineNumber) -> Bool {
  @treated_rightly(was, line, false)
    and @wiring.controller.paused.has(line) == was.is_paused_at(line, @timeline.now)
    and @is_suspect_at(line, @timeline.now) == was.is_suspect_at(line, @timeline.now)
    and @has_rested(line) == was.has_rested_in_gap(line, @timeline.now)
    and @wiring.asking_since(line) == was.wiring.asking_since(line)
    and @guard.kept_line(was.guard, line)
    and (if was.wiring.controller.paused.has(line) { was.guard.watches[line].window.count == 0 })
}

// Waking first makes no difference to whether a line was treated rightly.
proof fn Scheduler.treated_rightly_since(
  self,
  was: Scheduler,
  awake: Scheduler,
  line: LineNumber,
  is_delivered: Bool,
) {
  require @timeline.now == awake.timeline.now, awake.only_woke(was, line)
  require not awake.wiring.controller.ready().has(line)
    or not awake.has_passed_trial(line, @timeline.now)
  require @treated_rightly(awake, line, is_delivered)
  claim @treated_rightly(was, line, is_delivered)
}

// Whether the line asked for one interrupt too many, and has been paused as its policy says.
spec fn Scheduler.has_just_paused(self, was: Scheduler, line: LineNumber) -> Bool {
  (before, after) = (was.guard.watches[line], @guard.watches[line])
  before.would_storm(@timeline.now, was.has_rested_in_gap(line, @timeline.now))
    and @wiring.controller.paused.has(line)
    and not was.wiring.controller.paused.has(line)
    and after.policy == before.policy
    and not @guard.alarm.poll_due.has(line)
    and @guard.alarm.times[line].retry_at == @timeline.now + before.policy.pause
    and @guard.alarm.times[line].poll_at == @timeline.now + before.policy.poll_interval
    and after.starts_afresh(@guard.alarm.times[line].retry_at)
    and @wiring.controller.latched.has(line) == was.wiring.controller.latched.has(line)
}

// A line only loses its priority by being paused, and only gets it back by passing its trial.
// It then keeps it as its next window starts.
spec fn Scheduler.kept_health(self, was: Scheduler, line: LineNumber, is_delivered: Bool) -> Bool {
  has_passed = was.has_passed_trial(line, @timeline.now)
  match (was.guard.stormed.has(line), @guard.stormed.has(line)) {
    (false, true) => @wiring.controller.paused.has(line)
    (true, false) => has_passed and was.wiring.controller.ready().has(line)
    else => not (has_passed and is_delivered)
  }
}

// What a step between passes does to the lines' rest, given whether it starts a pass.
spec fn Scheduler.noted_rests(self, was: Scheduler, has_started: Bool) -> Bool {
  (if has_started { @timeline.now <= @rests.closed_until }) and every line: LineNumber {
    has_ended_pause =
      was.wiring.controller.paused.has(line) and not @wiring.controller.paused.has(line)
    had_rested = was.has_rested(line) and not has_ended_pause
    @has_rested(line)
      == if has_started {
        line != @pass.line and (had_rested or not was.is_asking(line))
      } else {
        had_rested
      }
  }
}

// Whether the end of the latest pass is all that has changed its line's watch and times. A paused
// line's pass is a poll.
spec fn Scheduler.has_ended_pass(self, was: StormGuard) -> Bool {
  (before, after) = (was.watches[@pass.line], @guard.watches[@pass.line])
  (planned, times) = (was.alarm.times[@pass.line], @guard.alarm.times[@pass.line])
  end = @timeline.free_at
  if @wiring.controller.paused.has(@pass.line) {
    after.has_timed_poll(before, end)
      and times.retry_at == planned.retry_at
      and times.poll_at == end + before.policy.poll_interval
  } else {
    after.has_timed_interrupt(before, end) and times == planned
  }
}

// Whether the latest pass is an interrupt of this line, and not a poll.
spec fn Scheduler.is_delivering(self, line: LineNumber) -> Bool {
  @pass.line == line and @pass.kind != :poll
}

// Whether nothing has changed about the line's storms or its edge.
spec fn Scheduler.left_alone(self, was: Scheduler, line: LineNumber) -> Bool {
  @guard.kept_line(was.guard, line)
    and @guard.stormed.has(line) == was.guard.stormed.has(line)
    and @guard.alarm.poll_due.has(line) == was.guard.alarm.poll_due.has(line)
    and @wiring.controller.paused.has(line) == was.wiring.controller.paused.has(line)
    and @wiring.controller.latched.has(line) == was.wiring.controller.latched.has(line)
}

// Bottom halves.

// What's left of the latest stint, in microseconds, once handlers let it run.
spec fn Scheduler.work_left(self) -> Int { @clock.work_left(@free_from().micros()) }

spec fn Scheduler.stint_used(self) -> Int { @queue.stint - @work_left() }

// What the started run of this priority still needs, or 0 if there isn't one.
spec fn Scheduler.cost_left(self, priority: Priority) -> Int {
  @queue.cost_left(priority, @stint_used())
}

// Whether the time that has passed with no handler running has all come off the cost of the run
// whose turn it was, and none off any other's. A run that `has_started` since then found none of
// its priority unfinished.
spec fn Scheduler.counted_work(self, was: Scheduler, has_started: Bool) -> Bool {
  gap = @free_from().micros() - was.free_from().micros()
  every priority: Priority {
    had_turn = was.queue.has_work and priority == was.queue.turn
    was.cost_left(priority) - (if had_turn { gap } else { 0 })
      == if has_started and priority == @queue.current { 0 } else { @cost_left(priority) }
  }
}

spec fn started_run(start: Start?) -> BottomHalf? {
  if start is some(:bottom_half(work)) { work } else { none }
}

// Whether this run has started in its turn, or else none has, and the rest are still waiting.
spec fn Scheduler.started_only(self, was: Scheduler, started: BottomHalf?) -> Bool {
  queue = @queue
  if started is some(work) {
    queue.has_started(work, was.queue.waiting()) and queue.current == queue.turn
  } else {
    queue.waiting() == was.queue.waiting()
  }
}

// How far every unfinished run is from finishing: the queue's own distance, then what's left of the
// slice, and then how much longer handlers may hold that up. No number can fall for ever while a
// run is unfinished, and every pass and every moment without a handler makes the whole fall.
spec fn Scheduler.finish_distance(self) -> (Int, Int, Int, Int, Int) {
  time = @free_from().micros()
  (oldest, cost_left, allowance_left) = @queue.distance(@stint_used())
  (oldest, cost_left, allowance_left, -@clock.slice_left(time), @clock.patience_left(time))
}

// Whether no run that's still unfinished is further from finishing.
spec fn Scheduler.kept_finishing(self, was: Scheduler) -> Bool {
  if @queue.has_work {
    was.queue.has_work and @finish_distance() <= was.finish_distance()
  }
}
