// The terms that the scheduler's claims are stated in. None of this is compiled.

part of scheduler

// Whether time can go straight to `time` without passing anything that should have run. This looks
// at the lines, the pauses and the queue themselves, and not at the times that were planned for
// them.
pub spec fn Scheduler.has_nothing_due_before(self, time: Duration) -> Bool {
  start = @free_from().micros()
  gap = time.micros() - start
  if gap <= 0 { return true }

  is_working = @clock.work_left(start) >= gap
  is_in_slice = is_working and @clock.slice_left(start) >= gap and @clock.patience_left(start) == 0
  @pass.next.device() is none
    and (is_working or @machine.queue.order.is_empty())
    and (is_in_slice or every line: LineNumber { @line_can_wait(line, time) })
}

spec fn Scheduler.line_can_wait(self, line: LineNumber, time: Duration) -> Bool {
  watch = @guard.watches[line]
  is_masked = @machine.controller.masked.has(line)
  if @machine.controller.paused.has(line) {
    time <= watch.retry_at
      and (is_masked or (time <= watch.poll_at and not @guard.poll_due.has(line)))
  } else {
    is_masked or not @is_asking(line)
  }
}

spec fn Scheduler.is_asking(self, line: LineNumber) -> Bool {
  @machine.controller.latched.has(line) or @machine.controller.asserted.has(line)
}

// The first moment from now when no handler is running.
spec fn Scheduler.free_from(self) -> Duration { max(@machine.now, @machine.free_at) }

// What's true of a scheduler whenever a driver or the program can see it. Its own helpers break
// this partway through a step, so it's claimed of the Cpu and not of the Scheduler.
pub spec fn Scheduler.is_valid(self) -> Bool {
  @is_consistent() and @reviews_in_time() and @steps_in_time() and @job_starts_now()
}

// The part of that which doesn't depend on what has been planned.
spec fn Scheduler.is_consistent(self) -> Bool {
  is_mid_pass = @pass.next.device() is not none or @in_hand == :handler
  polling: LineNumber? = if is_mid_pass and @pass.kind == :poll { @pass.line } else { none }
  @guard.keeps_watch(@machine.controller.paused, polling)
    and (@machine.queue.has_work or not @clock.is_running(@free_from()))
    and (if @pass.next.device() is some(next) { @machine.is_on(next.index, @pass.line) })
    and every line: LineNumber {
      if @machine.has_devices(line) {
        @added.has(line)
      } else {
        not @machine.controller.paused.has(line)
      }
    }
}

// A routine step is only allowed while a review would find nothing but the lines that are ready.
spec fn Scheduler.reviews_in_time(self) -> Bool {
  free_from = @free_from()
  @machine.review_at <= free_from
    or (@machine.review_at <= @next_alarm()
      and @due_polls().is_empty()
      and not @clock.holds_off_interrupts(free_from))
}

// A step is only put off for the bottom halves' slice, or until the next review if no line is
// ready.
spec fn Scheduler.steps_in_time(self) -> Bool {
  step_at = @machine.next_step_at
  is_in_slice = @clock.holds_off_interrupts(@free_from())
    and step_at <= min(@clock.work_end(), @clock.slice_end())
  is_quiet = @machine.ready_lines().is_empty() and step_at <= @machine.review_at
  step_at == @free_from() or (@pass.next.device() is none and (is_in_slice or is_quiet))
}

spec fn Scheduler.job_starts_now(self) -> Bool {
  starts_now = @machine.now == @machine.next_step_at and @machine.now < end_of_time
  match @in_hand {
    :nothing => true
    :handler => starts_now
    :bottom_half => starts_now
      and @pass.next.device() is none
      and @machine.queue.has_work
      and not @clock.is_running(@machine.now)
  }
}

// A valid scheduler that isn't waiting to be told a job's cost.
pub spec fn Scheduler.is_between_jobs(self) -> Bool { @is_valid() and @in_hand == :nothing }

// Where a step stands as it chooses what to do: time has reached it, and no pass is under way.
spec fn Scheduler.can_start_job(self) -> Bool {
  @is_consistent()
    and @in_hand == :nothing
    and @pass.next.device() is none
    and @machine.now == @machine.next_step_at
    and @machine.now < end_of_time
}
