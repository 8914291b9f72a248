// The calls that a driver or the program makes to change something. irq.stet says what each does.
// None of them decides what runs next, but each asks for a step if that may have changed.

part of scheduler

pub fn Scheduler.raise(edit self, device: Device) {
  claim never allocates
  claim @has_asked_for_step(old self)

  if @wiring.raise(device, @timeline.now) { @timeline.request_step() }
}

pub fn Scheduler.lower(edit self, device: Device) {
  claim never allocates
  claim @has_asked_for_step(old self)

  @wiring.lower(device, @timeline.now)
}

pub fn Scheduler.set_masking(edit self, device: Device, is_masking: Bool) {
  claim never allocates
  claim @has_asked_for_step(old self)

  // A poll may have fallen due while the line was masked.
  if @wiring.set_masking(device, is_masking) { @timeline.request_review() }
}

pub fn Scheduler.schedule(edit self, work: BottomHalf) {
  spec end = (old @timeline).free_at.micros()
  spec rest = end - (old @timeline).now.micros()
  proved require @is_valid()
  claim never allocates
  claim @is_valid() and @was_only_driven(old self) and @has_asked_for_step(old self)
  claim @queue.has_queued(work, old @queue) and @work_left() == (old self).work_left()

  // Unlike a driver, the program can schedule after a handler has been charged for and before it
  // ends. The rest of that handler uses up patience, unless it has done so for an earlier run.
  claim if rest > 0 and not old @queue.has_work {
    @clock.slice_left(end) == @clock.share.slice.micros()
      and @clock.patience_left(end) == max(@clock.share.patience.micros() - rest, 0)
  } else {
    @clock == old @clock
  }

  (now, had_work) = (@timeline.now, @queue.has_work)
  @queue.schedule(work, now)
  if not had_work or @queue.is_outranked() { @timeline.request_review() }
  if not had_work and now < @timeline.free_at { @clock.hold_up(now, @timeline.free_at - now) }
}

pub fn Scheduler.set_priority(edit self, work: BottomHalf, priority: Priority) {
  claim never allocates
  claim @queue.only_set(work, priority, old @queue) and @has_asked_for_step(old self)

  @queue.set_priority(work, priority)
}
