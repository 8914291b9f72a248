// The present time, and the scheduler's plan for when it next has to look at anything.

pub type Timeline {
  pub readonly now: Duration = 0s,
  pub readonly free_at: Duration = 0s,  // When the last handler ends, or ended.

  // The scheduler has nothing to do before this, so time can jump straight there. Any change that
  // could give it something to do has to call `request_step`.
  pub readonly next_step_at: Duration = 0s,

  // A step that comes before this needs no review, unless a line that has stormed is ready.
  pub readonly review_at: Duration = 0s,
}
  // No step is in the past, or comes before the last handler has ended.
  claim @now <= @next_step_at and @free_at <= @next_step_at
  claim @now >= 0s and @free_at >= 0s
  claim every pub method except [advance_to] { @now == old @now }

pub fn Timeline.new() -> Timeline { Timeline {} }

pub fn Timeline.advance_to(edit self, time: Duration) {
  proved require @now <= time <= @next_step_at

  @now = time
}

// Call this once a handler has given its cost.
pub fn Timeline.keep_busy_until(edit self, end: Duration) {
  proved require end >= @now

  (@free_at, @next_step_at) = (end, end)
}

// Has the scheduler look again, as soon as no handler is running.
pub fn Timeline.request_step(edit self) { @step_at(@now) }

pub fn Timeline.request_review(edit self) { @plan(review_at: @now, step_at: @now) }

pub fn Timeline.step_at(edit self, time: Duration) {
  proved require max(time, @free_at) >= @now

  @next_step_at = max(time, @free_at)
}

pub fn Timeline.review_by(edit self, time: Duration) { @review_at = min(@review_at, time) }

pub fn Timeline.plan(edit self, review_at: Duration, step_at: Duration) {
  @review_at = review_at
  @step_at(max(step_at, @now))
}
