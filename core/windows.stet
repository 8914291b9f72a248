// Judges whether one line fires too often, by counting its interrupts in windows.

import ./simulated_time { end_of_time }

// A line storms if it asks for more than `limit` interrupts in one `window`. It's then masked for
// `pause`, and meanwhile its handlers are polled, with `poll_interval` between the end of one poll
// and the start of the next.
//
// A window runs by the clock, but only ends at an interrupt that the line has rested before, and
// once the line has been quiet for a quarter as long as its passes took. Otherwise a stuck line
// with slow handlers would never reach the limit, however much of the processor it took. A line
// rests when another's pass starts while it isn't asking, or there's time that no line wants. All
// of a gap between its passes is quiet if it rested in that gap, and otherwise none of it is.
//
// A delay can crowd a healthy line's requests together. So a window gets one spare interrupt beyond
// `limit`, if one of its interrupts was delayed, and one of its passes was followed by a quiet gap
// at least a quarter as long. The spare's pass counts as quiet time.
pub data StormPolicy {
  limit: Int = 32,
  window: Duration = 1ms,
  pause: Duration = 20ms,
  poll_interval: Duration = 500us,
} where limit > 0 and window > 0s and pause > 0s and poll_interval > 0s

// A line without a policy is watched like any other, but can't reach its limit.
const no_limit = StormPolicy { limit: Int.max_value(), window: end_of_time }

// The default is long over, so that a line's first interrupt starts its first real window.
pub data Window {
  start: Duration = -end_of_time,
  count: Int = 0,
  busy: Int = 0,               // What the passes of its interrupts took, apart from a spare's.
  quiet: Int = 0,              // The gaps that the line rested in, and a spare's pass.
  has_delay: Bool = false,     // One of its interrupts was delayed.
  has_long_gap: Bool = false,  // One of its passes had a quiet gap after it, a quarter as long.
}

// What has been seen of one line: its present window, and the totals for its report.
pub type Watch {
  pub readonly policy: StormPolicy,
  pub readonly window: Window = Window {},

  // When the line's present gap starts, or its pass if it's being handled. The window has been told
  // of all the time before that.
  pub readonly counted_until: Duration = 0s,
  pub readonly delivered_at: Duration = 0s,  // When its latest interrupt started.
  pub readonly interrupts: Int = 0,
  pub readonly polls: Int = 0,
  pub readonly storms: Int = 0,
}
  // No window has had more interrupts than its line's limit and one spare.
  claim 0 <= @window.count <= @policy.limit + 1
  // No line can have more than its limit from now on, unless it rests.
  claim 0 <= @left_without_rest() <= @policy.limit
  claim @window.busy >= 0 and @window.quiet >= 0
  claim @window.busy + @window.quiet <= @counted_until.micros()

pub fn Watch.new(policy: StormPolicy?) -> Watch { Watch { policy: policy else no_limit } }

// The window's quiet time, with the gap before an interrupt at `now`.
spec fn Watch.quiet_with(self, now: Duration, has_rested: Bool) -> Int {
  @window.quiet + if has_rested { now.micros() - @counted_until.micros() } else { 0 }
}

// Whether an interrupt at `now` would be the first of a new window.
pub spec fn Watch.ends_window(self, now: Duration, has_rested: Bool) -> Bool {
  now.micros() - @window.start.micros() >= @policy.window.micros()
    and has_rested
    and 4 * @quiet_with(now, has_rested) >= @window.busy
}

// Whether one of the window's passes has been followed by a quiet gap at least a quarter as long.
spec fn Watch.has_long_gap_with(self, now: Duration, has_rested: Bool) -> Bool {
  gap = now.micros() - @counted_until.micros()
  pass = @counted_until.micros() - @delivered_at.micros()
  @window.has_long_gap or (@window.count > 0 and has_rested and 4 * gap >= pass)
}

// Whether an interrupt at `now` would be one too many, and not the window's spare.
pub spec fn Watch.would_storm(self, now: Duration, has_rested: Bool) -> Bool {
  is_spare =
    @window.count == @policy.limit and @window.has_delay and @has_long_gap_with(now, has_rested)
  not @ends_window(now, has_rested) and @window.count + 1 > @policy.limit and not is_spare
}

// Whether it has been counted, in the window that it belongs to.
pub spec fn Watch.has_counted(
  self,
  was: Watch,
  now: Duration,
  has_rested: Bool,
  is_delayed: Bool,
) -> Bool {
  @counted_until == now
    and @delivered_at == now
    and if was.ends_window(now, has_rested) {
      @window == Window { start: now, count: 1, has_delay: is_delayed }
    } else {
      @window.start == was.window.start
        and @window.count == was.window.count + 1
        and @window.busy == was.window.busy
        and @window.quiet == was.quiet_with(now, has_rested)
        and @window.has_delay == (was.window.has_delay or is_delayed)
        and @window.has_long_gap == was.has_long_gap_with(now, has_rested)
    }
}

// The most interrupts that the line can still have, if it never rests again.
spec fn Watch.left_without_rest(self) -> Int {
  @policy.limit + Int(@window.has_long_gap) - @window.count
}

pub spec fn Watch.kept_window(self, was: Watch) -> Bool {
  @window == was.window and @counted_until == was.counted_until
}

// Whether the line's next window, and its next gap, start as its pause ends at `retry_at`.
pub spec fn Watch.starts_afresh(self, retry_at: Duration) -> Bool {
  @window == Window { start: retry_at } and @counted_until == retry_at
}

// Whether all that has changed is that an interrupt's pass has lasted until `end`. Its time counts
// against its window, unless it's a spare, whose time is quiet.
pub spec fn Watch.has_timed_interrupt(self, was: Watch, end: Duration) -> Bool {
  time = end.micros() - was.counted_until.micros()
  is_spare = was.window.count == was.policy.limit + 1
  self == Watch { ..was, counted_until: end, window: @window }
    and @window == Window { ..was.window, busy: @window.busy, quiet: @window.quiet }
    and @window.busy == was.window.busy + (if is_spare { 0 } else { time })
    and @window.quiet == was.window.quiet + (if is_spare { time } else { 0 })
}

// The same for a poll, whose time is neither.
pub spec fn Watch.has_timed_poll(self, was: Watch, end: Duration) -> Bool {
  self == Watch { ..was, counted_until: max(was.counted_until, end) }
}

// Counts an interrupt that's about to be delivered. If it's one too many, returns false instead,
// and the caller has to call `note_storm`.
pub inline fn Watch.admit(edit self, now: Duration, has_rested: Bool, is_delayed: Bool) -> Bool {
  spec was = old self
  proved require @counted_until <= now
  claim result == not was.would_storm(now, has_rested) and @policy == was.policy
  claim if result { @has_counted(was, now, has_rested, is_delayed) }

  // A line that doesn't rest never gets a new window, however slow its handlers are.
  claim if result and not has_rested { @window.count == was.window.count + 1 }

  // Even with a spare, it gets at most `limit` interrupts after its last rest.
  claim if result {
    @left_without_rest() < if has_rested { was.policy.limit } else { was.left_without_rest() }
  }

  // The first interrupt after a pause is always delivered, so a retry can't be put off for good.
  claim if was.window.count == 0 { result }

  if @is_window_over(now, has_rested) {
    @window = Window { start: now }
  } else {
    if has_rested { @count_quiet_gap(now) }
    if @window.count >= @policy.limit and not @has_spare() { return false }
  }

  if is_delayed { @window.has_delay = true }
  @window.count += 1
  (@counted_until, @delivered_at) = (now, now)
  @interrupts += 1
  true
}

pub fn Watch.is_window_over(self, now: Duration, has_rested: Bool) -> Bool {
  proved require now >= 0s

  now.micros() - @window.start.micros() >= @policy.window.micros()
    and has_rested
    and 4 * (@window.quiet + @uncounted(now)) >= @window.busy
}

fn Watch.has_spare(self) -> Bool {
  @window.count == @policy.limit and @window.has_delay and @window.has_long_gap
}

inline fn Watch.count_quiet_gap(edit self, now: Duration) {
  proved require @counted_until <= now

  gap = @uncounted(now)
  @window.quiet += gap

  // The gap after a pause follows none of its window's passes.
  if not @window.has_long_gap and @window.count > 0 {
    @window.has_long_gap = 4 * gap >= @counted_until.micros() - @delivered_at.micros()
  }

  @counted_until = now
}

fn Watch.uncounted(self, now: Duration) -> Int { now.micros() - @counted_until.micros() }

// Call this again if a device joins the pass, and so makes it longer.
pub fn Watch.end_interrupt(edit self, now: Duration) {
  proved require @counted_until <= now

  time = @uncounted(now)
  is_spare = @window.count > @policy.limit
  if is_spare { @window.quiet += time } else { @window.busy += time }
  @counted_until = now
}

// A pause isn't evidence that the line has calmed down, so the next window starts after it.
pub fn Watch.note_storm(edit self, retry_at: Duration) {
  proved require retry_at >= 0s

  @storms += 1
  (@window, @counted_until) = (Window { start: retry_at }, retry_at)
}

pub fn Watch.start_poll(edit self) { @polls += 1 }

// A poll's time is in no window, but it can outlast the pause.
pub fn Watch.end_poll(edit self, now: Duration) { @counted_until = max(@counted_until, now) }
