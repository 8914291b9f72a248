// Notices a line that fires too often, pauses it, and says when to poll it.

import ./alarm { Alarm }
import ./lines { LineNumber, LineSet, line_count }
import ./simulated_time { Micros, end_of_time }

// A line storms if it asks for more than `limit` interrupts in one `window`. It's then masked for
// `pause`, and meanwhile its handlers are polled, with `poll_interval` between the end of one poll
// and the start of the next.
//
// A window runs by the clock, but only ends at an interrupt that the line has rested before, and
// once the line has been quiet for a quarter as long as its passes took. Otherwise a stuck line
// with slow handlers would never reach the limit, however much of the processor it took. A line
// rests when another's pass starts while it isn't asking, or there's time that no line wants. All
// of a gap between its passes is quiet if it rested in that gap, and otherwise none of it is.
//
// A delay can crowd a healthy line's requests together. So a window gets one spare interrupt beyond
// `limit`, if one of its interrupts was delayed, and one of its passes was followed by a quiet gap
// at least a quarter as long. The spare's pass counts as quiet time.
pub data StormPolicy {
  limit: Int = 32,
  window: Duration = 1ms,
  pause: Duration = 20ms,
  poll_interval: Duration = 500us,
} where limit > 0 and window > 0s and pause > 0s and poll_interval > 0s

// A paused line is masked because of a storm. Afterwards it's on trial, until the moment when an
// interrupt would end its window, whether or not one comes.
pub type Health = healthy | paused | on_trial

pub data LineReport {
  health: Health,
  interrupts: Int,  // How many times the line has been delivered.
  polls: Int,       // How many times its handlers have been polled.
  storms: Int,      // How many times it has been paused.
}

// A line without a policy is watched like any other, but can't reach its limit.
const no_limit = StormPolicy { limit: Int.max_value(), window: end_of_time }

// The default is long over, so that a line's first interrupt starts its first real window.
pub data Window {
  start: Duration = -end_of_time,
  count: Int = 0,
  busy: Micros = 0,            // What the passes of its interrupts took, apart from a spare's.
  quiet: Micros = 0,           // The gaps that the line rested in, and a spare's pass.
  has_delay: Bool = false,     // One of its interrupts was delayed.
  has_long_gap: Bool = false,  // One of its passes had a quiet gap after it, a quarter as long.
}

pub data Watch {
  policy: StormPolicy = no_limit,
  window: Window = Window {},

  // When the line's present gap starts, or its pass if it's being handled. The window has been told
  // of all the time before that.
  counted_until: Duration = 0s,
  delivered_at: Duration = 0s,  // When its latest interrupt started.
  interrupts: Int = 0,
  polls: Int = 0,
  storms: Int = 0,
}

pub type StormGuard {
  pub readonly watches: [Watch; line_count] = [Watch {}; line_count],
  pub readonly suspect: LineSet = LineSet.empty(),  // Paused, or not yet let off by `end_trials`.
  pub alarm: Alarm = Alarm.new(),
}
  // No window has had more interrupts than its line's limit and one spare.
  claim every watch in @watches { 0 <= watch.window.count <= watch.policy.limit + 1 }
  // No line can have more than its limit from now on, unless it rests.
  claim every watch in @watches { 0 <= watch.left_without_rest() <= watch.policy.limit }
  claim every watch in @watches {
    watch.window.busy + watch.window.quiet <= watch.counted_until.micros()
  }

pub fn StormGuard.new() -> StormGuard { StormGuard {} }

pub fn StormGuard.set_policy(edit self, line: LineNumber, policy: StormPolicy?) {
  claim if policy is some(chosen) { @watches[line].policy == chosen }

  @watches[line] = Watch { policy: policy else no_limit }
}

// The window's quiet time, with the gap before an interrupt at `now`.
spec fn Watch.quiet_with(self, now: Duration, has_rested: Bool) -> Int {
  @window.quiet + if has_rested { now.micros() - @counted_until.micros() } else { 0 }
}

// Whether an interrupt at `now` would be the first of a new window.
pub spec fn Watch.ends_window(self, now: Duration, has_rested: Bool) -> Bool {
  now.micros() - @window.start.micros() >= @policy.window.micros()
    and has_rested
    and 4 * @quiet_with(now, has_rested) >= @window.busy
}

// Whether one of the window's passes has been followed by a quiet gap at least a quarter as long.
spec fn Watch.has_long_gap_with(self, now: Duration, has_rested: Bool) -> Bool {
  gap = now.micros() - @counted_until.micros()
  pass = @counted_until.micros() - @delivered_at.micros()
  @window.has_long_gap or (@window.count > 0 and has_rested and 4 * gap >= pass)
}

// Whether an interrupt at `now` would be one too many, and not the window's spare.
pub spec fn Watch.would_storm(self, now: Duration, has_rested: Bool) -> Bool {
  is_spare =
    @window.count == @policy.limit and @window.has_delay and @has_long_gap_with(now, has_rested)
  not @ends_window(now, has_rested) and @window.count + 1 > @policy.limit and not is_spare
}

// Whether it has been counted, in the window that it belongs to.
pub spec fn Watch.has_counted(
  self,
  was: Watch,
  now: Duration,
  has_rested: Bool,
  is_delayed: Bool,
) -> Bool {
  @counted_until == now
    and @delivered_at == now
    and if was.ends_window(now, has_rested) {
      @window == Window { start: now, count: 1, has_delay: is_delayed }
    } else {
      @window.start == was.window.start
        and @window.count == was.window.count + 1
        and @window.busy == was.window.busy
        and @window.quiet == was.quiet_with(now, has_rested)
        and @window.has_delay == (was.window.has_delay or is_delayed)
        and @window.has_long_gap == was.has_long_gap_with(now, has_rested)
    }
}

// The most interrupts that the line can still have, if it never rests again.
spec fn Watch.left_without_rest(self) -> Int {
  @policy.limit + Int(@window.has_long_gap) - @window.count
}

pub spec fn Watch.kept_window(self, was: Watch) -> Bool {
  @window == was.window and @counted_until == was.counted_until
}

// Whether the line's next window, and its next gap, start as its pause ends at `retry_at`.
pub spec fn Watch.starts_afresh(self, retry_at: Duration) -> Bool {
  @window == Window { start: retry_at } and @counted_until == retry_at
}

// Counts an interrupt that's about to be delivered. If it's one too many, pauses the line instead
// and returns false.
pub inline fn StormGuard.admit(
  edit self,
  line: LineNumber,
  now: Duration,
  has_rested: Bool,
  is_delayed: Bool,
) -> Bool {
  spec was = old @watches[line]
  proved require @watches[line].counted_until <= now
  claim result == not was.would_storm(now, has_rested)
  claim if result {
    @watches[line].has_counted(was, now, has_rested, is_delayed)
  } else {
    @suspect.has(line)
      and @alarm.times[line].retry_at == now + was.policy.pause
      and @alarm.times[line].poll_at == now + was.policy.poll_interval
      and @watches[line].starts_afresh(now + was.policy.pause)
  }

  // A line that doesn't rest never gets a new window, however slow its handlers are.
  claim if result and not has_rested { @watches[line].window.count == was.window.count + 1 }

  // Even with a spare, it gets at most `limit` interrupts after its last rest.
  claim if result {
    @watches[line].left_without_rest()
      < if has_rested { was.policy.limit } else { was.left_without_rest() }
  }

  // The first interrupt after a pause is always delivered, so a retry can't be put off for good.
  claim if was.window.count == 0 { result }

  edit watch = @watches[line]
  if watch.is_window_over(now, has_rested) {
    watch.window = Window { start: now }
  } else {
    if has_rested { watch.count_quiet_gap(now) }
    if watch.window.count >= watch.policy.limit and not watch.has_spare() {
      @pause(line, now)
      return false
    }
  }

  if is_delayed { watch.window.has_delay = true }
  watch.window.count += 1
  (watch.counted_until, watch.delivered_at) = (now, now)
  watch.interrupts += 1
  true
}

// Ends the trial of each of these lines whose window an interrupt at `now` would end. They all have
// to have rested in their present gaps.
pub fn StormGuard.end_trials(edit self, rested: LineSet, now: Duration) {
  proved require now >= 0s
  claim terminates
  claim every line: LineNumber {
    has_ended = rested.has(line) and @watches[line].ends_window(now, true)
    @suspect.has(line) == ((old @suspect).has(line) and not has_ended)
  }

  var left = rested.intersection(@suspect)
  while left.take_most_urgent() is some(line) {
    decreases left.weight()
    invariant every other: LineNumber {
      has_ended =
        rested.has(other) and not left.has(other) and @watches[other].ends_window(now, true)
      (not left.has(other) or rested.has(other))
        and @suspect.has(other) == ((old @suspect).has(other) and not has_ended)
    }

    if @watches[line].is_window_over(now, has_rested: true) { @suspect.remove(line) }
  }
}

fn Watch.is_window_over(self, now: Duration, has_rested: Bool) -> Bool {
  proved require @window.quiet <= @counted_until.micros(), now >= 0s

  now.micros() - @window.start.micros() >= @policy.window.micros()
    and has_rested
    and 4 * (@window.quiet + @uncounted(now)) >= @window.busy
}

fn Watch.has_spare(self) -> Bool {
  @window.count == @policy.limit and @window.has_delay and @window.has_long_gap
}

inline fn Watch.count_quiet_gap(edit self, now: Duration) {
  proved require @window.quiet <= @counted_until.micros(), @counted_until <= now

  gap = @uncounted(now)
  @window.quiet += gap

  // The gap after a pause follows none of its window's passes.
  if not @window.has_long_gap and @window.count > 0 {
    @window.has_long_gap = 4 * gap >= @counted_until.micros() - @delivered_at.micros()
  }

  @counted_until = now
}

fn Watch.uncounted(self, now: Duration) -> Int { now.micros() - @counted_until.micros() }

fn StormGuard.pause(edit self, line: LineNumber, now: Duration) {
  proved require now >= 0s

  edit watch = @watches[line]
  watch.storms += 1
  retry_at = now + watch.policy.pause

  // A pause isn't evidence that the line has calmed down, so no window counts it.
  watch.window = Window { start: retry_at }
  watch.counted_until = retry_at
  @suspect.add(line)
  @alarm.start_pause(line, retry_at, poll_at: now + watch.policy.poll_interval)
}

pub fn StormGuard.start_poll(edit self, line: LineNumber) {
  @watches[line].polls += 1
  @alarm.start_poll(line)
}

// A poll's time is in no window, but it can outlast the pause.
pub fn StormGuard.end_poll(edit self, line: LineNumber, now: Duration) {
  edit watch = @watches[line]
  watch.counted_until = max(watch.counted_until, now)
  @alarm.plan_poll(line, now + watch.policy.poll_interval)
}

// Call this again if a device joins the pass, and so makes it longer.
pub fn StormGuard.end_interrupt(edit self, line: LineNumber, now: Duration) {
  proved require @watches[line].counted_until <= now

  edit watch = @watches[line]
  time = watch.uncounted(now)
  is_spare = watch.window.count > watch.policy.limit
  if is_spare { watch.window.quiet += time } else { watch.window.busy += time }
  watch.counted_until = now
}

// Whether every paused line is known to have stormed, has an empty window and has its alarm set.
pub spec fn StormGuard.keeps_watch(self, paused: LineSet, polling: LineNumber?) -> Bool {
  @alarm.is_set_for(paused, polling) and every line: LineNumber {
    if paused.has(line) { @suspect.has(line) and @watches[line].window.count == 0 }
  }
}

// Whether the line's windows, counts and times are all as they were.
pub spec fn StormGuard.kept_line(self, was: StormGuard, line: LineNumber) -> Bool {
  @watches[line] == was.watches[line] and @alarm.times[line] == was.alarm.times[line]
}

pub fn StormGuard.report(self, line: LineNumber, now: Duration, has_rested: Bool) -> LineReport {
  proved require now >= 0s

  watch = @watches[line]
  is_on_trial = @suspect.has(line) and not watch.is_window_over(now, has_rested)
  unpaused: Health = if is_on_trial { :on_trial } else { :healthy }
  LineReport {
    health: if now < @alarm.times[line].retry_at { :paused } else { unpaused },
    interrupts: watch.interrupts,
    polls: watch.polls,
    storms: watch.storms,
  }
}
