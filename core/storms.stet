// Notices a line that fires too often, pauses it, and says when to poll it.

import ./lines { LineNumber, LineSet, line_count }

// A line storms if it asks for more than `limit` interrupts in one `window`. It's then masked for
// `pause`, and meanwhile its handlers are polled, with `poll_interval` between the end of one poll
// and the start of the next.
//
// The window only runs while the line is quiet, which is from the end of its handlers until it's
// next ready. If it ran all the time, a stuck line with slow handlers would never reach the limit,
// however much of the processor it took.
pub data StormPolicy {
  limit: Int = 32,
  window: Duration = 1ms,
  pause: Duration = 20ms,
  poll_interval: Duration = 500us,
} where limit > 0 and window > 0s and pause > 0s and poll_interval > 0s

// A paused line is masked because of a storm. Afterwards it's on trial, until an interrupt finds
// that a whole window has passed without a new storm.
pub type Health = healthy | paused | on_trial

pub data LineReport {
  health: Health,
  interrupts: Int,  // How many times the line has been delivered.
  polls: Int,       // How many times its handlers have been polled.
  storms: Int,      // How many times it has been paused.
}

const no_alarm = Duration.from_seconds(Int.max_value())

// A line without a policy is watched like any other, but can't reach its limit.
const no_limit = StormPolicy { limit: Int.max_value(), window: no_alarm }

type Watch {
  policy: StormPolicy = no_limit,
  window_count: Int = 0,
  window_quiet: Int = 0,  // In microseconds.
  quiet_since: Duration = 0s,
  retry_at: Duration = 0s,
  poll_at: Duration = 0s,
  interrupts: Int = 0,
  polls: Int = 0,
  storms: Int = 0,
}

pub type StormGuard {
  watches: [Watch; line_count] = [Watch {}; line_count],
  pub readonly suspect: LineSet = LineSet.empty(),  // Paused or on trial.
  pub readonly poll_due: LineSet = LineSet.empty(),
  pub readonly next_alarm: Duration = no_alarm,  // `wake` has nothing to do before this.
  next_retry: Duration = no_alarm,               // When the first pause runs out.
}

pub fn StormGuard.new() -> StormGuard { StormGuard {} }

pub fn StormGuard.set_policy(edit self, line: LineNumber, policy: StormPolicy?) {
  @watches[line].policy = policy else no_limit
}

// Counts an interrupt that's about to be delivered. If it's one too many, pauses the line instead
// and returns false.
pub inline fn StormGuard.admit(
  edit self,
  line: LineNumber,
  ready_since: Duration,
  now: Duration,
) -> Bool {
  edit watch = @watches[line]

  // These choose values instead of branching, since the processor can't predict a window's end.
  quiet = watch.quiet_until(ready_since)
  is_new_window = quiet >= watch.policy.window.micros()
  count = if is_new_window { 0 } else { watch.window_count }
  watch.window_quiet = if is_new_window { 0 } else { quiet }
  if count >= watch.policy.limit {
    @pause(line, now)
    return false
  }

  watch.window_count = count + 1
  watch.interrupts += 1
  true
}

// Ends a line's trial if it has got through a window. Call it before `admit` starts the next.
pub fn StormGuard.judge_trial(edit self, line: LineNumber, ready_since: Duration) {
  watch = @watches[line]
  if watch.quiet_until(ready_since) >= watch.policy.window.micros() { @suspect.remove(line) }
}

fn Watch.quiet_until(self, ready_since: Duration) -> Int {
  @window_quiet + max(ready_since.micros() - @quiet_since.micros(), 0)
}

fn StormGuard.pause(edit self, line: LineNumber, now: Duration) {
  edit watch = @watches[line]
  (watch.window_count, watch.window_quiet) = (0, 0)
  watch.storms += 1
  watch.retry_at = now + watch.policy.pause
  @next_retry = min(@next_retry, watch.retry_at)
  @suspect.add(line)
  @plan_poll(line, now)
}

pub fn StormGuard.plan_poll(edit self, line: LineNumber, now: Duration) {
  edit watch = @watches[line]
  watch.poll_at = now + watch.policy.poll_interval
  @next_alarm = min(@next_alarm, min(watch.poll_at, @next_retry))
}

pub fn StormGuard.start_poll(edit self, line: LineNumber) {
  @watches[line].polls += 1
  @poll_due.remove(line)
}

pub fn StormGuard.end_pass(edit self, line: LineNumber, now: Duration) {
  @watches[line].quiet_since = now
}

// Ends the pauses that have run out, and marks the polls that are due. Call it between passes.
pub fn StormGuard.wake(edit self, edit paused: LineSet, now: Duration) {
  if now >= @next_retry { @end_pauses(edit paused, now) }
  var next_alarm = @next_retry, rest = paused.without(@poll_due)
  while rest.take_most_urgent() is some(line) {
    poll_at = @watches[line].poll_at
    if poll_at <= now { @poll_due.add(line) } else { next_alarm = min(next_alarm, poll_at) }
  }

  @next_alarm = next_alarm
}

fn StormGuard.end_pauses(edit self, edit paused: LineSet, now: Duration) {
  @next_retry = no_alarm
  var rest = copy paused
  while rest.take_most_urgent() is some(line) {
    edit watch = @watches[line]
    if watch.retry_at <= now {
      paused.remove(line)
      @poll_due.remove(line)

      // A pause isn't evidence that the line has calmed down.
      watch.quiet_since = max(watch.quiet_since, watch.retry_at)
    } else {
      @next_retry = min(@next_retry, watch.retry_at)
    }
  }
}

pub fn StormGuard.report(self, line: LineNumber, now: Duration) -> LineReport {
  watch = @watches[line]
  unpaused: Health = if @suspect.has(line) { :on_trial } else { :healthy }
  LineReport {
    health: if now < watch.retry_at { :paused } else { unpaused },
    interrupts: watch.interrupts,
    polls: watch.polls,
    storms: watch.storms,
  }
}
