// Notices a line that fires too often, pauses it, and says when to poll it.

import ./lines { LineNumber, LineSet, line_count }

// A line storms if it asks for more than `limit` interrupts in one `window`. It's then masked for
// `pause`, and meanwhile its handlers are polled, with `poll_interval` between the end of one poll
// and the start of the next.
//
// The window only runs while the line is quiet, which is from the end of its handlers until it's
// ready again. If it ran all the time, a stuck line with slow handlers would never reach the limit,
// however much of the processor it took. A break only counts if the line rested in it, which means
// that another line's pass started while it wasn't asking, or there was time that no line wanted.
pub data StormPolicy {
  limit: Int = 32,
  window: Duration = 1ms,
  pause: Duration = 20ms,
  poll_interval: Duration = 500us,
} where limit > 0 and window > 0s and pause > 0s and poll_interval > 0s

// A paused line is masked because of a storm. Afterwards it's on trial, until an interrupt finds
// that a whole window has passed without a new storm.
pub type Health = healthy | paused | on_trial

pub data LineReport {
  health: Health,
  interrupts: Int,  // How many times the line has been delivered.
  polls: Int,       // How many times its handlers have been polled.
  storms: Int,      // How many times it has been paused.
}

// The last time that a Duration can hold. Nothing starts then, so an alarm for it never goes off.
pub const end_of_time = Duration.from_seconds(Int.max_value())

// A line without a policy is watched like any other, but can't reach its limit.
const no_limit = StormPolicy { limit: Int.max_value(), window: end_of_time }

pub type Micros = Int where 0 <= it <= 1 << 60

pub data Watch {
  policy: StormPolicy = no_limit,
  window_count: Int = 0,
  window_quiet: Micros = 0,
  quiet_since: Duration = 0s,
  retry_at: Duration = 0s,
  poll_at: Duration = 0s,
  interrupts: Int = 0,
  polls: Int = 0,
  storms: Int = 0,
}

pub type StormGuard {
  pub readonly watches: [Watch; line_count] = [Watch {}; line_count],
  pub readonly suspect: LineSet = LineSet.empty(),  // Paused or on trial.
  pub readonly poll_due: LineSet = LineSet.empty(),
  pub readonly next_alarm: Duration = end_of_time,  // `wake` has nothing to do before this.
  next_retry: Duration = end_of_time,               // When the first pause runs out.
}
  // No window has had more interrupts than its line's limit.
  claim every watch in @watches {
    0 <= watch.window_count <= watch.policy.limit
      and watch.window_quiet < watch.policy.window.micros()
  }

pub fn StormGuard.new() -> StormGuard { StormGuard {} }

pub fn StormGuard.set_policy(edit self, line: LineNumber, policy: StormPolicy?) {
  claim if policy is some(chosen) { @watches[line].policy == chosen }

  @watches[line] = Watch { policy: policy else no_limit }
}

// How much of its window a line has been quiet for, or none if it has been quiet for all of it.
spec fn Watch.window_used(self, ready_since: Duration) -> Int? {
  gap = if ready_since > @quiet_since { ready_since.micros() - @quiet_since.micros() } else { 0 }
  if @window_quiet + gap < @policy.window.micros() { @window_quiet + gap } else { none }
}

// How many interrupts the line's window will have had, if it gets this one.
pub spec fn Watch.count_with(self, ready_since: Duration) -> Int {
  if @window_used(ready_since) is none { 1 } else { @window_count + 1 }
}

// Counts an interrupt that's about to be delivered. If it's one too many, pauses the line instead
// and returns false.
pub inline fn StormGuard.admit(
  edit self,
  line: LineNumber,
  ready_since: Duration,
  now: Duration,
) -> Bool {
  spec was = old @watches[line]
  claim result == (was.count_with(ready_since) <= was.policy.limit)
  claim if result {
    @watches[line].window_count == was.count_with(ready_since)
      and @watches[line].window_quiet == (was.window_used(ready_since) else 0)
  } else {
    @suspect.has(line)
      and @watches[line].retry_at == now + was.policy.pause
      and @watches[line].poll_at == now + was.policy.poll_interval
  }

  // A line that's never quiet never gets a new window, however slow its handlers are.
  claim if result and ready_since <= was.quiet_since {
    @watches[line].window_count == was.window_count + 1
  }

  // The first interrupt after a pause is always delivered, so a retry can't be put off for good.
  claim if was.window_count == 0 { result }
  claim result or @watches[line].window_count == 0

  edit watch = @watches[line]

  // These choose values instead of branching, since the processor can't predict a window's end.
  quiet = watch.quiet_until(ready_since)
  is_new_window = quiet >= watch.policy.window.micros()
  count = if is_new_window { 0 } else { watch.window_count }
  watch.window_quiet = if is_new_window { 0 } else { quiet }
  if count >= watch.policy.limit {
    @pause(line, now)
    return false
  }

  watch.window_count = count + 1
  watch.interrupts += 1
  true
}

// Ends a line's trial if it has got through a window. Call it before `admit` starts the next.
pub fn StormGuard.judge_trial(edit self, line: LineNumber, ready_since: Duration) {
  // A line that's never quiet stays on trial.
  claim if ready_since <= @watches[line].quiet_since { @suspect == old @suspect }

  watch = @watches[line]
  if watch.quiet_until(ready_since) >= watch.policy.window.micros() { @suspect.remove(line) }
}

fn Watch.quiet_until(self, ready_since: Duration) -> Int {
  @window_quiet + max(ready_since.micros() - @quiet_since.micros(), 0)
}

fn StormGuard.pause(edit self, line: LineNumber, now: Duration) {
  edit watch = @watches[line]
  (watch.window_count, watch.window_quiet) = (0, 0)
  watch.storms += 1
  watch.retry_at = now + watch.policy.pause
  @next_retry = min(@next_retry, watch.retry_at)
  @suspect.add(line)
  @plan_poll(line, now)
}

pub fn StormGuard.plan_poll(edit self, line: LineNumber, now: Duration) {
  edit watch = @watches[line]
  watch.poll_at = now + watch.policy.poll_interval
  @next_alarm = min(@next_alarm, min(watch.poll_at, @next_retry))
}

pub fn StormGuard.start_poll(edit self, line: LineNumber) {
  @watches[line].polls += 1
  @poll_due.remove(line)
}

pub fn StormGuard.end_pass(edit self, line: LineNumber, now: Duration) {
  @watches[line].quiet_since = now
}

// Whether the alarm is set in time for every pause to end, and for every poll to fall due. The
// line that's being polled has no next poll yet.
pub spec fn StormGuard.keeps_watch(self, paused: LineSet, polling: LineNumber?) -> Bool {
  @next_alarm <= @next_retry and every line: LineNumber {
    if paused.has(line) {
      @suspect.has(line)
        and @watches[line].window_count == 0
        and @next_retry <= @watches[line].retry_at
        and (@poll_due.has(line) or @next_alarm <= @watches[line].poll_at or polling == line)
    } else {
      not @poll_due.has(line)
    }
  }
}

// Ends the pauses that have run out, and marks the polls that are due. Call it between passes.
pub fn StormGuard.wake(edit self, edit paused: LineSet, now: Duration) {
  spec kept_watch = (old self).keeps_watch(old paused, none)
  claim terminates
  claim now < @next_alarm or @next_alarm == end_of_time
  claim if kept_watch { @keeps_watch(paused, none) }
  claim if kept_watch { @only_ended_pauses(old self, old paused, paused, now) }
  claim every line: LineNumber {
    if kept_watch {
      @poll_due.has(line)
        == (paused.has(line) and ((old @poll_due).has(line) or @watches[line].poll_at <= now))
    }
  }

  if now >= @next_retry { @end_pauses(edit paused, now) }
  var next_alarm = @next_retry, rest = paused.without(@poll_due)
  spec before = @poll_due
  while rest.take_most_urgent() is some(line) {
    decreases rest.weight()
    invariant every other: LineNumber {
      poll_at = @watches[other].poll_at
      if rest.has(other) {
        paused.has(other) and not before.has(other) and not @poll_due.has(other)
      } else {
        @poll_due.has(other) == (before.has(other) or (paused.has(other) and poll_at <= now))
          and (not paused.has(other) or @poll_due.has(other) or next_alarm <= poll_at)
      }
    }

    poll_at = @watches[line].poll_at
    if poll_at <= now { @poll_due.add(line) } else { next_alarm = min(next_alarm, poll_at) }
  }

  @next_alarm = next_alarm
}

// Whether just those pauses have ended that ran out by `now`, and the other watches are as they
// were.
pub spec fn StormGuard.only_ended_pauses(
  self,
  was: StormGuard,
  was_paused: LineSet,
  paused: LineSet,
  now: Duration,
) -> Bool {
  every line: LineNumber {
    watch = was.watches[line]
    has_ended = was_paused.has(line) and watch.retry_at <= now
    paused.has(line) == (was_paused.has(line) and not has_ended)
      and @watches[line] == if has_ended { watch.after_pause() } else { watch }
  }
}

pub spec fn Watch.after_pause(self) -> Watch {
  Watch { ..self, quiet_since: max(@quiet_since, @retry_at) }
}

fn StormGuard.end_pauses(edit self, edit paused: LineSet, now: Duration) {
  claim @only_ended_pauses(old self, old paused, paused, now)
  claim now < @next_retry or @next_retry == end_of_time
  claim every line: LineNumber {
    if paused.has(line) { @next_retry <= @watches[line].retry_at }
  }

  claim every line: LineNumber {
    @poll_due.has(line)
      == ((old @poll_due).has(line) and paused.has(line) == (old paused).has(line))
  }

  @next_retry = end_of_time
  var rest = copy paused
  while rest.take_most_urgent() is some(line) {
    decreases rest.weight()
    invariant every other: LineNumber {
      was = (old @watches)[other]
      is_done = (old paused).has(other) and not rest.has(other)
      has_ended = is_done and was.retry_at <= now
      (not rest.has(other) or (old paused).has(other))
        and paused.has(other) == ((old paused).has(other) and not has_ended)
        and @poll_due.has(other) == ((old @poll_due).has(other) and not has_ended)
        and @watches[other] == (if has_ended { was.after_pause() } else { was })
        and (not is_done or has_ended or @next_retry <= was.retry_at)
    }

    edit watch = @watches[line]
    if watch.retry_at <= now {
      paused.remove(line)
      @poll_due.remove(line)

      // A pause isn't evidence that the line has calmed down.
      watch.quiet_since = max(watch.quiet_since, watch.retry_at)
    } else {
      @next_retry = min(@next_retry, watch.retry_at)
    }
  }
}

pub fn StormGuard.report(self, line: LineNumber, now: Duration) -> LineReport {
  watch = @watches[line]
  unpaused: Health = if @suspect.has(line) { :on_trial } else { :healthy }
  LineReport {
    health: if now < watch.retry_at { :paused } else { unpaused },
    interrupts: watch.interrupts,
    polls: watch.polls,
    storms: watch.storms,
  }
}
