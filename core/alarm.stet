// Says when each paused line is due for a poll, and when its pause runs out. The controller holds
// the set of lines that are paused.

import ./lines { LineNumber, LineSet, line_count }
import ./simulated_time { end_of_time }

// When a line's latest pause runs out, and when its next poll during that pause falls due.
pub data PauseTimes { retry_at: Duration = 0s, poll_at: Duration = 0s }

pub type Alarm {
  pub readonly times: [PauseTimes; line_count] = [PauseTimes {}; line_count],
  pub readonly poll_due: LineSet = LineSet.empty(),
  pub readonly next_at: Duration = end_of_time,  // `wake` has nothing to do before this.
  next_retry: Duration = end_of_time,            // When the first pause runs out.
}

pub fn Alarm.new() -> Alarm { Alarm {} }

pub fn Alarm.start_pause(edit self, line: LineNumber, retry_at: Duration, poll_at: Duration) {
  @times[line].retry_at = retry_at
  @next_retry = min(@next_retry, retry_at)
  @plan_poll(line, poll_at)
}

pub fn Alarm.plan_poll(edit self, line: LineNumber, poll_at: Duration) {
  @times[line].poll_at = poll_at
  @next_at = min(@next_at, min(poll_at, @next_retry))
}

pub fn Alarm.start_poll(edit self, line: LineNumber) { @poll_due.remove(line) }

// Whether the alarm is set in time for every pause to end, and for every poll to fall due. The
// line that's being polled has no next poll yet.
pub spec fn Alarm.is_set_for(self, paused: LineSet, polling: LineNumber?) -> Bool {
  @next_at <= @next_retry and every line: LineNumber {
    if paused.has(line) {
      @next_retry <= @times[line].retry_at
        and (@poll_due.has(line) or @next_at <= @times[line].poll_at or polling == line)
    } else {
      not @poll_due.has(line)
    }
  }
}

// Ends the pauses that have run out, and marks the polls that are due. Call it between passes.
pub fn Alarm.wake(edit self, edit paused: LineSet, now: Duration) {
  spec was_set = (old self).is_set_for(old paused, none)
  claim terminates
  claim @times == old @times
  claim now < @next_at or @next_at == end_of_time
  claim if was_set { @is_set_for(paused, none) }
  claim if was_set { @only_ended_pauses(old paused, paused, now) }
  claim every line: LineNumber {
    if was_set {
      @poll_due.has(line)
        == (paused.has(line) and ((old @poll_due).has(line) or @times[line].poll_at <= now))
    }
  }

  if now >= @next_retry { @end_pauses(edit paused, now) }
  var next_at = @next_retry, rest = paused.without(@poll_due)
  spec before = @poll_due
  while rest.take_most_urgent() is some(line) {
    decreases rest.weight()
    invariant every other: LineNumber {
      poll_at = @times[other].poll_at
      if rest.has(other) {
        paused.has(other) and not before.has(other) and not @poll_due.has(other)
      } else {
        @poll_due.has(other) == (before.has(other) or (paused.has(other) and poll_at <= now))
          and (not paused.has(other) or @poll_due.has(other) or next_at <= poll_at)
      }
    }

    poll_at = @times[line].poll_at
    if poll_at <= now { @poll_due.add(line) } else { next_at = min(next_at, poll_at) }
  }

  @next_at = next_at
}

// Whether just those pauses have ended that ran out by `now`.
pub spec fn Alarm.only_ended_pauses(
  self,
  was_paused: LineSet,
  paused: LineSet,
  now: Duration,
) -> Bool {
  every line: LineNumber {
    paused.has(line) == (was_paused.has(line) and now < @times[line].retry_at)
  }
}

fn Alarm.end_pauses(edit self, edit paused: LineSet, now: Duration) {
  claim @only_ended_pauses(old paused, paused, now) and @times == old @times
  claim now < @next_retry or @next_retry == end_of_time
  claim every line: LineNumber {
    if paused.has(line) { @next_retry <= @times[line].retry_at }
  }

  claim every line: LineNumber {
    @poll_due.has(line)
      == ((old @poll_due).has(line) and paused.has(line) == (old paused).has(line))
  }

  @next_retry = end_of_time
  var rest = copy paused
  while rest.take_most_urgent() is some(line) {
    decreases rest.weight()
    invariant every other: LineNumber {
      retry_at = @times[other].retry_at
      is_done = (old paused).has(other) and not rest.has(other)
      has_ended = is_done and retry_at <= now
      (not rest.has(other) or (old paused).has(other))
        and paused.has(other) == ((old paused).has(other) and not has_ended)
        and @poll_due.has(other) == ((old @poll_due).has(other) and not has_ended)
        and (not is_done or has_ended or @next_retry <= retry_at)
    }

    retry_at = @times[line].retry_at
    if retry_at <= now {
      paused.remove(line)
      @poll_due.remove(line)
    } else {
      @next_retry = min(@next_retry, retry_at)
    }
  }
}
