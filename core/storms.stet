// Pauses a line that fires too often, and knows each line's health. windows.stet says what's too
// often, and alarm.stet says when to poll and to retry.

import ./alarm { Alarm }
import ./lines { LineNumber, LineSet, line_count }
import ./windows { StormPolicy, Watch }

// A paused line is masked because of a storm. Afterwards it's on trial, until the moment when an
// interrupt would end its window, whether or not one comes.
pub type Health = healthy | paused | on_trial

pub data LineReport {
  health: Health,
  interrupts: Int,  // How many times the line has been delivered.
  polls: Int,       // How many times its handlers have been polled.
  storms: Int,      // How many times it has been paused.
}

pub type StormGuard {
  pub readonly watches: [Watch; line_count] = [Watch.new(none); line_count],
  pub readonly suspect: LineSet = LineSet.empty(),  // Paused, or not yet let off by `end_trials`.
  pub alarm: Alarm = Alarm.new(),
}

pub fn StormGuard.new() -> StormGuard { StormGuard {} }

pub fn StormGuard.set_policy(edit self, line: LineNumber, policy: StormPolicy?) {
  claim if policy is some(chosen) { @watches[line].policy == chosen }

  @watches[line] = Watch.new(policy)
}

// Counts an interrupt that's about to be delivered. If it's one too many, pauses the line instead
// and returns false.
pub inline fn StormGuard.admit(
  edit self,
  line: LineNumber,
  now: Duration,
  has_rested: Bool,
  is_delayed: Bool,
) -> Bool {
  spec was = old @watches[line]
  proved require @watches[line].counted_until <= now
  claim result == not was.would_storm(now, has_rested)
  claim if result {
    @watches[line].has_counted(was, now, has_rested, is_delayed)
  } else {
    @suspect.has(line)
      and @alarm.times[line].retry_at == now + was.policy.pause
      and @alarm.times[line].poll_at == now + was.policy.poll_interval
      and @watches[line].starts_afresh(now + was.policy.pause)
  }

  edit watch = @watches[line]
  if watch.admit(now, has_rested, is_delayed) { return true }
  @pause(line, now)
  false
}

fn StormGuard.pause(edit self, line: LineNumber, now: Duration) {
  proved require now >= 0s

  edit watch = @watches[line]
  retry_at = now + watch.policy.pause
  watch.note_storm(retry_at)
  @suspect.add(line)
  @alarm.start_pause(line, retry_at, poll_at: now + watch.policy.poll_interval)
}

// Ends the trial of each of these lines whose window an interrupt at `now` would end. They all have
// to have rested in their present gaps.
pub fn StormGuard.end_trials(edit self, rested: LineSet, now: Duration) {
  proved require now >= 0s
  claim terminates
  claim every line: LineNumber {
    has_ended = rested.has(line) and @watches[line].ends_window(now, true)
    @suspect.has(line) == ((old @suspect).has(line) and not has_ended)
  }

  var left = rested.intersection(@suspect)
  while left.take_most_urgent() is some(line) {
    decreases left.weight()
    invariant every other: LineNumber {
      has_ended =
        rested.has(other) and not left.has(other) and @watches[other].ends_window(now, true)
      (not left.has(other) or rested.has(other))
        and @suspect.has(other) == ((old @suspect).has(other) and not has_ended)
    }

    if @watches[line].is_window_over(now, has_rested: true) { @suspect.remove(line) }
  }
}

pub fn StormGuard.start_poll(edit self, line: LineNumber) {
  @watches[line].start_poll()
  @alarm.start_poll(line)
}

pub fn StormGuard.end_poll(edit self, line: LineNumber, now: Duration) {
  edit watch = @watches[line]
  watch.end_poll(now)
  @alarm.plan_poll(line, now + watch.policy.poll_interval)
}

pub fn StormGuard.end_interrupt(edit self, line: LineNumber, now: Duration) {
  proved require @watches[line].counted_until <= now

  @watches[line].end_interrupt(now)
}

// Whether every paused line is known to have stormed, has an empty window and has its alarm set.
pub spec fn StormGuard.keeps_watch(self, paused: LineSet, polling: LineNumber?) -> Bool {
  @alarm.is_set_for(paused, polling) and every line: LineNumber {
    if paused.has(line) { @suspect.has(line) and @watches[line].window.count == 0 }
  }
}

// Whether the line's windows, counts and times are all as they were.
pub spec fn StormGuard.kept_line(self, was: StormGuard, line: LineNumber) -> Bool {
  @watches[line] == was.watches[line] and @alarm.times[line] == was.alarm.times[line]
}

pub fn StormGuard.report(self, line: LineNumber, now: Duration, has_rested: Bool) -> LineReport {
  proved require now >= 0s

  watch = @watches[line]
  is_on_trial = @suspect.has(line) and not watch.is_window_over(now, has_rested)
  unpaused: Health = if is_on_trial { :on_trial } else { :healthy }
  LineReport {
    health: if now < @alarm.times[line].retry_at { :paused } else { unpaused },
    interrupts: watch.interrupts,
    polls: watch.polls,
    storms: watch.storms,
  }
}
