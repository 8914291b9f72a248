// Pauses a line that fires too often, and knows each line's health. windows.stet says what's too
// often, and alarm.stet says when to poll and to retry.

import ./alarm { Alarm }
import ./lines { LineNumber, LineSet, line_count }
import ./windows { StormPolicy, Watch }

// A paused line is masked because of a storm. Afterwards it's on trial, until the moment when an
// interrupt would end its window, whether or not one comes.
pub type Health = healthy | paused | on_trial

pub data LineReport {
  health: Health,
  interrupts: Int,  // How many times the line has been delivered.
  polls: Int,       // How many times its handlers have been polled.
  storms: Int,      // How many times it has been paused.
}

pub type StormGuard {
  pub readonly watches: [Watch; line_count] = [Watch.new(none); line_count],
  pub alarm: Alarm = Alarm.new(),

  // The lines that have stormed since `end_trials` last let them off. That's only done when it
  // changes what runs, so ask `health` whether one of these is healthy again.
  pub readonly stormed: LineSet = LineSet.empty(),
}

pub fn StormGuard.new() -> StormGuard { StormGuard {} }

pub fn StormGuard.set_policy(edit self, line: LineNumber, policy: StormPolicy?) {
  claim if policy is some(chosen) { @watches[line].policy == chosen }

  @watches[line] = Watch.new(policy)
}

// Counts an interrupt that's about to be delivered. If it's one too many, pauses the line instead
// and returns false.
pub inline fn StormGuard.admit(
  edit self,
  line: LineNumber,
  now: Duration,
  has_rested: Bool,
  is_delayed: Bool,
) -> Bool {
  spec was = old @watches[line]
  proved require @watches[line].counted_until <= now
  claim result == not was.would_storm(now, has_rested)
  claim if result {
    @watches[line].has_counted(was, now, has_rested, is_delayed)
  } else {
    @stormed.has(line)
      and @alarm.times[line].retry_at == now + was.policy.pause
      and @alarm.times[line].poll_at == now + was.policy.poll_interval
      and @watches[line].starts_afresh(now + was.policy.pause)
  }

  edit watch = @watches[line]
  if watch.admit(now, has_rested, is_delayed) { return true }
  @pause(line, now)
  false
}

fn StormGuard.pause(edit self, line: LineNumber, now: Duration) {
  proved require now >= 0s

  edit watch = @watches[line]
  retry_at = now + watch.policy.pause
  watch.note_storm(retry_at)
  @stormed.add(line)
  @alarm.start_pause(line, retry_at, poll_at: now + watch.policy.poll_interval)
}

// Ends the trial of each of these lines whose window an interrupt at `now` would end. They all have
// to have rested in their present gaps.
pub fn StormGuard.end_trials(edit self, rested: LineSet, now: Duration) {
  proved require now >= 0s
  claim terminates
  claim every line: LineNumber {
    has_ended = rested.has(line) and @watches[line].ends_window(now, true)
    @stormed.has(line) == ((old @stormed).has(line) and not has_ended)
  }

  var left = rested.intersection(@stormed)
  while left.take_most_urgent() is some(line) {
    decreases left.weight()
    invariant every other: LineNumber {
      has_ended =
        rested.has(other) and not left.has(other) and @watches[other].ends_window(now, true)
      (not left.has(other) or rested.has(other))
        and @stormed.has(other) == ((old @stormed).has(other) and not has_ended)
    }

    if @watches[line].is_window_over(now, has_rested: true) { @stormed.remove(line) }
  }
}

pub fn StormGuard.start_poll(edit self, line: LineNumber) {
  @watches[line].start_poll()
  @alarm.start_poll(line)
}

pub fn StormGuard.end_poll(edit self, line: LineNumber, now: Duration) {
  edit watch = @watches[line]
  watch.end_poll(now)
  @alarm.plan_poll(line, now + watch.policy.poll_interval)
}

pub fn StormGuard.end_interrupt(edit self, line: LineNumber, now: Duration) {
  proved require @watches[line].counted_until <= now

  @watches[line].end_interrupt(now)
}

// Whether every paused line is known to have stormed, has an empty window and has its alarm set.
pub spec fn StormGuard.keeps_watch(self, paused: LineSet, polling: LineNumber?) -> Bool {
  @alarm.is_set_for(paused, polling) and every line: LineNumber {
    if paused.has(line) { @stormed.has(line) and @watches[line].window.count == 0 }
  }
}

// Whether the line's windows, counts and times are all as they were.
pub spec fn StormGuard.kept_line(self, was: StormGuard, line: LineNumber) -> Bool {
  @watches[line] == was.watches[line] and @alarm.times[line] == was.alarm.times[line]
}

// `paused` is the controller's set, which keeps a line until a step has ended its pause.
pub fn StormGuard.health(
  self,
  line: LineNumber,
  paused: LineSet,
  now: Duration,
  has_rested: Bool,
) -> Health {
  proved require now >= 0s

  if now < @alarm.times[line].retry_at { return :paused }
  if not @stormed.has(line) { return :healthy }

  // Until that step, any rest that the line has had was during its pause, and doesn't count.
  if paused.has(line) { return :on_trial }
  if @watches[line].is_window_over(now, has_rested) { :healthy } else { :on_trial }
}
