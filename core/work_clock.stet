// Keeps track of the bottom halves' time, and of when interrupts have to wait for them.
//
// While there's work, the bottom halves have all the time that handlers don't take. So the clock
// only holds the times when things would end, and each handler pushes those back by its cost.

import ./simulated_time { Micros, most_micros }

// The share of the processor that bottom halves are sure to get. Once handlers have held them up
// for `patience` in all, interrupts wait until the bottom halves have had `slice`, or are done.
pub data Share { patience: Duration = 400us, slice: Duration = 100us }
  where patience > 0s and slice > 0s

// Times are in microseconds, since a sum of Durations takes several times as long.
pub type WorkClock {
  pub readonly share: Share,
  work_ends_at: Int = 0,   // When the latest stint ends, or ended.
  slice_ends_at: Int = 0,  // When the bottom halves will have had a whole slice.
  held_up: Int = 0,        // The handlers' time during that slice.
}
  claim 0 <= @held_up <= @slice_ends_at and @work_ends_at >= 0

pub fn WorkClock.new(share: Share) -> WorkClock { WorkClock { share } }

// The processor time that's left of the latest stint at `time`.
pub spec fn WorkClock.work_left(self, time: Int) -> Int { max(@work_ends_at - time, 0) }

// What the bottom halves have yet to get of their slice at `time`.
pub spec fn WorkClock.slice_left(self, time: Int) -> Int { max(@slice_ends_at - time, 0) }

// How much longer handlers may hold up that slice.
pub spec fn WorkClock.patience_left(self, time: Int) -> Int {
  if @slice_left(time) == 0 { 0 } else { max(@share.patience.micros() - @held_up, 0) }
}

pub spec fn WorkClock.is_idle(self, time: Int) -> Bool {
  @work_left(time) == 0 and @slice_left(time) == 0
}

// Whether no more is left than one job can cost, and than one slice.
pub spec fn WorkClock.is_within_limits(self, time: Int) -> Bool {
  @work_left(time) <= most_micros and @slice_left(time) <= @share.slice.micros()
}

// Whether a bottom half has a stint that hasn't run out.
pub fn WorkClock.is_running(self, now: Duration) -> Bool {
  claim result == (@work_left(now.micros()) > 0)

  now.micros() < @work_ends_at
}

pub fn WorkClock.holds_off_interrupts(self, now: Duration) -> Bool {
  claim result == (@slice_left(now.micros()) > 0 and @patience_left(now.micros()) == 0)

  @held_up >= @share.patience.micros() and now.micros() < @slice_ends_at
}

pub fn WorkClock.work_end(self) -> Duration { @work_ends_at * 1us }

pub fn WorkClock.slice_end(self) -> Duration { @slice_ends_at * 1us }

// What's left of the latest stint.
pub fn WorkClock.unused(self, now: Duration) -> Int {
  proved require now >= 0s

  max(@work_ends_at - now.micros(), 0)
}

// This replaces any stint that was running.
pub fn WorkClock.start_work(edit self, now: Duration, stint: Micros) {
  proved require now >= 0s
  claim @work_left(now.micros()) == stint

  @work_ends_at = now.micros() + stint
}

// A slice starts with the first handler that holds the bottom halves up. Time counts toward it even
// if it was only a gap between interrupts, so that interrupts aren't held off for bottom halves
// that have had their share anyway.
pub fn WorkClock.hold_up(edit self, now: Duration, cost: Duration) {
  spec start = now.micros()
  spec end = start + cost.micros()
  proved require cost > 0s, now >= 0s, @is_within_limits(start)

  // None of a handler's time counts as the bottom halves'.
  claim @work_left(end) == (old self).work_left(start)

  // All of it counts against their patience, which is only renewed once they've had their slice.
  claim if (old self).slice_left(start) > 0 {
    @slice_left(end) == (old self).slice_left(start)
      and @patience_left(end) == max((old self).patience_left(start) - cost.micros(), 0)
  } else {
    @slice_left(end) == @share.slice.micros()
      and @patience_left(end) == max(@share.patience.micros() - cost.micros(), 0)
  }

  if now.micros() >= @slice_ends_at {
    (@slice_ends_at, @held_up) = (now.micros() + @share.slice.micros(), 0)
  }

  @held_up += cost.micros()
  @slice_ends_at += cost.micros()
  @work_ends_at += cost.micros()
}

// Call this when the bottom halves have nothing left to do.
pub fn WorkClock.end_slice(edit self) { (@slice_ends_at, @held_up) = (0, 0) }
