// The bottom halves that are waiting to start, oldest first. The queue is linked through a fixed
// entry for each of them, so it never allocates and is never full.

import ./waits { WaitMeter, Waits }

// Work that a driver has put off. Use it only with the dispatcher that it came from.
pub type BottomHalf { pub readonly index: Size }

BottomHalf is Equal

// An entry is in the queue exactly when its meter is waiting.
type Entry { meter: WaitMeter = WaitMeter.new(), next: BottomHalf? = none }

pub type Queue {
  entries: List<Entry> = [],
  first: BottomHalf? = none,
  last: BottomHalf? = none,
  pub readonly has_work: Bool = false,  // One is waiting, or has started and hasn't finished.
}

pub fn Queue.new() -> Queue { Queue {} }

pub fn Queue.add_bottom_half(edit self) -> BottomHalf {
  @entries.push(Entry {})
  BottomHalf { index: @entries.size - 1 }
}

// One that's already waiting keeps its place.
pub fn Queue.schedule(edit self, work: BottomHalf, now: Duration) {
  proved require now >= 0s

  was_waiting = @entries[work.index].meter.is_waiting()
  @entries[work.index].meter.request(now)
  if was_waiting { return }
  if @last is some(last) { @entries[last.index].next = work } else { @first = work }
  @last = work
  @has_work = true
}

pub fn Queue.take_first(edit self, now: Duration) -> BottomHalf? {
  work = try @first
  edit entry = @entries[work.index]
  entry.meter.serve(now)
  @first = entry.next.take()
  if @first is none { @last = none }
  work
}

// Call this when no bottom half is running. Returns true if none is waiting either.
pub fn Queue.finish(edit self) -> Bool {
  @has_work = @first is not none
  not @has_work
}

pub fn Queue.waits(self, work: BottomHalf, now: Duration) -> Waits {
  @entries[work.index].meter.report(now)
}
