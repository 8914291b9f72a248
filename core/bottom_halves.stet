// The bottom halves that are waiting to start, oldest first. The queue is linked through a fixed
// entry for each of them, so it never allocates and is never full.

import ./responses { Deadline, ResponseMeter, Responses }
import ./waits { WaitMeter, Waits }

// Work that a driver has put off. Use it only with the dispatcher that it came from.
pub type BottomHalf { pub readonly index: Size }

BottomHalf is Equal

type Entry {
  meter: WaitMeter = WaitMeter.new(),
  responses: ResponseMeter,
  next: BottomHalf? = none,
}

// One go of a bottom half, which has started and hasn't finished.
type Run { work: BottomHalf, queued_at: Duration }

pub type Queue {
  entries: List<Entry> = [],
  first: BottomHalf? = none,
  last: BottomHalf? = none,
  started: Run? = none,
  pub readonly has_work: Bool = false,  // One is waiting, or has started and hasn't finished.
  pub readonly order: ProofOnly<List<Size>> = proof_only([]),  // The waiting ones' indexes.
}
  // A bottom half is in the queue exactly when its meter is waiting, and is never in it twice.
  claim every index in @order { index < @entries.size }
  claim every index, entry in @entries { entry.meter.is_waiting() == @order.has(index) }
  claim every j in 0..@order.size {
    every i in 0..j { @order[i] != @order[j] }
  }
  // The links lead through all of them, in that order.
  claim @first?.index == @order.first() and @last?.index == @order.last()
  claim every at, index in @order {
    @entries.get(index) is some(entry) and entry.next?.index == @order.get(at + 1)
  }
  claim every entry in @entries { entry.meter.is_waiting() or entry.next is none }
  claim @has_work or @order.is_empty()
  // Only starting a bottom half takes it out of the queue, and nothing gets ahead of it there.
  claim every pub method except [take_first] { (old @order).is_prefix_of(@order) }

pub fn Queue.new() -> Queue { Queue {} }

pub spec fn Queue.is_up_to(self, now: Duration) -> Bool {
  every entry in @entries { entry.meter.is_up_to(now) }
}

inline fn Queue.check_own(self, work: BottomHalf) {
  if work.index >= @entries.size { panic("that bottom half belongs to another dispatcher") }
}

pub fn Queue.add_bottom_half(edit self, deadline: Deadline?) -> BottomHalf {
  @entries.push(Entry { responses: ResponseMeter.new(deadline) })
  BottomHalf { index: @entries.size - 1 }
}

// One that's already waiting keeps its place.
pub fn Queue.schedule(edit self, work: BottomHalf, now: Duration) {
  proved require @is_up_to(now)
  claim @is_up_to(now)
  claim @order == if (old @order).has(work.index) { old @order } else { old @order + [work.index] }

  @check_own(work)
  was_waiting = @entries[work.index].meter.is_waiting()
  @entries[work.index].meter.request(now)
  if was_waiting { return }
  if @last is some(last) { @entries[last.index].next = work } else { @first = work }
  @last = work
  @has_work = true
  @order = proof_only(@order + [work.index])
}

pub fn Queue.take_first(edit self, now: Duration) -> BottomHalf? {
  proved require @is_up_to(now)
  claim @is_up_to(now)
  claim result?.index == (old @order).first()
  claim @order == if result is none { old @order } else { (old @order)[1..] }

  work = try @first
  edit entry = @entries[work.index]
  @started = Run { work, queued_at: entry.meter.waiting_since }
  entry.meter.serve(now)
  @first = entry.next.take()
  if @first is none { @last = none }
  @order = proof_only(@order[1..])
  work
}

// Call this when no bottom half is running. Returns true if none is waiting either.
pub fn Queue.finish(edit self, now: Duration) -> Bool {
  claim result == @order.is_empty() and @has_work == not result

  if @started.take() is some(run) {
    @entries[run.work.index].responses.record(now - run.queued_at, is_finished: true)
  }

  @has_work = @first is not none
  not @has_work
}

pub fn Queue.waits(self, work: BottomHalf, now: Duration) -> Waits {
  claim result.is_waiting == @order.has(work.index)

  @check_own(work)
  @entries[work.index].meter.report(now)
}

// The queue only hears that a run's cost has ended at the next step, so it has to be told here.
pub fn Queue.responses(self, work: BottomHalf, now: Duration, has_ended: Bool) -> Responses {
  @check_own(work)
  entry = @entries[work.index]
  var meter = entry.responses
  if @started is some(run) and run.work == work { meter.record(now - run.queued_at, has_ended) }
  if entry.meter.is_waiting() {
    meter.record(now - entry.meter.waiting_since, is_finished: false)
  }

  meter.report()
}
