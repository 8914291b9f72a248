// Measures how long requests wait for attention.

import ./simulated_time { end_of_time }

// What has become of the requests of one device or bottom half.
pub data Waits {
  requests: Int,
  served: Int,
  merged: Int,     // Made while an earlier request was still waiting, and so joined to it.
  withdrawn: Int,  // A level device stopped asking before it was served.
  is_waiting: Bool,
  mean: Duration?,  // Of the requests that were served.

  // Of all requests, and of the times that a level device was left high, so that a device which is
  // starved doesn't look well.
  longest: Duration,
}

// Simulated time is never negative.
const not_waiting = -1us

// Times are in microseconds. Each request is in exactly one of the counts, or is still waiting.
pub type WaitMeter {
  pub readonly waiting_since: Duration = not_waiting,  // When the waiting request was made.

  // When the present wait for attention started, or the next one will. That's never after a waiting
  // request was made, and is before it if a device was already being left high.
  unattended_from: Duration = end_of_time,
  served: Int = 0,
  merged: Int = 0,
  withdrawn: Int = 0,
  total: Int = 0,
  longest: Int = 0,
}
  // Only a request changes the number of requests.
  claim every pub method except [request] { @requests() == (old self).requests() }

pub fn WaitMeter.new() -> WaitMeter { WaitMeter {} }

pub fn WaitMeter.is_waiting(self) -> Bool { @waiting_since != not_waiting }

spec fn WaitMeter.requests(self) -> Int { @served + @merged + @withdrawn + Int(@is_waiting()) }

// Whether the meter has only been told of times up to `now`. Its waits don't overlap, so they can't
// add up to more than that.
pub spec fn WaitMeter.is_up_to(self, now: Duration) -> Bool {
  0 <= @total
    and if @is_waiting() {
      @total <= @waiting_since.micros() and @waiting_since <= now
    } else {
      @total <= now.micros()
    }
}

// Whether all that has changed is that a wait starts by `time`.
pub spec fn WaitMeter.only_waits_from(self, time: Duration, was: WaitMeter) -> Bool {
  self == WaitMeter { ..was, unattended_from: min(was.unattended_from, time) }
}

// A request that's merged doesn't restart the wait.
pub fn WaitMeter.request(edit self, now: Duration) {
  proved require @is_up_to(now)
  claim @is_up_to(now)
  claim @requests() == (old self).requests() + 1

  if @is_waiting() {
    @merged += 1
  } else {
    @waiting_since = now
    @wait_from(now)
  }
}

// Starts a wait at `time`, unless one starts sooner. Without a request, it only counts toward the
// longest.
pub fn WaitMeter.wait_from(edit self, time: Duration) {
  if time < @unattended_from { @unattended_from = time }
}

// Ends the wait, and any request that's part of it, because its driver has started.
pub fn WaitMeter.serve(edit self, now: Duration) {
  proved require @is_up_to(now)
  claim @is_up_to(now)

  if @is_waiting() {
    @served += 1
    @total += now.micros() - @waiting_since.micros()
  }

  @end_wait(now)
}

// Ends them because its device has stopped asking.
pub fn WaitMeter.withdraw(edit self, now: Duration) {
  proved require @is_up_to(now)
  claim @is_up_to(now)

  if @is_waiting() { @withdrawn += 1 }
  @end_wait(now)
}

inline fn WaitMeter.end_wait(edit self, now: Duration) {
  @longest = @longest_by(now)
  (@waiting_since, @unattended_from) = (not_waiting, end_of_time)
}

// The longest wait, counting the present one so far.
fn WaitMeter.longest_by(self, now: Duration) -> Int {
  max(@longest, now.micros() - @unattended_from.micros())
}

pub fn WaitMeter.report(self, now: Duration) -> Waits {
  // Every request is accounted for.
  claim result.requests == @requests()
  claim result.requests == result.served + result.merged + result.withdrawn + Int(result.is_waiting)

  requests = i128(@served) + @merged + @withdrawn + Int(@is_waiting())
  Waits {
    requests: Int.of(requests) else panic("there have been too many requests to count"),
    served: @served,
    merged: @merged,
    withdrawn: @withdrawn,
    is_waiting: @is_waiting(),
    mean: if @served > 0 { @total / @served * 1us } else { none },
    longest: @longest_by(now) * 1us,
  }
}
