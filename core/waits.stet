// Measures how long requests wait for attention.

// What has become of the requests of one device or bottom half.
pub data Waits {
  requests: Int,
  served: Int,
  merged: Int,     // Made while an earlier request was still waiting, and so joined to it.
  withdrawn: Int,  // A level device stopped asking before it was served.
  is_waiting: Bool,
  mean: Duration?,    // Of the requests that were served.
  longest: Duration,  // Of all requests, so that a device which is never served doesn't look well.
}

pub type WaitMeter {
  requests: Int = 0,
  served: Int = 0,
  merged: Int = 0,
  withdrawn: Int = 0,
  waiting_since: Duration? = none,
  total: Duration = 0s,
  longest: Duration = 0s,
}
  claim @requests == @served + @merged + @withdrawn + Int(@waiting_since is not none)

pub fn WaitMeter.new() -> WaitMeter { WaitMeter {} }

pub fn WaitMeter.is_waiting(self) -> Bool { @waiting_since is not none }

// A request that's merged doesn't restart the wait.
pub fn WaitMeter.request(edit self, now: Duration) {
  if @is_waiting() { @merged += 1 } else { @waiting_since = now }
  @requests += 1
}

pub fn WaitMeter.serve(edit self, now: Duration) {
  since = @waiting_since.take() else return
  @served += 1
  @total += now - since
  @longest = max(@longest, now - since)
}

pub fn WaitMeter.withdraw(edit self, now: Duration) {
  since = @waiting_since.take() else return
  @withdrawn += 1
  @longest = max(@longest, now - since)
}

pub fn WaitMeter.report(self, now: Duration) -> Waits {
  // Every request is accounted for.
  claim result.requests == result.served + result.merged + result.withdrawn + Int(result.is_waiting)

  Waits {
    requests: @requests,
    served: @served,
    merged: @merged,
    withdrawn: @withdrawn,
    is_waiting: @is_waiting(),
    mean: if @served > 0 { @total / @served } else { none },
    longest: if @waiting_since is some(since) { max(@longest, now - since) } else { @longest },
  }
}
