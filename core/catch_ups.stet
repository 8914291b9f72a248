// Counts how long the oldest run has been passed over, and says when it gets a catch-up.

import ./simulated_time { Micros }

// What keeps urgent bottom halves from starving the rest. Once other runs have had `allowance` of
// the processor while one is the oldest, that one gets the bottom halves' next `length`, whatever
// its priority.
pub data CatchUp { allowance: Duration = 400us, length: Duration = 100us }
  where allowance > 0s and length > 0s

pub type CatchUpCount {
  pub readonly policy: CatchUp,
  pub readonly passed_over: Micros = 0,  // What other runs have had of the allowance.
  pub readonly caught_up: Micros = 0,    // What the oldest has had of its catch-up.
}
  claim @passed_over <= @policy.allowance.micros() and @caught_up < @policy.length.micros()
  claim @passed_over == @policy.allowance.micros() or @caught_up == 0
  claim every pub method { @policy == old @policy }

pub fn CatchUpCount.new(policy: CatchUp) -> CatchUpCount { CatchUpCount { policy } }

pub fn CatchUpCount.is_catching_up(self) -> Bool { @passed_over == @policy.allowance.micros() }

// How much of `wanted` a run can have before a catch-up starts or ends.
pub fn CatchUpCount.limit(self, wanted: Micros, is_oldest: Bool) -> Micros {
  if @is_catching_up() {
    min(wanted, @policy.length.micros() - @caught_up)
  } else if is_oldest {
    wanted
  } else {
    min(wanted, @policy.allowance.micros() - @passed_over)
  }
}

// Counts time that a run has had.
pub fn CatchUpCount.add(edit self, time: Micros, is_oldest: Bool) {
  proved require time == @limit(time, is_oldest)

  if @is_catching_up() {
    if @caught_up + time == @policy.length.micros() { @reset() } else { @caught_up += time }
  } else if not is_oldest {
    @passed_over += time
  }
}

pub fn CatchUpCount.reset(edit self) { (@passed_over, @caught_up) = (0, 0) }
