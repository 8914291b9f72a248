// The simulated interrupt controller. It remembers which lines want service, and knows nothing of
// handlers or time.

import ./lines { LineNumber, LineSet }

pub type Controller {
  pub readonly latched: LineSet = LineSet.empty(),   // Lines with an undelivered edge.
  pub readonly asserted: LineSet = LineSet.empty(),  // Lines that a device is holding high.
  pub readonly masked: LineSet = LineSet.empty(),    // By their drivers.
  pub readonly paused: LineSet = LineSet.empty(),    // Masked because of a storm.
  open: LineSet = LineSet.all(),                     // Neither.
}
  claim every line: LineNumber {
    @open.has(line) == (not @masked.has(line) and not @paused.has(line))
  }
  // Only delivering an edge makes the controller forget it.
  claim every pub method except [acknowledge] {
    every line: LineNumber {
      if (old @latched).has(line) { @latched.has(line) }
    }
  }
  // Only its devices can make a level line stop asking.
  claim every pub method except [set_level] { @asserted == old @asserted }

pub fn Controller.new() -> Controller { Controller {} }

// The lines that want service.
pub fn Controller.asking(self) -> LineSet { @latched.union(@asserted) }

// The lines that want service and aren't masked or paused.
pub fn Controller.ready(self) -> LineSet {
  claim every line: LineNumber {
    result.has(line)
      == ((@latched.has(line) or @asserted.has(line))
        and not @masked.has(line)
        and not @paused.has(line))
  }

  @asking().intersection(@open)
}

pub fn Controller.is_latched(self, line: LineNumber) -> Bool { @latched.has(line) }

pub fn Controller.pulse(edit self, line: LineNumber) {
  claim @latched.has(line)

  @latched.add(line)
}

pub fn Controller.set_level(edit self, line: LineNumber, is_high: Bool) {
  claim every other: LineNumber {
    @asserted.has(other) == if other == line { is_high } else { (old @asserted).has(other) }
  }

  if is_high { @asserted.add(line) } else { @asserted.remove(line) }
}

pub fn Controller.set_masked(edit self, line: LineNumber, is_masked: Bool) {
  claim every other: LineNumber {
    @masked.has(other) == if other == line { is_masked } else { (old @masked).has(other) }
  }

  if is_masked { @masked.add(line) } else { @masked.remove(line) }
  @open = LineSet.all().without(@masked).without(@paused)
}

pub fn Controller.set_paused(edit self, lines: LineSet) {
  claim @paused == lines

  @paused = lines
  @open = LineSet.all().without(@masked).without(@paused)
}

// Call this before a line's handlers run and not after, so that an edge which arrives while they
// run is latched again.
pub fn Controller.acknowledge(edit self, line: LineNumber) {
  claim every other: LineNumber {
    @latched.has(other) == (other != line and (old @latched).has(other))
  }

  @latched.remove(line)
}
