// Knows which lines have rested since their last pass or pause.
//
// A line rests when there's time that no line wants, or another's pass starts while it isn't
// asking. A break at any other time is of no use to the other lines, so a sensor that took only
// those could starve them.

import ./lines { LineNumber, LineSet }

pub type Rests {
  // Any time after this is a rest for every line. Handlers and the bottom halves' slice put it off,
  // since they keep any pass from starting.
  pub readonly closed_until: Duration = 0s,
  pub readonly unrested: LineSet = LineSet.empty(),  // The lines that hadn't rested by then.
}
  claim every pub method except [note_pass, forget] { @unrested == old @unrested }

pub fn Rests.new() -> Rests { Rests {} }

pub fn Rests.unrested_at(self, now: Duration) -> LineSet {
  if now > @closed_until { LineSet.empty() } else { @unrested }
}

pub fn Rests.has_rested(self, line: LineNumber, now: Duration) -> Bool {
  not @unrested_at(now).has(line)
}

// Call this when no pass can start before `end`.
pub fn Rests.close_until(edit self, end: Duration) { @closed_until = end }

// Call this as any pass starts.
pub fn Rests.note_pass(edit self, line: LineNumber, asking: LineSet, now: Duration) {
  claim every other: LineNumber {
    @has_rested(other, now)
      == (other != line and ((old self).has_rested(other, now) or not asking.has(other)))
  }

  @unrested = @unrested_at(now).intersection(asking)
  @unrested.add(line)
  @closed_until = now
}

// Call this as these lines' pauses end, since a rest during a pause doesn't count afterwards.
pub fn Rests.forget(edit self, lines: LineSet, now: Duration) {
  claim every line: LineNumber {
    @has_rested(line, now) == ((old self).has_rested(line, now) and not lines.has(line))
  }

  @unrested = @unrested_at(now).union(lines)
  @closed_until = max(@closed_until, now)
}
