// Sets of interrupt lines, each held in one word so that the dispatcher can look at all the lines
// at once.

pub const line_count = 64

// A line's number is also its priority, and line 0 is the most urgent.
pub type LineNumber = Int where 0 <= it < line_count

pub type LineSet { bits: u64 = 0 }

pub fn LineSet.empty() -> LineSet { LineSet {} }

pub fn LineSet.all() -> LineSet { LineSet { bits: ~u64(0) } }

pub fn LineSet.is_empty(self) -> Bool {
  claim every line: LineNumber { not (result and @has(line)) }
  claim result == (@most_urgent() is none)

  @bits == 0
}

// A number that rises when a line is added and falls when one is removed, to show that loops end.
pub spec fn LineSet.weight(self) -> Int { @bits }

pub fn LineSet.has(self, line: LineNumber) -> Bool { (@bits >> line) & 1 == 1 }

pub fn LineSet.add(edit self, line: LineNumber) {
  claim every other: LineNumber { @has(other) == (other == line or (old self).has(other)) }
  claim (old self).has(line) or @weight() > (old self).weight()

  @bits |= u64(1) << line
}

pub fn LineSet.remove(edit self, line: LineNumber) {
  claim every other: LineNumber { @has(other) == (other != line and (old self).has(other)) }

  @bits &= ~(u64(1) << line)
}

pub fn LineSet.union(self, other: LineSet) -> LineSet {
  claim every line: LineNumber { result.has(line) == (@has(line) or other.has(line)) }

  LineSet { bits: @bits | other.bits }
}

pub fn LineSet.intersection(self, other: LineSet) -> LineSet {
  claim every line: LineNumber { result.has(line) == (@has(line) and other.has(line)) }

  LineSet { bits: @bits & other.bits }
}

pub fn LineSet.without(self, other: LineSet) -> LineSet {
  claim every line: LineNumber { result.has(line) == (@has(line) and not other.has(line)) }

  LineSet { bits: @bits & ~other.bits }
}

pub fn LineSet.most_urgent(self) -> LineNumber? {
  claim if result is some(found) { @has(found) }
  claim every line: LineNumber {
    if @has(line) { result is some(found) and found <= line }
  }

  if @bits == 0 { none } else { @bits.trailing_zeros() }
}

pub fn LineSet.take_most_urgent(edit self) -> LineNumber? {
  claim result == (old self).most_urgent()
  claim every line: LineNumber { @has(line) == (result != line and (old self).has(line)) }
  claim result is none or @weight() < (old self).weight()

  if @bits == 0 { return none }
  line = @bits.trailing_zeros()
  @bits &= @bits - 1
  line
}

// The first member after `last`, going round from line 63 to line 0.
pub fn LineSet.next_after(self, last: LineNumber) -> LineNumber? {
  claim if result is some(found) { @has(found) }
  claim every line: LineNumber {
    if @has(line) {
      result is some(found) and distance(last, found) <= distance(last, line)
    }
  }

  later = LineSet { bits: @bits & (~u64(1) <<% last) }
  later.most_urgent() else @most_urgent()
}

// How many places `to` comes after `from`, going round. A line comes last after itself.
pub spec fn distance(from: Int, to: Int) -> Int {
  if to > from { to - from } else { to + line_count - from }
}
