// Claims about several calls in a row. Nothing runs this.

import ./core/lines { LineNumber }
import ./core/simulated_time { end_of_time }
import ./core/storms { StormGuard }
import ./core/windows { StormPolicy, Window }

// Tells the storm guard what the scheduler would of a lone line, whose requests are `spacing` apart
// and whose passes take `costs`. Returns whether each was delivered. Times are in microseconds.
pub fn spares_even_requests(
  line: LineNumber,
  policy: StormPolicy,
  first: Size,
  spacing: Int,
  costs: [Int],
) -> Bool {
  proved require spacing * policy.limit >= policy.window.micros()
  proved require every cost in costs { cost > 0 and 5 * cost <= 4 * spacing }
  claim result

  var guard = StormGuard.new(), now: Int = first
  guard.set_policy(line, policy)
  for at, cost in costs {
    spec watch = guard.watches[line]
    spec elapsed = now - watch.window.start.micros()

    invariant if at == 0 {
      watch.window == Window {}
    } else {
      elapsed == watch.window.count * spacing
        and not watch.window.has_delay
        and 5 * watch.window.busy <= 4 * elapsed
        and watch.window.busy + watch.window.quiet + now - watch.counted_until.micros() == elapsed
    }

    if spacing > end_of_time.micros() - now { break }
    if not guard.admit(line, now * 1us, has_rested: true, is_delayed: false) { return false }
    guard.end_interrupt(line, (now + cost) * 1us)
    now += spacing
  }

  true
}
