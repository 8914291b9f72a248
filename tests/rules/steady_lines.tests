// Rule 8 in NOTES.md, which is about a lone line whose requests are evenly spaced.

import irq { Share, StormPolicy, Trigger }
import random { Rng }
import ../rig { play }
import ../scenarios { Action, DevicePlan, LinePlan, Scenario, Turn, attach_all }

// The devices of a line such as rule 8 describes. They share its time, and often take all of it.
fn steady_devices(edit rng: Rng, spacing: Int) -> List<DevicePlan> {
  device_count = rng.between(1, 3)
  most = spacing * 4 / 5 / device_count
  List.filled_by(device_count, device => DevicePlan {
    line: 0,
    turns: List.filled_by(rng.between(1, 3), _ => Turn {
      cost: if rng.chance(0.7) { most } else { rng.between(1, most) },
      actions: [:lower(device)],
    }),
  })
}

test "a lone line that keeps to its rate, and to four fifths of the processor, is never paused" (
  seed: u64,
  trigger: Trigger,
) {
  var rng = random.new(seed)
  (limit, spacing) = (rng.between(1, 40), rng.between(4, 100))
  window = if rng.chance(0.5) { limit * spacing } else { rng.between(1, limit * spacing) }
  devices = steady_devices(edit rng, spacing)
  (start, request_count) = (rng.below(2 * window), 3 * limit + 2)
  (dispatcher, rig) = play(Scenario {
    share: Share {},
    lines: [LinePlan { number: 7, trigger, storm: StormPolicy { limit, window: window * 1us } }],
    devices,
    bottom_halves: [],
    events: attach_all(devices.size)
      + List.filled_by(request_count, at => (start + at * spacing, Action.raise(0))),
    end: start + request_count * spacing,
  })

  report = dispatcher.line_report(rig.lines[0])
  expect report.storms == 0 and report.interrupts == request_count
}

// A mask, or a burst of extra requests, whose last event is at `to`.
fn any_upset(edit rng: Rng, device_count: Int, from: Int, to: Int) -> List<(Int, Action)> {
  device = rng.below(device_count)
  if rng.chance(0.5) { return [(from, :mask(device)), (to, :unmask(device))] }
  times = List.filled_by(rng.below(1 << rng.below(8)), _ => rng.between(from, to)) + [to]
  times.map(time => (time, Action.raise(device)))
}

test "with a limit of 6 or more, a steady line is paused once at most after a mask or a burst" (
  seed: u64,
  trigger: Trigger,
) {
  var rng = random.new(seed)
  for _ in 0..10 {
    limit = rng.between(6, if rng.chance(0.8) { 10 } else { 40 })
    spacing = rng.between(4, 100)
    span = limit * spacing
    policy = StormPolicy {
      limit,
      window: (if rng.chance(0.5) { span } else { rng.between(1, span) }) * 1us,
      pause: rng.between(1, 2 * span) * 1us,
      poll_interval: rng.between(1, span) * 1us,
    }

    devices = steady_devices(edit rng, spacing)
    upset_at = rng.below(2 * span)
    calm_at = upset_at + rng.between(1, 2 * span)
    end = calm_at + 4 * (span + policy.pause.micros())
    events = attach_all(devices.size)
      + List.filled_by(end.ceil_div(spacing), at => (at * spacing, Action.raise(0)))
      + any_upset(edit rng, devices.size, upset_at, calm_at)
      + [(calm_at, Action.read_reports)]
    (_, rig) = play(Scenario {
      share: Share {},
      lines: [LinePlan { number: 7, trigger, storm: policy }],
      devices,
      bottom_halves: [],
      events: events.sorted_by(event => event.0),
      end,
    })

    var storms = List<Int>()
    for entry in rig.log {
      if entry is :reported(_, _, lines) { storms.push(lines[0].storms) }
    }

    expect storms is [when_calm, at_end] and at_end - when_calm <= 1
  }
}
