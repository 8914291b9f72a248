// What happens to a failed sensor's line, when it's added to a random machine.

import irq { LineNumber, LineReport, StormPolicy, Trigger }
import random { Rng }
import ../generators { any_scenario }
import ../rig { play }
import ../scenarios { Action, DevicePlan, LinePlan, Scenario, Turn, attach_all }

// Adds a line with one device, which is attached and raised before anything else happens.
fn add_asking_device(edit scenario: Scenario, line: LinePlan, turn: Turn) -> Int {
  scenario.devices.push(DevicePlan { line: scenario.lines.size, turns: [turn] })
  scenario.lines.push(line)
  device = scenario.devices.size - 1
  setup = attach_all(device + 1) + [(0, Action.raise(device))]
  scenario.events = setup + scenario.events.filter(event => event.1 is not :attach(_))
  device
}

// Adds a device that's never paused, on a line that nearly any other outranks.
fn add_healthy_device(edit scenario: Scenario) -> Int {
  line = LinePlan { number: 61, trigger: :edge, storm: none }
  add_asking_device(edit scenario, line, Turn { cost: 1, actions: [] })
}

// Adds a sensor whose handler never satisfies it, and may raise it again.
fn add_sensor(
  edit scenario: Scenario,
  number: LineNumber,
  policy: StormPolicy,
  cost: Int,
  trigger: Trigger = :level,
  fires_again: Bool = false,
) -> Int {
  actions: List<Action> = if fires_again { [:raise(scenario.devices.size)] } else { [] }
  line = LinePlan { number, trigger, storm: policy }
  add_asking_device(edit scenario, line, Turn { cost, actions })
}

// A random machine uses neither of these.
fn any_sensor_line(edit rng: Rng) -> LineNumber {
  if rng.chance(0.5) { 2 } else { 33 }
}

fn any_strict_policy(edit rng: Rng, longest_window: Int) -> StormPolicy {
  StormPolicy {
    limit: rng.between(1, 4),
    window: rng.between(1, longest_window) * 1us,
    pause: rng.between(1, 30) * 1us,
    poll_interval: rng.between(1, 20) * 1us,
  }
}

// Something that can be done to a failed sensor, and leaves it asking.
fn any_meddling(edit rng: Rng, sensor: Int) -> List<Action> {
  match rng.below(6) {
    0 => [:mask(sensor)]
    1 | 2 => [:unmask(sensor)]
    3 => [:mask(sensor), :unmask(sensor)]
    4 => [:lower(sensor), :raise(sensor)]
    else => []
  }
}

test "whatever is done to a failed sensor, it only gets its limit ahead of a waiting device" (
  seed: u64,
  trigger: Trigger,
) {
  var scenario = any_scenario(seed), rng = random.new(~seed)

  // Once the line is paused, it's neither polled nor retried before the scenario ends.
  policy = StormPolicy {
    ..any_strict_policy(edit rng, longest_window: 8),
    pause: 1s,
    poll_interval: 1s,
  }

  (number, cost) = (any_sensor_line(edit rng), rng.between(1, 20))
  sensor = add_sensor(edit scenario, number, policy, cost, trigger, fires_again: true)

  for edit plan in scenario.devices {
    for edit turn in plan.turns { turn.actions += any_meddling(edit rng, sensor) }
  }

  for edit plan in scenario.bottom_halves {
    for edit turn in plan.turns { turn.actions += any_meddling(edit rng, sensor) }
  }

  meddling = scenario.events.flat_map(event => {
    any_meddling(edit rng, sensor).map(action => (event.0 + 1, action))
  })

  scenario.add_events(meddling)
  waiting = add_healthy_device(edit scenario)

  var interrupts = 0
  for entry in play(scenario).1.log {
    :handled(_, device, _, is_poll, _) = entry else continue
    if device == waiting { break }
    if device == sensor and not is_poll { interrupts += 1 }
  }

  expect interrupts <= policy.limit
}

test "a line that stops resting is paused within its limit, and stays without its priority" (
  seed: u64,
) {
  var scenario = any_scenario(seed), rng = random.new(~seed)
  policy = any_strict_policy(edit rng, longest_window: 8)
  sensor = add_sensor(edit scenario, any_sensor_line(edit rng), policy, cost: rng.between(1, 6))

  // The sensor is sound at first. From `sticks_at` it asks all the time, so it can only rest while
  // it's paused.
  sticks_at = rng.between(1, 200)
  scenario.add_events(List.filled_by(sticks_at, time => {
    (time, if rng.chance(0.1) { Action.raise(sensor) } else { Action.lower(sensor) })
  }))

  scenario.add_events([(sticks_at, :raise(sensor))])
  scenario.repeat(:read_reports, from: sticks_at)

  var is_stuck = false, before: LineReport? = none, has_stormed = false
  for entry in play(scenario).1.log {
    if entry == :acted(sticks_at, :raise(sensor)) { is_stuck = true }
    :reported(_, _, lines) = entry else continue
    if not is_stuck { continue }
    report = lines[lines.size - 1]
    since = before else report
    expect report.interrupts - since.interrupts <= policy.limit
    before = if report.storms > since.storms { report } else { since }
    has_stormed = has_stormed or report.storms > since.storms
    expect not has_stormed or report.health != :healthy
  }
}

test "a line that has long been silent is healthy and has its priority, whatever it did before" (
  seed: u64,
) {
  var scenario = any_scenario(seed), rng = random.new(~seed)
  policy = any_strict_policy(edit rng, longest_window: 30)
  sensor = add_sensor(edit scenario, number: 2, policy: policy, cost: rng.between(1, 6))

  // The silence is longer than a pause, a window, and any pass and slice put together.
  mended_at = rng.between(1, 200)
  asks_at = mended_at + rng.between(150, 200)
  scenario.add_events([
    (mended_at, :lower(sensor)),
    (asks_at, :read_reports),
    (asks_at, :raise(sensor)),
  ])

  log = play(scenario).1.log
  asked = log.find(:acted(asks_at, :raise(sensor))) else panic("the sensor was raised")
  report = log[..asked].last_where(entry => entry is :reported(_, _, _))
  expect report is some(:reported(_, _, lines)) and lines[lines.size - 1].health == :healthy

  // A less urgent line may have a turn in the round, but the pass after that goes by priority.
  var has_given_way = false
  for entry in log[asked..] {
    :handled(_, device, _, _, _) = entry else continue
    if device == sensor { break }
    if not scenario.starts_pass(device) { continue }
    is_less_urgent = scenario.line_of(device).number > 2
    expect not (has_given_way and is_less_urgent)
    has_given_way = is_less_urgent
  }
}

test "no line is polled twice while a healthy device waits" (seed: u64) {
  var scenario = any_scenario(seed)
  healthy = add_healthy_device(edit scenario)
  scenario.repeat(:raise(healthy), period: 3)

  var is_waiting = false, polled = Set<Int>()
  for entry in play(scenario).1.log {
    match entry {
      :acted(_, :raise(device)) if device == healthy => is_waiting = true
      :handled(_, device, _, _, _) if device == healthy => (is_waiting, polled) = (false, Set())
      :handled(_, device, _, true, _) if is_waiting => {
        // A poll that was under way doesn't count, so only look at each line's first device.
        if scenario.starts_pass(device) { expect polled.add(scenario.devices[device].line) }
      }
      else => {}
    }
  }
}
