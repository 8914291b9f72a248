// The rules in NOTES.md, checked from the drivers' side. These say what must never happen to a
// user, without knowing how the dispatcher chooses, so they don't share the plain model's beliefs.

import irq { BottomHalf, Call, Cost, Cpu, Dispatcher, LineNumber, LineReport, Share }
import irq { StormPolicy, Trigger }
import random { Rng }
import ./generators { any_scenario, any_scenario_without_priorities }
import ./rig { play, play_and_settle }
import ./scenarios { Action, DevicePlan, LinePlan, Scenario, Turn, attach_all, longest_cost }

test "no edge is lost, and no scheduled bottom half is forgotten" (seed: u64) {
  scenario = any_scenario(seed)
  var owed = Set<Action>()
  for entry in play_and_settle(scenario).1.log {
    match entry {
      :acted(_, :raise(device)) if scenario.line_of(device).trigger == :edge =>
        _ = owed.add(:raise(device))
      :acted(_, :schedule(work)) => _ = owed.add(:schedule(work))
      :acted(_, _) | :reported(_, _, _) | :responded(_, _) => {}

      // A poll isn't enough, since the edge itself has to be delivered.
      :handled(_, device, _, is_poll, _) => if not is_poll { _ = owed.swap_remove(:raise(device)) }
      :worked(_, work, _) => { expect owed.swap_remove(:schedule(work)) }
    }
  }

  expect owed.is_empty()
}

test "a level device is served for as long as it asks, and is always told that it's asking" (
  seed: u64,
) {
  scenario = any_scenario(seed)
  var high = Set<Int>()
  for entry in play_and_settle(scenario).1.log {
    match entry {
      :acted(_, :raise(device)) if scenario.line_of(device).trigger == :level =>
        _ = high.add(device)
      :acted(_, :lower(device)) => _ = high.swap_remove(device)
      :handled(_, device, is_asking, _, _) if scenario.line_of(device).trigger == :level => {
        expect is_asking == high.has(device)
      }
      else => {}
    }
  }

  // While the rig settles, only a call of its own handler lowers a device.
  expect high.is_empty()
}

test "a device's longest wait is the longest that it has wanted its handler and gone without" (
  seed: u64,
) {
  scenario = any_scenario(seed)
  log = play(scenario).1.log
  for device in 0..scenario.devices.size {
    is_level = scenario.line_of(device).trigger == :level
    var now = 0, longest = 0, wanted_since: Int? = none
    for entry in log {
      if entry is :acted(time, _) | :handled(time, _, _, _, _) { now = time }
      if wanted_since is some(since) { longest = max(longest, now - since) }
      match entry {
        :acted(_, :raise(which)) if which == device =>
          wanted_since = min(wanted_since else now, now)
        :acted(_, :lower(which)) if which == device and is_level => wanted_since = none
        :handled(_, which, is_asking, _, cost) if which == device => wanted_since = if is_level
            and is_asking {
          now + cost
        } else {
          none
        }
        :reported(devices, _, _) if device < devices.size => {
          expect devices[device].longest == longest * 1us
        }
        else => {}
      }
    }
  }
}

test "without priorities, no bottom half starts until the last has had all its time" (seed: u64) {
  var free_at = 0, work_left = 0
  for entry in play(any_scenario_without_priorities(seed)).1.log {
    match entry {
      :handled(time, _, _, _, cost) => {
        expect time >= free_at
        work_left -= time - free_at
        free_at = time + cost
      }
      :worked(time, _, cost) => {
        expect time >= free_at and time - free_at >= work_left
        (free_at, work_left) = (time, cost)
      }
      :acted(_, _) | :reported(_, _, _) | :responded(_, _) => {}
    }
  }
}

test "nothing starts while a handler is running" (seed: u64) {
  var free_at = 0
  for entry in play(any_scenario(seed)).1.log {
    if entry is :worked(time, _, _) { expect time >= free_at }
    :handled(time, _, _, _, cost) = entry else continue
    expect time >= free_at
    free_at = time + cost
  }
}

test "however the lines behave, a bottom half only waits for its share of the equal work ahead" (
  seed: u64,
) {
  scenario = any_scenario_without_priorities(seed)
  (dispatcher, rig) = play(scenario)
  work_ahead = scenario.bottom_halves.sum(plan => longest_cost(plan.turns))
  longest_pass = scenario.longest_pass()

  // The one that's running may be queued again too, and the first slice may be partly used.
  longest_work = longest_cost(scenario.bottom_halves.flat_map(plan => plan.turns))
  slice_count = (work_ahead + longest_work).ceil_div(scenario.share.slice.micros()) + 1
  held_up = scenario.share.patience + longest_pass * 1us
  bound = (work_ahead + longest_work + longest_pass) * 1us + held_up * slice_count
  for work in rig.bottom_halves { expect dispatcher.bottom_half_waits(work).longest <= bound }
}

// Adds a line with one device, which is attached and raised before anything else happens.
fn add_asking_device(edit scenario: Scenario, line: LinePlan, turn: Turn) -> Int {
  scenario.devices.push(DevicePlan { line: scenario.lines.size, turns: [turn] })
  scenario.lines.push(line)
  device = scenario.devices.size - 1
  setup = attach_all(device + 1) + [(0, Action.raise(device))]
  scenario.events = setup + scenario.events.filter(event => event.1 is not :attach(_))
  device
}

// Something that can be done to a failed sensor, and leaves it asking.
fn any_meddling(edit rng: Rng, sensor: Int) -> List<Action> {
  match rng.below(6) {
    0 => [:mask(sensor)]
    1 | 2 => [:unmask(sensor)]
    3 => [:mask(sensor), :unmask(sensor)]
    4 => [:lower(sensor), :raise(sensor)]
    else => []
  }
}

test "whatever is done to a failed sensor, it only gets its limit ahead of a waiting device" (
  seed: u64,
  trigger: Trigger,
) {
  var scenario = any_scenario(seed), rng = random.new(~seed)
  policy = StormPolicy { limit: rng.between(1, 4), window: rng.between(1, 8) * 1us, pause: 1s }
  sensor = add_asking_device(
    edit scenario,
    LinePlan { number: if rng.chance(0.5) { 2 } else { 33 }, trigger, storm: policy },
    Turn { cost: rng.between(1, 20), actions: [:raise(scenario.devices.size)] },
  )

  for edit plan in scenario.devices {
    for edit turn in plan.turns { turn.actions += any_meddling(edit rng, sensor) }
  }

  for edit plan in scenario.bottom_halves {
    for edit turn in plan.turns { turn.actions += any_meddling(edit rng, sensor) }
  }

  meddling = scenario.events.flat_map(event => {
    any_meddling(edit rng, sensor).map(action => (event.0 + 1, action))
  })

  scenario.add_events(meddling)
  waiting = add_asking_device(
    edit scenario,
    LinePlan { number: 61, trigger: :edge, storm: none },
    Turn { cost: 1, actions: [] },
  )

  var interrupts = 0
  for entry in play(scenario).1.log {
    :handled(_, device, _, is_poll, _) = entry else continue
    if device == waiting { break }
    if device == sensor and not is_poll { interrupts += 1 }
  }

  expect interrupts <= policy.limit
}

test "a line that stops resting is paused within its limit, and stays without its priority" (
  seed: u64,
) {
  var scenario = any_scenario(seed), rng = random.new(~seed)
  policy = StormPolicy {
    limit: rng.between(1, 4),
    window: rng.between(1, 8) * 1us,
    pause: rng.between(1, 30) * 1us,
    poll_interval: rng.between(1, 20) * 1us,
  }

  // The sensor is sound at first. From `sticks_at` it asks all the time, so it can only rest while
  // it's paused.
  sensor = add_asking_device(
    edit scenario,
    LinePlan { number: if rng.chance(0.5) { 2 } else { 33 }, trigger: :level, storm: policy },
    Turn { cost: rng.between(1, 6), actions: [] },
  )

  sticks_at = rng.between(1, 200)
  scenario.add_events(List.filled_by(sticks_at, time => {
    (time, if rng.chance(0.1) { Action.raise(sensor) } else { Action.lower(sensor) })
  }))

  scenario.add_events([(sticks_at, :raise(sensor))])
  scenario.repeat(:read_reports, from: sticks_at)

  var is_stuck = false, before: LineReport? = none, has_stormed = false
  for entry in play(scenario).1.log {
    if entry == :acted(sticks_at, :raise(sensor)) { is_stuck = true }
    :reported(_, _, lines) = entry else continue
    if not is_stuck { continue }
    report = lines[lines.size - 1]
    since = before else report
    expect report.interrupts - since.interrupts <= policy.limit
    before = if report.storms > since.storms { report } else { since }
    has_stormed = has_stormed or report.storms > since.storms
    expect not has_stormed or report.health != :healthy
  }
}

test "a line that has long been silent is healthy and has its priority, whatever it did before" (
  seed: u64,
) {
  var scenario = any_scenario(seed), rng = random.new(~seed)
  policy = StormPolicy {
    limit: rng.between(1, 4),
    window: rng.between(1, 30) * 1us,
    pause: rng.between(1, 30) * 1us,
    poll_interval: rng.between(1, 20) * 1us,
  }

  sensor = add_asking_device(
    edit scenario,
    LinePlan { number: 2, trigger: :level, storm: policy },
    Turn { cost: rng.between(1, 6), actions: [] },
  )

  // The silence is longer than a pause, a window, and any pass and slice put together.
  mended_at = rng.between(1, 200)
  asks_at = mended_at + rng.between(150, 200)
  scenario.add_events([
    (mended_at, :lower(sensor)),
    (asks_at, :read_reports),
    (asks_at, :raise(sensor)),
  ])

  log = play(scenario).1.log
  asked = log.find(:acted(asks_at, :raise(sensor))) else panic("the sensor was raised")
  report = log[..asked].last_where(entry => entry is :reported(_, _, _))
  expect report is some(:reported(_, _, lines)) and lines[lines.size - 1].health == :healthy

  // A less urgent line may have a turn in the round, but the pass after that goes by priority.
  var has_given_way = false
  for entry in log[asked..] {
    :handled(_, device, _, _, _) = entry else continue
    if device == sensor { break }
    if not scenario.starts_pass(device) { continue }
    is_less_urgent = scenario.line_of(device).number > 2
    expect not (has_given_way and is_less_urgent)
    has_given_way = is_less_urgent
  }
}

test "no line is polled twice while a healthy device waits" (seed: u64) {
  var scenario = any_scenario(seed)
  healthy = add_asking_device(
    edit scenario,
    LinePlan { number: 61, trigger: :edge, storm: none },
    Turn { cost: 1, actions: [] },
  )
  scenario.repeat(:raise(healthy), period: 3)

  var is_waiting = false, polled = Set<Int>()
  for entry in play(scenario).1.log {
    match entry {
      :acted(_, :raise(device)) if device == healthy => is_waiting = true
      :handled(_, device, _, _, _) if device == healthy => (is_waiting, polled) = (false, Set())
      :handled(_, device, _, true, _) if is_waiting => {
        // A poll that was under way doesn't count, so only look at each line's first device.
        if scenario.starts_pass(device) { expect polled.add(scenario.devices[device].line) }
      }
      else => {}
    }
  }
}

// A level sensor stays high, and an edge sensor fires again while it's being handled.
fn failing(edit _calls: Int, edit cpu: Cpu, call: Call, cost: Cost) -> Cost {
  cpu.raise(call.device)
  cost
}

fn healthy(edit calls: Int, edit cpu: Cpu, call: Call) -> Cost {
  calls += Int(call.is_asking)
  cpu.lower(call.device)
  2us
}

type SensorCost = Int where 1 <= it <= 200

test "a failing sensor starves neither its neighbor nor another line" (
  sensor_line: LineNumber,
  trigger: Trigger,
  sensor_cost: SensorCost,
  offset: u8,
) {
  var dispatcher = Dispatcher<Int>.new(), calls = 0
  policy = StormPolicy {}
  line = dispatcher.add_line(sensor_line, trigger, policy)
  sensor = dispatcher.attach(line, failing(_, _, _, sensor_cost * 1us))
  neighbor = dispatcher.attach(line, healthy)
  other =
    dispatcher.attach(dispatcher.add_line(if sensor_line == 63 { 0 } else { 63 }, :edge), healthy)

  // Until the storm is noticed, the sensor can take `limit` passes in a row.
  pass = sensor_cost * 1us + 2us
  dispatcher.raise(sensor)
  dispatcher.run_until(pass * policy.limit + 1us, edit calls)
  expect dispatcher.line_report(line).health == :paused

  for _ in 0..100 {
    dispatcher.raise(neighbor)
    dispatcher.raise(other)
    dispatcher.run_until(dispatcher.now() + 1500us + Int(offset) * 1us, edit calls)
  }

  expect calls == 200
  expect dispatcher.waits(other).longest <= pass
  expect dispatcher.waits(neighbor).longest <= policy.poll_interval + pass + 2us

  // It has been retried all along, and has failed each time.
  expect dispatcher.line_report(line).storms >= 5
}

fn never_done(edit _calls: Int, edit cpu: Cpu, work: BottomHalf, cost: Cost) -> Cost {
  cpu.schedule(work)
  cost
}

// The proofs say who goes next, and this says how long that makes anyone wait.
test "storms and endless bottom halves together only keep a healthy device waiting so long" (
  seed: u64,
) {
  var rng = random.new(seed), calls = 0
  share = Share { patience: rng.between(1, 60) * 1us, slice: rng.between(1, 30) * 1us }
  policy = StormPolicy {
    limit: rng.between(1, 5),
    window: rng.between(1, 100) * 1us,
    pause: rng.between(1, 400) * 1us,
    poll_interval: rng.between(1, 100) * 1us,
  }

  var dispatcher = Dispatcher<Int>.new(share)
  (sensor_cost, storm_count) = (rng.between(1, 20) * 1us, rng.between(1, 6))
  lines = List.filled_by(storm_count, at => {
    dispatcher.add_line(at * 12, if rng.chance(0.5) { :edge } else { :level }, policy)
  })

  for line in lines {
    dispatcher.raise(dispatcher.attach(line, failing(_, _, _, sensor_cost)))
  }

  neighbors = lines.map(line => dispatcher.attach(line, healthy))
  other = dispatcher.attach(dispatcher.add_line(63, :edge, none), healthy)
  dispatcher.schedule(dispatcher.add_bottom_half(never_done(_, _, _, rng.between(1, 50) * 1us)))

  // The longest that some passes can take, with the bottom halves' slices between them.
  pass = sensor_cost + 2us
  turn = pass + share.slice
  round = turn * (storm_count + 1) + 2us + share.slice

  // A neighbor may wait a round for the retry that pauses its line, and another for the poll.
  longest_wait = round + policy.poll_interval + round
  dispatcher.run_until(round * (policy.limit + 1) * 2 * storm_count, edit calls)
  expect lines.all(line => dispatcher.line_report(line).health != :healthy)

  for _ in 0..20 {
    for device in neighbors + [other] { dispatcher.raise(device) }
    dispatcher.run_until(dispatcher.now() + longest_wait + rng.between(1, 50) * 1us, edit calls)
  }

  expect calls == 20 * (storm_count + 1)
  expect dispatcher.waits(other).longest <= turn + share.slice
  for device in neighbors { expect dispatcher.waits(device).longest <= longest_wait }
}

// The devices of a line such as rule 8 describes. They share its time, and often take all of it.
fn steady_devices(edit rng: Rng, spacing: Int) -> List<DevicePlan> {
  device_count = rng.between(1, 3)
  most = spacing * 4 / 5 / device_count
  List.filled_by(device_count, device => DevicePlan {
    line: 0,
    turns: List.filled_by(rng.between(1, 3), _ => Turn {
      cost: if rng.chance(0.7) { most } else { rng.between(1, most) },
      actions: [:lower(device)],
    }),
  })
}

test "a lone line that keeps to its rate, and to four fifths of the processor, is never paused" (
  seed: u64,
  trigger: Trigger,
) {
  var rng = random.new(seed)
  (limit, spacing) = (rng.between(1, 40), rng.between(4, 100))
  window = if rng.chance(0.5) { limit * spacing } else { rng.between(1, limit * spacing) }
  devices = steady_devices(edit rng, spacing)
  (start, request_count) = (rng.below(2 * window), 3 * limit + 2)
  (dispatcher, rig) = play(Scenario {
    share: Share {},
    lines: [LinePlan { number: 7, trigger, storm: StormPolicy { limit, window: window * 1us } }],
    devices,
    bottom_halves: [],
    events: attach_all(devices.size)
      + List.filled_by(request_count, at => (start + at * spacing, Action.raise(0))),
    end: start + request_count * spacing,
  })

  report = dispatcher.line_report(rig.lines[0])
  expect report.storms == 0 and report.interrupts == request_count
}

// A mask, or a burst of extra requests, whose last event is at `to`.
fn any_upset(edit rng: Rng, device_count: Int, from: Int, to: Int) -> List<(Int, Action)> {
  device = rng.below(device_count)
  if rng.chance(0.5) { return [(from, :mask(device)), (to, :unmask(device))] }
  times = List.filled_by(rng.below(1 << rng.below(8)), _ => rng.between(from, to)) + [to]
  times.map(time => (time, Action.raise(device)))
}

test "with a limit of 6 or more, such a line is paused once at most after a mask or a burst" (
  seed: u64,
  trigger: Trigger,
) {
  var rng = random.new(seed)
  for _ in 0..10 {
    limit = rng.between(6, if rng.chance(0.8) { 10 } else { 40 })
    spacing = rng.between(4, 100)
    span = limit * spacing
    policy = StormPolicy {
      limit,
      window: (if rng.chance(0.5) { span } else { rng.between(1, span) }) * 1us,
      pause: rng.between(1, 2 * span) * 1us,
      poll_interval: rng.between(1, span) * 1us,
    }

    devices = steady_devices(edit rng, spacing)
    upset_at = rng.below(2 * span)
    calm_at = upset_at + rng.between(1, 2 * span)
    end = calm_at + 4 * (span + policy.pause.micros())
    events = attach_all(devices.size)
      + List.filled_by(end.ceil_div(spacing), at => (at * spacing, Action.raise(0)))
      + any_upset(edit rng, devices.size, upset_at, calm_at)
      + [(calm_at, Action.read_reports)]
    (_, rig) = play(Scenario {
      share: Share {},
      lines: [LinePlan { number: 7, trigger, storm: policy }],
      devices,
      bottom_halves: [],
      events: events.sorted_by(event => event.0),
      end,
    })

    var storms = List<Int>()
    for entry in rig.log {
      if entry is :reported(_, _, lines) { storms.push(lines[0].storms) }
    }

    expect storms is [when_calm, at_end] and at_end - when_calm <= 1
  }
}

fn notes_its_end(edit ends_at: Int, edit cpu: Cpu, call: Call, cost: Cost) -> Cost {
  cpu.lower(call.device)
  ends_at = (cpu.now + cost).micros()
  cost
}

test "a line isn't paused for asking again early, if other lines then keep it to its limit" (
  seed: u64,
  trigger: Trigger,
) {
  var dispatcher = Dispatcher<Int>.new(), rng = random.new(seed), ends_at = 0
  (limit, cost, least_wait) = (rng.between(1, 5), rng.between(1, 20), rng.between(5, 20))
  policy = StormPolicy { limit, window: limit * (cost + least_wait) * 1us }
  line = dispatcher.add_line(rng.below(6) * 10 + 5, trigger, policy)
  encoder = dispatcher.attach(line, notes_its_end(_, _, _, cost * 1us))

  // One of the failed sensors is never paused, so each of the encoder's passes is followed by one
  // of theirs.
  short = StormPolicy { limit: rng.between(1, 5), pause: 200us, poll_interval: 50us }
  for number in [63] + rng.sample([0, 20, 40, 60], rng.below(4)) {
    storm: StormPolicy? = if number == 63 { none } else { short }
    stuck = dispatcher.add_line(number, :level, storm)
    sensor = dispatcher.attach(stuck, failing(_, _, _, (least_wait + rng.below(3)) * 1us))
    dispatcher.raise(sensor)
  }

  for time in 0..3000 {
    dispatcher.run_until(time * 1us, edit ends_at)
    if time == ends_at + 1 { dispatcher.raise(encoder) }
  }

  expect dispatcher.line_report(line).storms == 0
  expect dispatcher.line_report(line).interrupts > 3 * limit
}
