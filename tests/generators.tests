// Random scenarios for the generated tests, and a fixed one that's like the large press.

import irq { CatchUp, LineNumber, Priority, Share, StormPolicy, Trigger }
import random { Rng }
import ./scenarios { Action, DevicePlan, LinePlan, Scenario, Turn, WorkPlan }
import ./scenarios { attach_all, end_of_time }

fn short_time(edit rng: Rng, most: Int) -> Duration { rng.between(1, most) * 1us }

fn any_action(edit rng: Rng, device_count: Int, work_count: Int) -> Action {
  device = rng.below(device_count)
  match rng.below(12) {
    0..=4 => :raise(device)
    5 => :lower(device)
    6 => :mask(device)
    7..=9 => :unmask(device)
    else => :schedule(rng.below(work_count))
  }
}

fn any_turns(edit rng: Rng, device_count: Int, work_count: Int) -> List<Turn> {
  List.filled_by(rng.between(1, 3), _ => Turn {
    cost: rng.between(1, 6),
    actions: List.filled_by(rng.below(5) / 3, _ => any_action(edit rng, device_count, work_count)),
  })
}

fn any_priority(edit rng: Rng) -> Priority {
  priorities: List<Priority> = [0, 0, 1, 4, 4, 6, 7, 7]
  rng.choice(priorities) else panic("there are priorities")
}

fn any_work(edit rng: Rng, device_count: Int, work_count: Int) -> WorkPlan {
  WorkPlan {
    turns: any_turns(edit rng, device_count, work_count),
    priority: any_priority(edit rng),
    deadline: if rng.chance(0.8) { short_time(edit rng, 30) } else { none },
  }
}

fn any_line(edit rng: Rng, number: LineNumber) -> LinePlan {
  storm = StormPolicy {
    limit: rng.between(1, 4),
    window: short_time(edit rng, 30),
    pause: short_time(edit rng, 60),
    poll_interval: short_time(edit rng, 20),
  }

  trigger: Trigger = if rng.chance(0.5) { :edge } else { :level }
  LinePlan { number, trigger, storm: if rng.chance(0.85) { storm } else { none } }
}

// The times are all of about the same small size, so that ties are common.
pub fn any_scenario(seed: u64) -> Scenario {
  var rng = random.new(seed)
  numbers: List<LineNumber> = [0, 1, 31, 32, 62, 63]
  lines = rng.sample(numbers, rng.between(1, 5)).map(number => any_line(edit rng, number))
  device_count = rng.between(1, 7)
  work_count = rng.between(1, 5)
  var devices = List.filled_by(device_count, device => {
    var turns = any_turns(edit rng, device_count, work_count)
    if rng.chance(0.7) { turns[0].actions.insert(0, :lower(device)) }
    DevicePlan { line: rng.below(lines.size), turns }
  })

  longest_gap = rng.between(1, 16)
  var time = 0, events = attach_all(device_count)
  while time < 400 {
    events.push((time, any_action(edit rng, devices.size, work_count)))
    time += rng.between(0, longest_gap)
    if rng.chance(0.1) { events.push((time, :read_reports)) }
    if devices.size < 10 and rng.chance(0.03) {
      events.push((time, :attach(devices.size)))
      turns = any_turns(edit rng, devices.size + 1, work_count)
      devices.push(DevicePlan { line: rng.below(lines.size), turns })
    }
  }

  Scenario {
    share: Share { patience: short_time(edit rng, 20), slice: short_time(edit rng, 8) },
    catch_up: CatchUp { allowance: short_time(edit rng, 10), length: short_time(edit rng, 5) },
    lines,
    devices,
    bottom_halves: List.filled_by(work_count, _ => any_work(edit rng, device_count, work_count)),
    events,
    end: 500,
  }
}

// Like any other, but as a program that gives no priorities would have it.
pub fn any_scenario_without_priorities(seed: u64) -> Scenario {
  var scenario = any_scenario(seed)
  for edit plan in scenario.bottom_halves { plan.priority = 4 }
  scenario
}

// Sets a priority, and may schedule that bottom half just before or just after.
fn any_change(edit rng: Rng, work_count: Int) -> List<Action> {
  work = rng.below(work_count)
  change = Action.set_priority(work, any_priority(edit rng))
  match rng.below(4) {
    0 => [change]
    1 => [:schedule(work), change]
    else => [change, :schedule(work)]
  }
}

// Has the program, the handlers and the bottom halves all change priorities.
pub fn with_changes(take scenario: Scenario, seed: u64) -> Scenario {
  var rng = random.new(seed ^ 1814)
  work_count = scenario.bottom_halves.size
  for edit plan in scenario.devices {
    for edit turn in plan.turns {
      if rng.chance(0.2) { turn.actions += any_change(edit rng, work_count) }
    }
  }

  for edit plan in scenario.bottom_halves {
    for edit turn in plan.turns {
      if rng.chance(0.3) { turn.actions += any_change(edit rng, work_count) }
    }
  }

  for _ in 0..rng.between(1, 80) {
    time = rng.between(scenario.start, scenario.end)
    scenario.add_events(any_change(edit rng, work_count).map(action => (time, action)))
  }

  scenario
}

// Like any other, but some of its numbers are as large as they can be, and it may run until time
// itself runs out.
pub fn any_extreme_scenario(seed: u64) -> Scenario {
  var scenario = any_scenario(seed), rng = random.new(~seed)
  longest = end_of_time * 1us
  if rng.chance(0.2) { scenario.share.patience = longest }
  if rng.chance(0.2) { scenario.share.slice = longest }
  if rng.chance(0.2) { scenario.catch_up.allowance = longest }
  if rng.chance(0.2) { scenario.catch_up.length = longest }
  for edit line in scenario.lines {
    if edit line.storm is some(policy) {
      if rng.chance(0.1) { policy.limit = Int.max_value() }
      if rng.chance(0.2) { policy.window = longest }
      if rng.chance(0.2) { policy.pause = longest }
      if rng.chance(0.2) { policy.poll_interval = longest }
    }
  }

  for edit plan in scenario.devices {
    if rng.chance(0.05) { plan.turns.push(Turn { cost: end_of_time, actions: [] }) }
  }

  for edit plan in scenario.bottom_halves {
    if rng.chance(0.2) { plan.turns.push(Turn { cost: end_of_time, actions: [] }) }
    if rng.chance(0.2) { plan.deadline = longest }
  }

  if rng.chance(0.5) {
    start = end_of_time - scenario.end
    scenario.events = scenario.events.map(((time, action)) => (start + time, action))
    (scenario.start, scenario.end) = (start, end_of_time)
  }

  scenario
}

// A short run of a press like the one in bench/, with the default share and storm policy. Its
// sensors fail for long enough to be paused and retried.
pub fn press_scenario() -> Scenario {
  var rng = random.new(1814), devices = List<DevicePlan>()
  var events = attach_all(120)
  (fails_at, mended_at, end) = (2000, 25_000, 46_000)
  for device in 0..120 {
    is_encoder = device < 4
    is_sensor = device is 5..=7
    cost = if is_encoder { 3 } else { rng.between(2, 20) }
    var turn = Turn { cost, actions: if is_sensor { [] } else { [:lower(device)] } }
    if not is_encoder and rng.chance(0.05) { turn.actions.push(:schedule(rng.below(16))) }
    devices.push(DevicePlan {
      line: if is_encoder { device } else { 4 + (device - 4) % 44 },
      turns: [turn],
    })

    period = if is_encoder { 80 } else if is_sensor { 5 } else { rng.between(2000, 250_000) }
    var time = if is_sensor { fails_at } else { rng.below(period) }
    while time < if is_sensor { mended_at } else { end } {
      events.push((time, :raise(device)))
      if is_sensor and device % 2 == 1 { break }
      time += period + rng.between(-period / 20, period / 20)
    }

    if is_sensor { events.push((mended_at, :lower(device))) }
  }

  events.sort_by(event => event.0)
  Scenario {
    share: Share {},
    lines: List.filled_by(48, number => LinePlan {
      number,
      trigger: if number >= 4 and (number % 2 == 1 or number >= 44) { :level } else { :edge },
      storm: StormPolicy {},
    }),
    devices,
    bottom_halves: List.filled_by(16, _ => WorkPlan {
      turns: [Turn { cost: rng.between(50, 3000), actions: [] }],
    }),
    events,
    end,
  }
}
