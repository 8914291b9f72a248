// Random machines for the generated tests, and a way to run one on the real dispatcher. Times are
// in microseconds, and devices and bottom halves are named by their positions.

import irq { BottomHalf, Call, Cost, Cpu, Device, Dispatcher, Line, LineNumber, Share }
import irq { CatchUp, Deadline, LineReport, Priority, Responses, StormPolicy, Trigger, Waits }
import random { Rng }

// The last time that a Duration can hold, which is also the longest.
pub const end_of_time = 1 << 60

// A driver can't do the last two.
pub type Action =
  | raise(Int)
  | lower(Int)
  | mask(Int)
  | unmask(Int)
  | schedule(Int)
  | set_priority(Int, Priority)
  | attach(Int)
  | read_reports

pub data LinePlan { number: LineNumber, trigger: Trigger, storm: StormPolicy? }

// A driver takes the next of its turns each time it's called, and then starts over.
pub data Turn { cost: Int, actions: List<Action> }
pub data DevicePlan { line: Int, turns: List<Turn> }
pub data WorkPlan { turns: List<Turn>, priority: Priority = 4, deadline: Deadline? = none }

pub data Scenario {
  share: Share,
  catch_up: CatchUp = CatchUp {},
  lines: List<LinePlan>,
  devices: List<DevicePlan>,
  bottom_halves: List<WorkPlan>,
  events: List<(Int, Action)>,  // What the program does, in order of time.
  start: Int = 0,
  end: Int,
}

pub type Entry =
  | acted(time: Int, action: Action)
  | handled(time: Int, device: Int, is_asking: Bool, is_poll: Bool, cost: Int)
  | worked(time: Int, work: Int, cost: Int)
  | reported(devices: List<Waits>, bottom_halves: List<Waits>, lines: List<LineReport>)
  | responded(time: Int, bottom_halves: List<Responses>)  // Drivers read these too, as they start.

fn short_time(edit rng: Rng, most: Int) -> Duration { rng.between(1, most) * 1us }

fn any_action(edit rng: Rng, device_count: Int, work_count: Int) -> Action {
  device = rng.below(device_count)
  match rng.below(12) {
    0..=4 => :raise(device)
    5 => :lower(device)
    6 => :mask(device)
    7..=9 => :unmask(device)
    else => :schedule(rng.below(work_count))
  }
}

fn any_turns(edit rng: Rng, device_count: Int, work_count: Int) -> List<Turn> {
  List.filled_by(rng.between(1, 3), _ => Turn {
    cost: rng.between(1, 6),
    actions: List.filled_by(rng.below(5) / 3, _ => any_action(edit rng, device_count, work_count)),
  })
}

fn any_priority(edit rng: Rng) -> Priority {
  priorities: List<Priority> = [0, 0, 1, 4, 4, 6, 7, 7]
  rng.choice(priorities) else panic("there are priorities")
}

fn any_work(edit rng: Rng, device_count: Int, work_count: Int) -> WorkPlan {
  WorkPlan {
    turns: any_turns(edit rng, device_count, work_count),
    priority: any_priority(edit rng),
    deadline: if rng.chance(0.8) { short_time(edit rng, 30) } else { none },
  }
}

fn any_line(edit rng: Rng, number: LineNumber) -> LinePlan {
  storm = StormPolicy {
    limit: rng.between(1, 4),
    window: short_time(edit rng, 30),
    pause: short_time(edit rng, 60),
    poll_interval: short_time(edit rng, 20),
  }

  trigger: Trigger = if rng.chance(0.5) { :edge } else { :level }
  LinePlan { number, trigger, storm: if rng.chance(0.85) { storm } else { none } }
}

// The times are all of about the same small size, so that ties are common.
pub fn any_scenario(seed: u64) -> Scenario {
  var rng = random.new(seed)
  numbers: List<LineNumber> = [0, 1, 31, 32, 62, 63]
  lines = rng.sample(numbers, rng.between(1, 5)).map(number => any_line(edit rng, number))
  device_count = rng.between(1, 7)
  work_count = rng.between(1, 5)
  var devices = List.filled_by(device_count, device => {
    var turns = any_turns(edit rng, device_count, work_count)
    if rng.chance(0.7) { turns[0].actions.insert(0, :lower(device)) }
    DevicePlan { line: rng.below(lines.size), turns }
  })

  longest_gap = rng.between(1, 16)
  var time = 0, events = List.filled_by(device_count, device => (0, Action.attach(device)))
  while time < 400 {
    events.push((time, any_action(edit rng, devices.size, work_count)))
    time += rng.between(0, longest_gap)
    if rng.chance(0.1) { events.push((time, :read_reports)) }
    if devices.size < 10 and rng.chance(0.03) {
      events.push((time, :attach(devices.size)))
      turns = any_turns(edit rng, devices.size + 1, work_count)
      devices.push(DevicePlan { line: rng.below(lines.size), turns })
    }
  }

  Scenario {
    share: Share { patience: short_time(edit rng, 20), slice: short_time(edit rng, 8) },
    catch_up: CatchUp { allowance: short_time(edit rng, 10), length: short_time(edit rng, 5) },
    lines,
    devices,
    bottom_halves: List.filled_by(work_count, _ => any_work(edit rng, device_count, work_count)),
    events,
    end: 500,
  }
}

// Like any other, but as a program that gives no priorities would have it.
pub fn any_scenario_without_priorities(seed: u64) -> Scenario {
  var scenario = any_scenario(seed)
  for edit plan in scenario.bottom_halves { plan.priority = 4 }
  scenario
}

// Sets a priority, and may schedule that bottom half just before or just after.
fn any_change(edit rng: Rng, work_count: Int) -> List<Action> {
  work = rng.below(work_count)
  change = Action.set_priority(work, any_priority(edit rng))
  match rng.below(4) {
    0 => [change]
    1 => [:schedule(work), change]
    else => [change, :schedule(work)]
  }
}

// Has the program, the handlers and the bottom halves all change priorities.
pub fn with_changes(take scenario: Scenario, seed: u64) -> Scenario {
  var rng = random.new(seed ^ 1814)
  work_count = scenario.bottom_halves.size
  for edit plan in scenario.devices {
    for edit turn in plan.turns {
      if rng.chance(0.2) { turn.actions += any_change(edit rng, work_count) }
    }
  }

  for edit plan in scenario.bottom_halves {
    for edit turn in plan.turns {
      if rng.chance(0.3) { turn.actions += any_change(edit rng, work_count) }
    }
  }

  for _ in 0..rng.between(1, 80) {
    time = rng.between(scenario.start, scenario.end)
    for action in any_change(edit rng, work_count) { scenario.events.push((time, action)) }
  }

  scenario.events.sort_by(event => event.0)
  scenario
}

// Like any other, but some of its numbers are as large as they can be, and it may run until time
// itself runs out.
pub fn any_extreme_scenario(seed: u64) -> Scenario {
  var scenario = any_scenario(seed), rng = random.new(~seed)
  longest = end_of_time * 1us
  if rng.chance(0.2) { scenario.share.patience = longest }
  if rng.chance(0.2) { scenario.share.slice = longest }
  if rng.chance(0.2) { scenario.catch_up.allowance = longest }
  if rng.chance(0.2) { scenario.catch_up.length = longest }
  for edit line in scenario.lines {
    if edit line.storm is some(policy) {
      if rng.chance(0.1) { policy.limit = Int.max_value() }
      if rng.chance(0.2) { policy.window = longest }
      if rng.chance(0.2) { policy.pause = longest }
      if rng.chance(0.2) { policy.poll_interval = longest }
    }
  }

  for edit plan in scenario.devices {
    if rng.chance(0.05) { plan.turns.push(Turn { cost: end_of_time, actions: [] }) }
  }

  for edit plan in scenario.bottom_halves {
    if rng.chance(0.2) { plan.turns.push(Turn { cost: end_of_time, actions: [] }) }
    if rng.chance(0.2) { plan.deadline = longest }
  }

  if rng.chance(0.5) {
    start = end_of_time - scenario.end
    scenario.events = scenario.events.map(((time, action)) => (start + time, action))
    (scenario.start, scenario.end) = (start, end_of_time)
  }

  scenario
}

// A short run of a press like the one in bench/, with the default share and storm policy. Its
// sensors fail for long enough to be paused and retried.
pub fn press_scenario() -> Scenario {
  var rng = random.new(1814), devices = List<DevicePlan>()
  var events = List.filled_by(120, device => (0, Action.attach(device)))
  (fails_at, mended_at, end) = (2000, 25_000, 46_000)
  for device in 0..120 {
    is_encoder = device < 4
    is_sensor = device is 5..=7
    cost = if is_encoder { 3 } else { rng.between(2, 20) }
    var turn = Turn { cost, actions: if is_sensor { [] } else { [:lower(device)] } }
    if not is_encoder and rng.chance(0.05) { turn.actions.push(:schedule(rng.below(16))) }
    devices.push(DevicePlan {
      line: if is_encoder { device } else { 4 + (device - 4) % 44 },
      turns: [turn],
    })

    period = if is_encoder { 80 } else if is_sensor { 5 } else { rng.between(2000, 250_000) }
    var time = if is_sensor { fails_at } else { rng.below(period) }
    while time < if is_sensor { mended_at } else { end } {
      events.push((time, :raise(device)))
      if is_sensor and device % 2 == 1 { break }
      time += period + rng.between(-period / 20, period / 20)
    }

    if is_sensor { events.push((mended_at, :lower(device))) }
  }

  events.sort_by(event => event.0)
  Scenario {
    share: Share {},
    lines: List.filled_by(48, number => LinePlan {
      number,
      trigger: if number >= 4 and (number % 2 == 1 or number >= 44) { :level } else { :edge },
      storm: StormPolicy {},
    }),
    devices,
    bottom_halves: List.filled_by(16, _ => WorkPlan {
      turns: [Turn { cost: rng.between(50, 3000), actions: [] }],
    }),
    events,
    end,
  }
}

pub data Rig {
  plans: List<DevicePlan>,
  lines: List<Line> = [],
  devices: List<Device> = [],
  bottom_halves: List<BottomHalf> = [],
  log: List<Entry> = [],
  call_counts: Map<(Bool, Int), Int> = Map(),
  is_settling: Bool = false,  // If so, handlers only satisfy their devices, and nothing else acts.
}

fn Rig.take_turn(edit self, edit cpu: Cpu, driver: (Bool, Int), turn: Turn) -> Cost {
  @call_counts.increment(driver)
  @log.push(:responded(cpu.now.micros(), @bottom_halves.map(work => cpu.responses(work))))
  (is_handler, index) = driver
  settling: List<Action> = if is_handler { [:lower(index)] } else { [] }
  for action in if @is_settling { settling } else { turn.actions } {
    @log.push(:acted(cpu.now.micros(), action))
    match action {
      :raise(device) => cpu.raise(@devices[device])
      :lower(device) => cpu.lower(@devices[device])
      :mask(device) => cpu.mask(@devices[device])
      :unmask(device) => cpu.unmask(@devices[device])
      :schedule(work) => cpu.schedule(@bottom_halves[work])
      :set_priority(work, priority) => cpu.set_priority(@bottom_halves[work], priority)
      :attach(_) | :read_reports => panic("a driver can't do that")
    }
  }

  turn.cost * 1us
}

fn handler(edit rig: Rig, edit cpu: Cpu, call: Call, turns: [Turn]) -> Cost {
  driver = (true, call.device.index)
  turn = turns[(rig.call_counts.get(driver) else 0) % turns.size]
  rig.log.push(:handled(cpu.now.micros(), driver.1, call.is_asking, call.is_poll, turn.cost))
  rig.take_turn(edit cpu, driver, turn)
}

fn bottom_half(edit rig: Rig, edit cpu: Cpu, work: BottomHalf, turns: [Turn]) -> Cost {
  driver = (false, work.index)
  turn = turns[(rig.call_counts.get(driver) else 0) % turns.size]
  rig.log.push(:worked(cpu.now.micros(), work.index, turn.cost))
  rig.take_turn(edit cpu, driver, turn)
}

pub fn act(edit dispatcher: Dispatcher<Rig>, edit rig: Rig, action: Action) {
  rig.log.push(:acted(dispatcher.now().micros(), action))
  match action {
    :raise(device) => dispatcher.raise(rig.devices[device])
    :lower(device) => dispatcher.lower(rig.devices[device])
    :mask(device) => dispatcher.mask(rig.devices[device])
    :unmask(device) => dispatcher.unmask(rig.devices[device])
    :schedule(work) => dispatcher.schedule(rig.bottom_halves[work])
    :set_priority(work, priority) => dispatcher.set_priority(rig.bottom_halves[work], priority)
    :attach(device) => {
      plan = rig.plans[device]
      attached = dispatcher.attach(rig.lines[plan.line], handler(_, _, _, plan.turns))
      rig.devices.push(attached)
    }
    :read_reports => {
      rig.log.push(
        :reported(
          rig.devices.map(device => dispatcher.waits(device)),
          rig.bottom_halves.map(work => dispatcher.bottom_half_waits(work)),
          rig.lines.map(line => dispatcher.line_report(line)),
        )
      )
      responses = rig.bottom_halves.map(work => dispatcher.responses(work))
      rig.log.push(:responded(dispatcher.now().micros(), responses))
    }
  }
}

pub fn play(scenario: Scenario) -> (Dispatcher<Rig>, Rig) {
  var dispatcher = Dispatcher<Rig>.new(scenario.share, scenario.catch_up)
  var rig = Rig { plans: scenario.devices }
  rig.lines = scenario.lines.map(line => dispatcher.add_line(line.number, line.trigger, line.storm))
  for plan in scenario.bottom_halves {
    work =
      dispatcher.add_bottom_half(bottom_half(_, _, _, plan.turns), plan.priority, plan.deadline)
    rig.bottom_halves.push(work)
  }

  for (time, action) in scenario.events {
    dispatcher.run_until(time * 1us, edit rig)
    act(edit dispatcher, edit rig, action)
  }

  dispatcher.run_until(scenario.end * 1us, edit rig)
  act(edit dispatcher, edit rig, :read_reports)
  (dispatcher, rig)
}
