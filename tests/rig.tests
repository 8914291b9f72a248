// Plays a scenario on the real dispatcher, and logs every call and report.

import irq { BottomHalf, Call, Cost, Cpu, Device, Dispatcher, Line, LineReport, Responses, Waits }
import ./scenarios { Action, DevicePlan, Scenario, Turn }

pub type Entry =
  | acted(time: Int, action: Action)
  | handled(time: Int, device: Int, is_asking: Bool, is_poll: Bool, cost: Int)
  | worked(time: Int, work: Int, cost: Int)
  | reported(devices: List<Waits>, bottom_halves: List<Waits>, lines: List<LineReport>)
  | responded(time: Int, bottom_halves: List<Responses>)  // Drivers read these too, as they start.

// A piece of code that the dispatcher calls.
pub type Driver = handler(device: Int) | bottom_half(work: Int)

pub data Rig {
  plans: List<DevicePlan>,
  lines: List<Line> = [],
  devices: List<Device> = [],
  bottom_halves: List<BottomHalf> = [],
  log: List<Entry> = [],
  call_counts: Map<Driver, Int> = Map(),
  is_settling: Bool = false,  // If so, handlers only satisfy their devices, and nothing else acts.
}

fn Rig.next_turn(self, driver: Driver, turns: [Turn]) -> Turn {
  turns[(@call_counts.get(driver) else 0) % turns.size]
}

fn Rig.take_turn(edit self, edit cpu: Cpu, driver: Driver, turn: Turn) -> Cost {
  @call_counts.increment(driver)
  @log.push(:responded(cpu.now.micros(), @bottom_halves.map(work => cpu.responses(work))))
  settling: List<Action> = if driver is :handler(device) { [:lower(device)] } else { [] }
  for action in if @is_settling { settling } else { turn.actions } {
    @log.push(:acted(cpu.now.micros(), action))
    match action {
      :raise(device) => cpu.raise(@devices[device])
      :lower(device) => cpu.lower(@devices[device])
      :mask(device) => cpu.mask(@devices[device])
      :unmask(device) => cpu.unmask(@devices[device])
      :schedule(work) => cpu.schedule(@bottom_halves[work])
      :set_priority(work, priority) => cpu.set_priority(@bottom_halves[work], priority)
      :attach(_) | :read_reports => panic("a driver can't do that")
    }
  }

  turn.cost * 1us
}

fn handler(edit rig: Rig, edit cpu: Cpu, call: Call, turns: [Turn]) -> Cost {
  driver = Driver.handler(call.device.index)
  turn = rig.next_turn(driver, turns)
  rig.log.push(
    :handled(cpu.now.micros(), call.device.index, call.is_asking, call.is_poll, turn.cost)
  )
  rig.take_turn(edit cpu, driver, turn)
}

fn bottom_half(edit rig: Rig, edit cpu: Cpu, work: BottomHalf, turns: [Turn]) -> Cost {
  driver = Driver.bottom_half(work.index)
  turn = rig.next_turn(driver, turns)
  rig.log.push(:worked(cpu.now.micros(), work.index, turn.cost))
  rig.take_turn(edit cpu, driver, turn)
}

fn act(edit dispatcher: Dispatcher<Rig>, edit rig: Rig, action: Action) {
  rig.log.push(:acted(dispatcher.now().micros(), action))
  match action {
    :raise(device) => dispatcher.raise(rig.devices[device])
    :lower(device) => dispatcher.lower(rig.devices[device])
    :mask(device) => dispatcher.mask(rig.devices[device])
    :unmask(device) => dispatcher.unmask(rig.devices[device])
    :schedule(work) => dispatcher.schedule(rig.bottom_halves[work])
    :set_priority(work, priority) => dispatcher.set_priority(rig.bottom_halves[work], priority)
    :attach(device) => {
      plan = rig.plans[device]
      attached = dispatcher.attach(rig.lines[plan.line], handler(_, _, _, plan.turns))
      rig.devices.push(attached)
    }
    :read_reports => {
      rig.log.push(
        :reported(
          rig.devices.map(device => dispatcher.waits(device)),
          rig.bottom_halves.map(work => dispatcher.bottom_half_waits(work)),
          rig.lines.map(line => dispatcher.line_report(line)),
        )
      )
      responses = rig.bottom_halves.map(work => dispatcher.responses(work))
      rig.log.push(:responded(dispatcher.now().micros(), responses))
    }
  }
}

pub fn play(scenario: Scenario) -> (Dispatcher<Rig>, Rig) {
  var dispatcher = Dispatcher<Rig>.new(scenario.share, scenario.catch_up)
  var rig = Rig { plans: scenario.devices }
  rig.lines = scenario.lines.map(line => dispatcher.add_line(line.number, line.trigger, line.storm))
  for plan in scenario.bottom_halves {
    work =
      dispatcher.add_bottom_half(bottom_half(_, _, _, plan.turns), plan.priority, plan.deadline)
    rig.bottom_halves.push(work)
  }

  for (time, action) in scenario.events {
    dispatcher.run_until(time * 1us, edit rig)
    act(edit dispatcher, edit rig, action)
  }

  dispatcher.run_until(scenario.end * 1us, edit rig)
  act(edit dispatcher, edit rig, :read_reports)
  (dispatcher, rig)
}

// Plays a scenario, unmasks every line, and gives all that's still owed ample time to happen.
pub fn play_and_settle(scenario: Scenario) -> (Dispatcher<Rig>, Rig) {
  var (dispatcher, rig) = play(scenario)
  rig.is_settling = true
  for device in 0..rig.devices.size { act(edit dispatcher, edit rig, :unmask(device)) }
  dispatcher.run_until(dispatcher.now() + 1s, edit rig)
  (dispatcher, rig)
}
