// A machine and what's done to it, written as data, so that both the dispatcher and the plain model
// can play it. Times are in microseconds, and devices and bottom halves are named by their
// positions.

import irq { CatchUp, Deadline, LineNumber, Priority, Share, StormPolicy, Trigger }

// The last time that a Duration can hold, which is also the longest.
pub const end_of_time = 1 << 60

// A driver can't do the last two.
pub type Action =
  | raise(Int)
  | lower(Int)
  | mask(Int)
  | unmask(Int)
  | schedule(Int)
  | set_priority(Int, Priority)
  | attach(Int)
  | read_reports

pub data LinePlan { number: LineNumber, trigger: Trigger, storm: StormPolicy? }

// A driver takes the next of its turns each time it's called, and then starts over.
pub data Turn { cost: Int, actions: List<Action> }
pub data DevicePlan { line: Int, turns: List<Turn> }
pub data WorkPlan { turns: List<Turn>, priority: Priority = 4, deadline: Deadline? = none }

pub data Scenario {
  share: Share,
  catch_up: CatchUp = CatchUp {},
  lines: List<LinePlan>,
  devices: List<DevicePlan>,
  bottom_halves: List<WorkPlan>,
  events: List<(Int, Action)>,  // What the program does, in order of time.
  start: Int = 0,
  end: Int,
}

// Each goes after any events that are already at its time.
pub fn Scenario.add_events(edit self, events: [(Int, Action)]) {
  @events.extend(events)
  @events.sort_by(event => event.0)
}

// Does the action at each multiple of `period` after `from`, until the end.
pub fn Scenario.repeat(edit self, action: Action, period: Int = 1, from: Int = 0) {
  @add_events(List.filled_by((@end - from).ceil_div(period), at => (from + at * period, action)))
}

pub fn Scenario.line_of(self, device: Int) -> LinePlan { @lines[@devices[device].line] }

// Whether the device is the first on its line, so that a call of its handler starts a pass.
pub fn Scenario.starts_pass(self, device: Int) -> Bool {
  @devices.find_where(plan => plan.line == @devices[device].line) == device
}

// The most that one pass can take, even if all the devices share a line.
pub fn Scenario.longest_pass(self) -> Int { @devices.sum(plan => longest_cost(plan.turns)) }

pub fn longest_cost(turns: [Turn]) -> Int {
  turns.map(turn => turn.cost).max() else panic("a driver has turns")
}

// The events that attach the first `count` devices at the start.
pub fn attach_all(count: Int) -> List<(Int, Action)> {
  List.filled_by(count, device => (0, Action.attach(device)))
}
