// Drivers for the example tests. Most write their names and the time, in microseconds, in a diary.

import irq { BottomHalf, Call, Cost, Cpu }

pub type Diary = List<Text>

// Satisfies its device. A call that the device didn't ask for is written in parentheses.
pub fn serves(edit diary: Diary, edit cpu: Cpu, call: Call, name: Str, cost: Cost) -> Cost {
  cpu.lower(call.device)
  only_looks(edit diary, edit cpu, call, name, cost)
}

// Leaves its device asserting, as a stuck sensor's driver would.
pub fn only_looks(edit diary: Diary, edit cpu: Cpu, call: Call, name: Str, cost: Cost) -> Cost {
  entry = "{if call.is_poll { "poll " } else { "" }}{name} {cpu.now.micros()}"
  diary.push(if call.is_asking { entry } else { "({entry})" })
  cost
}

pub fn works(edit diary: Diary, edit cpu: Cpu, _work: BottomHalf, name: Str, cost: Cost) -> Cost {
  diary.push("{name} {cpu.now.micros()}")
  cost
}

// A bottom half that always schedules itself again.
pub fn repeats(edit diary: Diary, edit cpu: Cpu, work: BottomHalf, name: Str, cost: Cost) -> Cost {
  cpu.schedule(work)
  works(edit diary, edit cpu, work, name, cost)
}

// A handler or a bottom half that does nothing else. It takes any Duration, so that a test can have
// it return a bad cost.
pub fn only_costs<State, Job>(
  edit _state: State,
  edit _cpu: Cpu,
  _job: Job,
  cost: Duration,
) -> Cost {
  cost
}
