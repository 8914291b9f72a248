// Drivers for the example tests. Each writes its name and the time, in microseconds, in a diary.

import irq { BottomHalf, Call, Cost, Cpu }

pub type Diary = List<Text>

// Satisfies its device. A call that the device didn't ask for is written in parentheses.
pub fn serves(edit diary: Diary, edit cpu: Cpu, call: Call, name: Str, cost: Cost) -> Cost {
  cpu.lower(call.device)
  only_looks(edit diary, edit cpu, call, name, cost)
}

// Leaves its device asserting, as a stuck sensor's driver would.
pub fn only_looks(edit diary: Diary, edit cpu: Cpu, call: Call, name: Str, cost: Cost) -> Cost {
  entry = "{if call.is_poll { "poll " } else { "" }}{name} {cpu.now.micros()}"
  diary.push(if call.is_asking { entry } else { "({entry})" })
  cost
}

pub fn works(edit diary: Diary, edit cpu: Cpu, _work: BottomHalf, name: Str, cost: Cost) -> Cost {
  diary.push("{name} {cpu.now.micros()}")
  cost
}
