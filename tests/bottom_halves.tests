import irq { BottomHalf, Call, Cost, Cpu, Dispatcher, Share }
import ./drivers { Diary, only_looks, serves, works }

fn defers(edit diary: Diary, edit cpu: Cpu, call: Call, work: BottomHalf) -> Cost {
  cpu.schedule(work)
  serves(edit diary, edit cpu, call, "top", 10us)
}

fn repeats(edit diary: Diary, edit cpu: Cpu, work: BottomHalf) -> Cost {
  cpu.schedule(work)
  works(edit diary, edit cpu, work, "repeat", 10us)
}

test "bottom halves run in the order that they were first scheduled" {
  var dispatcher = Dispatcher<Diary>.new(), diary = Diary()
  a = dispatcher.add_bottom_half(works(_, _, _, "a", 10us))
  b = dispatcher.add_bottom_half(works(_, _, _, "b", 10us))
  c = dispatcher.add_bottom_half(works(_, _, _, "c", 10us))

  for work in [c, a, c, b] { dispatcher.schedule(work) }
  dispatcher.run_until(1s, edit diary)
  expect diary == ["c 0", "a 10", "b 20"]
  expect dispatcher.bottom_half_waits(b).longest == 20us
  expect dispatcher.bottom_half_waits(c).merged == 1
}

test "a bottom half that's interrupted and scheduled again finishes before it starts again" {
  var dispatcher = Dispatcher<Diary>.new(), diary = Diary()
  work = dispatcher.add_bottom_half(works(_, _, _, "bottom", 50us))
  device = dispatcher.attach(dispatcher.add_line(0, :edge), defers(_, _, _, work))

  dispatcher.raise(device)
  dispatcher.run_until(30us, edit diary)
  dispatcher.raise(device)
  dispatcher.run_until(1s, edit diary)
  expect diary == ["top 0", "bottom 10", "top 30", "bottom 70"]
}

test "a bottom half that keeps scheduling itself goes to the back of the queue" {
  var dispatcher = Dispatcher<Diary>.new(), diary = Diary()
  dispatcher.schedule(dispatcher.add_bottom_half(repeats))
  dispatcher.schedule(dispatcher.add_bottom_half(works(_, _, _, "other", 10us)))
  dispatcher.run_until(35us, edit diary)
  expect diary == ["repeat 0", "other 10", "repeat 20", "repeat 30"]
}

test "bottom halves get their slices from a line that never lets go" {
  var dispatcher = Dispatcher<Diary>.new(Share { patience: 20us, slice: 5us }), diary = Diary()
  dispatcher.raise(
    dispatcher.attach(dispatcher.add_line(0, :level), only_looks(_, _, _, "s", 10us))
  )
  dispatcher.schedule(dispatcher.add_bottom_half(works(_, _, _, "a", 7us)))
  dispatcher.schedule(dispatcher.add_bottom_half(works(_, _, _, "b", 1us)))

  // The second slice ends early, since there's nothing left to do.
  dispatcher.run_until(60us, edit diary)
  expect diary == ["s 0", "s 10", "a 20", "s 25", "s 35", "b 47", "s 48", "s 58"]
}

test "interrupts aren't held off for a bottom half that gets its share in the gaps" {
  var dispatcher = Dispatcher<Diary>.new(Share { patience: 20us, slice: 10us }), diary = Diary()
  device = dispatcher.attach(dispatcher.add_line(0, :edge), serves(_, _, _, "tick", 5us))
  dispatcher.schedule(dispatcher.add_bottom_half(works(_, _, _, "slow", 1s)))

  for _ in 0..20 {
    dispatcher.raise(device)
    dispatcher.run_until(dispatcher.now() + 10us, edit diary)
  }

  expect dispatcher.waits(device).served == 20 and dispatcher.waits(device).longest == 0us
}
