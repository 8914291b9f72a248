import irq { BottomHalf, Call, Cost, Cpu, Dispatcher, Responses, Share }
import ./drivers { Diary, only_looks, repeats, serves, works }

fn defers(edit diary: Diary, edit cpu: Cpu, call: Call, work: BottomHalf) -> Cost {
  cpu.schedule(work)
  serves(edit diary, edit cpu, call, "top", 10us)
}

test "bottom halves run in the order that they were first scheduled" {
  var dispatcher = Dispatcher<Diary>.new(), diary = Diary()
  a = dispatcher.add_bottom_half(works(_, _, _, "a", 10us))
  b = dispatcher.add_bottom_half(works(_, _, _, "b", 10us))
  c = dispatcher.add_bottom_half(works(_, _, _, "c", 10us))

  for work in [c, a, c, b] { dispatcher.schedule(work) }
  dispatcher.run_until(1s, edit diary)
  expect diary == ["c 0", "a 10", "b 20"]
  expect dispatcher.bottom_half_waits(b).longest == 20us
  expect dispatcher.bottom_half_waits(c).merged == 1
}

test "a bottom half that's interrupted and scheduled again finishes before it starts again" {
  var dispatcher = Dispatcher<Diary>.new(), diary = Diary()
  work = dispatcher.add_bottom_half(works(_, _, _, "bottom", 50us))
  device = dispatcher.attach(dispatcher.add_line(0, :edge), defers(_, _, _, work))

  dispatcher.raise(device)
  dispatcher.run_until(30us, edit diary)
  dispatcher.raise(device)
  dispatcher.run_until(1s, edit diary)
  expect diary == ["top 0", "bottom 10", "top 30", "bottom 70"]
}

test "a bottom half that keeps scheduling itself goes to the back of the queue" {
  var dispatcher = Dispatcher<Diary>.new(), diary = Diary()
  dispatcher.schedule(dispatcher.add_bottom_half(repeats(_, _, _, "repeat", 10us)))
  dispatcher.schedule(dispatcher.add_bottom_half(works(_, _, _, "other", 10us)))
  dispatcher.run_until(35us, edit diary)
  expect diary == ["repeat 0", "other 10", "repeat 20", "repeat 30"]
}

test "bottom halves get their slices from a line that never lets go" {
  var dispatcher = Dispatcher<Diary>.new(Share { patience: 20us, slice: 5us }), diary = Diary()
  dispatcher.raise(
    dispatcher.attach(dispatcher.add_line(0, :level), only_looks(_, _, _, "s", 10us))
  )
  dispatcher.schedule(dispatcher.add_bottom_half(works(_, _, _, "a", 7us)))
  dispatcher.schedule(dispatcher.add_bottom_half(works(_, _, _, "b", 1us)))

  // The second slice ends early, since there's nothing left to do.
  dispatcher.run_until(60us, edit diary)
  expect diary == ["s 0", "s 10", "a 20", "s 25", "s 35", "b 47", "s 48", "s 58"]
}

test "interrupts aren't held off for a bottom half that gets its share in the gaps" {
  var dispatcher = Dispatcher<Diary>.new(Share { patience: 20us, slice: 10us }), diary = Diary()
  device = dispatcher.attach(dispatcher.add_line(0, :edge), serves(_, _, _, "tick", 5us))
  dispatcher.schedule(dispatcher.add_bottom_half(works(_, _, _, "slow", 1s)))

  for _ in 0..20 {
    dispatcher.raise(device)
    dispatcher.run_until(dispatcher.now() + 10us, edit diary)
  }

  expect dispatcher.waits(device).served == 20 and dispatcher.waits(device).longest == 0us
}

test "the rest of a handler uses up the patience of a run that the program schedules during it" {
  var dispatcher = Dispatcher<Diary>.new(), diary = Diary()
  brake = dispatcher.add_bottom_half(works(_, _, _, "brake", 50us), 0, 600us)
  a = dispatcher.attach(dispatcher.add_line(0, :edge), serves(_, _, _, "a", 500us))
  b = dispatcher.attach(dispatcher.add_line(1, :edge), serves(_, _, _, "b", 500us))
  for device in [a, b] { dispatcher.raise(device) }

  (scheduled_at, calls, longest, late) = each(
    (50us, "a 0, brake 500, b 550", 500us, 0),
    (100us, "a 0, brake 500, b 550", 450us, 0),
    (101us, "a 0, b 500, brake 1000", 949us, 1),
  )
  dispatcher.run_until(scheduled_at, edit diary)
  dispatcher.schedule(brake)
  dispatcher.run_until(1s, edit diary)
  expect diary.join(", ") == calls
  expect dispatcher.responses(brake) == Responses { finished: 1, longest, late }
}

test "a run that the program schedules during a stuck line's pass waits for no pass too many" {
  (cost, scheduled_at, start) = each((300us, 100us, "brake 600"), (30us, 1us, "brake 420"))
  var dispatcher = Dispatcher<Diary>.new(), diary = Diary()
  brake = dispatcher.add_bottom_half(works(_, _, _, "brake", 50us), 0, 600us)
  line = dispatcher.add_line(0, :level)
  dispatcher.raise(dispatcher.attach(line, only_looks(_, _, _, "stuck", cost)))

  dispatcher.run_until(scheduled_at, edit diary)
  dispatcher.schedule(brake)
  dispatcher.run_until(1ms, edit diary)
  expect diary.filter(entry => entry.starts_with("brake")).join(", ") == start
}
