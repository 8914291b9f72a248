import irq { Call, Cost, Cpu, Dispatcher, LineTaken, Trigger }
import ./drivers { Diary, only_looks, serves }

test "the most urgent line goes first, but doesn't interrupt a handler" {
  var dispatcher = Dispatcher<Diary>.new(), diary = Diary()
  trigger = each(Trigger.all)
  low = dispatcher.attach(dispatcher.add_line(63, trigger), serves(_, _, _, "low", 10us))
  middle = dispatcher.attach(dispatcher.add_line(5, trigger), serves(_, _, _, "middle", 10us))
  high = dispatcher.attach(dispatcher.add_line(0, trigger), serves(_, _, _, "high", 10us))

  dispatcher.raise(low)
  dispatcher.run_until(0us, edit diary)
  dispatcher.raise(middle)
  dispatcher.run_until(3us, edit diary)
  dispatcher.raise(high)
  dispatcher.run_until(1s, edit diary)
  expect diary == ["middle 0", "high 10", "low 20"]
  expect dispatcher.waits(high).longest == 7us and dispatcher.waits(low).longest == 20us
  expect dispatcher.now() == 1s
}

test "a line can only be added once" {
  var dispatcher = Dispatcher<Diary>.new()
  _ = dispatcher.add_line(4, :edge)
  expect dispatcher.add_line(4, :level) fails LineTaken { number: 4 }
}

test "edges that arrive while their line is being handled are delivered afterwards, as one" {
  var dispatcher = Dispatcher<Diary>.new(), diary = Diary()
  line = dispatcher.add_line(0, :edge)
  a = dispatcher.attach(line, serves(_, _, _, "a", 10us))
  b = dispatcher.attach(line, serves(_, _, _, "b", 10us))

  dispatcher.raise(b)
  dispatcher.run_until(15us, edit diary)
  dispatcher.raise(a)
  dispatcher.raise(a)
  dispatcher.run_until(1s, edit diary)
  expect diary == ["(a 0)", "b 10", "a 20", "(b 30)"]
  expect dispatcher.waits(a).served == 1 and dispatcher.waits(a).merged == 1
}

test "a masked line is served once every device has unmasked it" {
  var dispatcher = Dispatcher<Diary>.new(), diary = Diary()
  line = dispatcher.add_line(0, each(Trigger.all))
  a = dispatcher.attach(line, serves(_, _, _, "a", 10us))
  b = dispatcher.attach(line, serves(_, _, _, "b", 10us))

  for device in [a, a, b] { dispatcher.mask(device) }
  dispatcher.raise(a)
  for device in [b, b] { dispatcher.unmask(device) }
  dispatcher.run_until(100us, edit diary)
  dispatcher.unmask(a)
  dispatcher.run_until(1s, edit diary)
  expect diary == ["a 100", "(b 110)"]
}

test "a device that's attached before a pass has ended is called in that pass" {
  var dispatcher = Dispatcher<Diary>.new(), diary = Diary()
  line = dispatcher.add_line(0, :edge)
  dispatcher.raise(dispatcher.attach(line, serves(_, _, _, "a", 10us)))

  time = each(0us, 1us, 10us, 11us)
  dispatcher.run_until(time, edit diary)
  _ = dispatcher.attach(line, serves(_, _, _, "late", 10us))
  dispatcher.run_until(1s, edit diary)
  expect diary.join(", ") == if time <= 10us { "a 0, (late 10)" } else { "a 0" }
}

fn masks_own_line(edit diary: Diary, edit cpu: Cpu, call: Call) -> Cost {
  cpu.mask(call.device)
  serves(edit diary, edit cpu, call, "masker", 10us)
}

test "masking a line partway through its handlers doesn't hide the edge from the rest" {
  var dispatcher = Dispatcher<Diary>.new(), diary = Diary()
  line = dispatcher.add_line(0, :edge)
  _ = dispatcher.attach(line, masks_own_line)
  dispatcher.raise(dispatcher.attach(line, serves(_, _, _, "b", 10us)))
  dispatcher.run_until(1s, edit diary)
  expect diary == ["(masker 0)", "b 10"]
}

test "a level line is served until its last device lets go" {
  var dispatcher = Dispatcher<Diary>.new(), diary = Diary()
  line = dispatcher.add_line(0, :level)
  a = dispatcher.attach(line, serves(_, _, _, "a", 10us))
  b = dispatcher.attach(line, only_looks(_, _, _, "b", 10us))

  for device in [a, b, b] { dispatcher.raise(device) }
  dispatcher.run_until(35us, edit diary)
  dispatcher.lower(b)
  dispatcher.run_until(1s, edit diary)
  expect diary == ["a 0", "b 10", "(a 20)", "b 30"]
}

test "a level that falls while it's masked is forgotten, and an edge isn't" {
  var dispatcher = Dispatcher<Diary>.new(), diary = Diary()
  level = dispatcher.attach(dispatcher.add_line(0, :level), serves(_, _, _, "level", 10us))
  edge = dispatcher.attach(dispatcher.add_line(1, :edge), serves(_, _, _, "edge", 10us))

  for device in [level, edge] {
    dispatcher.mask(device)
    dispatcher.raise(device)
    dispatcher.lower(device)
    dispatcher.unmask(device)
  }

  dispatcher.run_until(1s, edit diary)
  expect diary == ["edge 0"]
  expect dispatcher.waits(level).withdrawn == 1 and dispatcher.waits(edge).withdrawn == 0
}
