import irq { BottomHalf, Call, Cost, Cpu, Dispatcher, Priority, Responses }
import ./drivers { Diary, repeats, serves, works }

type Press {
  dispatcher: Dispatcher<Diary>,
  diary: Diary = [],
  ink: BottomHalf,
  align: BottomHalf,
  log: BottomHalf,
}

fn Press.new() -> Press {
  var dispatcher = Dispatcher<Diary>.new()
  ink = dispatcher.add_bottom_half(works(_, _, _, "ink", 300us), priority: 7, deadline: 350us)
  align = dispatcher.add_bottom_half(works(_, _, _, "align", 100us))
  log = dispatcher.add_bottom_half(works(_, _, _, "log", 50us), priority: 5)
  Press { dispatcher, ink, align, log }
}

fn Press.run_until(edit self, time: Duration) { @dispatcher.run_until(time, edit @diary) }

fn Press.schedule_at(edit self, time: Duration, all: [BottomHalf]) {
  @run_until(time)
  for work in all { @dispatcher.schedule(work) }
}

fn Press.set_ink_at(edit self, time: Duration, priority: Priority) {
  @run_until(time)
  @dispatcher.set_priority(@ink, priority)
}

fn Press.responses_at(edit self, time: Duration, work: BottomHalf) -> Responses {
  @run_until(time)
  @dispatcher.responses(work)
}

test "a new run has the priority that was last set, and the same deadline and reports" {
  var press = Press.new()
  expect press.dispatcher.priority(press.ink) == 7 and press.dispatcher.priority(press.align) == 4
  press.schedule_at(0us, [press.ink, press.align])
  press.set_ink_at(1ms, 1)
  expect press.dispatcher.priority(press.ink) == 1
  press.schedule_at(1ms, [press.align, press.ink])

  expect press.responses_at(2ms, press.ink) == Responses { finished: 2, longest: 400us, late: 1 }
  expect press.responses_at(2ms, press.align) == Responses { finished: 2, longest: 400us, late: 0 }
  expect press.diary == ["align 0", "ink 100", "ink 1000", "align 1300"]
}

test "a waiting run keeps its priority and its place, and later requests merge with it" {
  var press = Press.new()
  press.schedule_at(0us, [press.align, press.ink, press.log])
  press.set_ink_at(10us, 0)
  press.schedule_at(20us, [press.ink])
  press.run_until(1ms)
  expect press.diary == ["align 0", "log 100", "ink 150"]
  waits = press.dispatcher.bottom_half_waits(press.ink)
  expect waits.requests == 2 and waits.served == 1 and waits.merged == 1

  press.schedule_at(1ms, [press.align, press.log, press.ink])
  press.run_until(2ms)
  expect press.diary[3..] == ["ink 1000", "align 1300", "log 1400"]
}

test "a run that has started keeps its priority, and is still reported" {
  var press = Press.new()
  press.schedule_at(0us, [press.ink])
  press.set_ink_at(10us, 0)
  press.schedule_at(20us, [press.align])

  expect press.responses_at(50us, press.ink) == Responses { finished: 0, longest: 50us, late: 0 }
  expect press.responses_at(1ms, press.ink) == Responses { finished: 1, longest: 400us, late: 1 }
  expect press.diary == ["ink 0", "align 20"]
}

fn hurries(edit diary: Diary, edit cpu: Cpu, call: Call, work: BottomHalf) -> Cost {
  cpu.set_priority(work, 1)
  cpu.schedule(work)
  serves(edit diary, edit cpu, call, "edge, priority {cpu.priority(work)},", 10us)
}

test "a handler can set a priority, and then schedule with it" {
  var press = Press.new()
  line = press.dispatcher.add_line(0, :edge)
  device = press.dispatcher.attach(line, hurries(_, _, _, press.ink))
  press.schedule_at(0us, [press.align])
  press.run_until(50us)
  press.dispatcher.raise(device)

  expect press.responses_at(1ms, press.ink).longest == 310us
  expect press.responses_at(1ms, press.align).longest == 410us
  expect press.diary == ["align 0", "edge, priority 1, 50", "ink 60"]
}

fn floods_at_priority(
  edit diary: Diary,
  edit cpu: Cpu,
  work: BottomHalf,
  priority: Priority,
) -> Cost {
  cpu.set_priority(work, priority)
  repeats(edit diary, edit cpu, work, "flood", 150us)
}

test "a bottom half can make its own next run less urgent" {
  var press = Press.new()
  flood = press.dispatcher.add_bottom_half(floods_at_priority(_, _, _, 7), priority: 0)
  press.schedule_at(0us, [flood, press.align])
  press.run_until(500us)
  expect press.diary == ["flood 0", "align 150", "flood 250", "flood 400"]
}

test "only the last of several settings of a priority counts" {
  var press = Press.new()
  press.set_ink_at(0us, 0)
  press.set_ink_at(0us, 5)
  press.schedule_at(0us, [press.log, press.ink, press.align])
  press.run_until(1ms)
  expect press.diary == ["align 0", "log 100", "ink 150"]
}

test "two bottom halves whose priorities are always equal can overlap, if both are changed" {
  var press = Press.new()
  press.dispatcher.set_priority(press.align, 7)
  press.schedule_at(0us, [press.ink])
  press.set_ink_at(10us, 2)
  press.dispatcher.set_priority(press.align, 2)
  press.schedule_at(10us, [press.align])

  expect press.responses_at(1ms, press.align).longest == 100us
  expect press.responses_at(1ms, press.ink).longest == 400us
  expect press.diary == ["ink 0", "align 10"]
}

// The rest are about a bottom half that's made more urgent, and scheduled while it's unfinished.

test "a bottom half that makes its own next run more urgent still finishes first" {
  var press = Press.new()
  flood = press.dispatcher.add_bottom_half(floods_at_priority(_, _, _, 0), priority: 7)
  press.schedule_at(0us, [flood])
  press.schedule_at(10us, [press.align])
  press.run_until(400us)
  expect press.diary == ["flood 0", "flood 150", "flood 300"]
}

test "a suspended run borrows the next one's turn, so that nothing less urgent holds that up" {
  var press = Press.new()
  press.schedule_at(0us, [press.ink])
  press.schedule_at(20us, [press.align, press.log])
  press.set_ink_at(50us, 0)
  press.schedule_at(50us, [press.ink])

  expect press.responses_at(329us, press.ink) == Responses { finished: 0, longest: 329us, late: 0 }
  expect press.responses_at(330us, press.ink) == Responses { finished: 1, longest: 330us, late: 0 }
  expect press.responses_at(1ms, press.ink) == Responses { finished: 2, longest: 580us, late: 1 }
  expect press.diary == ["ink 0", "align 20", "ink 330", "log 700"]
}

test "an unfinished run only borrows a turn once the next one's older equals have finished" {
  var press = Press.new()
  press.schedule_at(0us, [press.ink])
  press.schedule_at(20us, [press.align, press.log])
  press.set_ink_at(50us, 4)
  press.schedule_at(50us, [press.ink, press.align])

  expect press.responses_at(120us, press.align).finished == 1
  press.run_until(1ms)
  expect press.diary == ["ink 0", "align 20", "ink 400", "align 700", "log 800"]
}

test "a borrowed turn gives way to more urgent work, and setting a priority doesn't take it back" {
  var press = Press.new()
  press.schedule_at(0us, [press.ink])
  press.set_ink_at(10us, 5)
  press.schedule_at(10us, [press.ink, press.log])
  press.set_ink_at(20us, 7)
  press.schedule_at(30us, [press.align, press.ink])
  press.run_until(1ms)
  expect press.diary == ["ink 0", "align 30", "ink 400", "log 700"]
}

test "an older run still gets its catch-up while another is borrowing a turn" {
  var press = Press.new()
  long = press.dispatcher.add_bottom_half(works(_, _, _, "long", 450us), priority: 6)
  press.schedule_at(0us, [press.ink, long])
  press.run_until(10us)
  press.dispatcher.set_priority(long, 0)
  press.schedule_at(10us, [long])
  press.run_until(600us)
  expect press.diary == ["long 0", "ink 400", "long 550"]
}

test "a whole unfinished run becomes urgent, but only if its bottom half is scheduled again" {
  var press = Press.new()
  long = press.dispatcher.add_bottom_half(works(_, _, _, "long", 3ms), priority: 7)
  brake = press.dispatcher.add_bottom_half(works(_, _, _, "brake", 50us), priority: 1)
  press.schedule_at(0us, [long])
  press.run_until(10us)
  press.dispatcher.set_priority(long, 0)

  (is_scheduled, calls, response) =
    each((true, "long 0, long 3000, brake 6000", 5990us), (false, "long 0, brake 20", 3050us))
  if is_scheduled { press.dispatcher.schedule(long) }
  press.schedule_at(20us, [brake])
  expect press.responses_at(1s, long).longest == response
  expect press.diary.join(", ") == calls
}
