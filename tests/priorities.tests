import irq { BottomHalf, CatchUp, Cost, Cpu, Dispatcher }
import ./drivers { Diary, only_looks, repeats, serves, works }

fn longest_responses(dispatcher: Dispatcher<Diary>, all: [BottomHalf]) -> List<Int> {
  all.map(work => dispatcher.responses(work).longest.micros())
}

// Makes each request at its time, and then runs until `end`.
fn schedule_all(
  edit dispatcher: Dispatcher<Diary>,
  requests: [(Duration, BottomHalf)],
  end: Duration = 1s,
) -> Diary {
  var diary = Diary()
  for (time, work) in requests {
    dispatcher.run_until(time, edit diary)
    dispatcher.schedule(work)
  }

  dispatcher.run_until(end, edit diary)
  diary
}

fn schedules(
  edit diary: Diary,
  edit cpu: Cpu,
  work: BottomHalf,
  name: Str,
  cost: Cost,
  other: BottomHalf,
) -> Cost {
  cpu.schedule(other)
  works(edit diary, edit cpu, work, name, cost)
}

test "an urgent run suspends a less urgent one, whose code isn't called again" {
  var dispatcher = Dispatcher<Diary>.new()
  ink = dispatcher.add_bottom_half(works(_, _, _, "ink", 3ms), priority: 7)
  brake = dispatcher.add_bottom_half(works(_, _, _, "brake", 50us), priority: 0)

  expect schedule_all(edit dispatcher, [(0us, ink), (100us, brake)]) == ["ink 0", "brake 100"]
  expect longest_responses(dispatcher, [ink, brake]) == [3050, 50]
  expect dispatcher.bottom_half_waits(ink).served == 1
}

test "a run is suspended as soon as it has started, if it schedules a more urgent one" {
  var dispatcher = Dispatcher<Diary>.new()
  brake = dispatcher.add_bottom_half(works(_, _, _, "brake", 50us), priority: 0)
  ink = dispatcher.add_bottom_half(schedules(_, _, _, "ink", 3ms, brake), priority: 7)

  expect schedule_all(edit dispatcher, [(0us, ink)]) == ["ink 0", "brake 0"]
  expect longest_responses(dispatcher, [ink, brake]) == [3050, 50]
}

test "without priorities, a short run waits for a long one" {
  var dispatcher = Dispatcher<Diary>.new()
  ink = dispatcher.add_bottom_half(works(_, _, _, "ink", 3ms))
  brake = dispatcher.add_bottom_half(works(_, _, _, "brake", 50us))

  expect schedule_all(edit dispatcher, [(0us, ink), (100us, brake)]) == ["ink 0", "brake 3000"]
  expect longest_responses(dispatcher, [ink, brake]) == [3000, 2950]
}

test "the default priority is 4" {
  var dispatcher = Dispatcher<Diary>.new()
  all = [
    dispatcher.add_bottom_half(works(_, _, _, "five", 10us), priority: 5),
    dispatcher.add_bottom_half(works(_, _, _, "default", 10us)),
    dispatcher.add_bottom_half(works(_, _, _, "three", 10us), priority: 3),
  ]

  diary = schedule_all(edit dispatcher, all.map(work => (0us, work)))
  expect diary == ["three 0", "default 10", "five 20"]
  expect all.map(work => dispatcher.priority(work)) == [5, 4, 3]
}

test "suspensions nest, and a suspended bottom half that's scheduled goes behind its equals" {
  var dispatcher = Dispatcher<Diary>.new()
  a = dispatcher.add_bottom_half(works(_, _, _, "a", 100us), priority: 6)
  b = dispatcher.add_bottom_half(works(_, _, _, "b", 10us), priority: 6)
  c = dispatcher.add_bottom_half(works(_, _, _, "c", 40us))
  d = dispatcher.add_bottom_half(works(_, _, _, "d", 10us), priority: 0)

  diary = schedule_all(edit dispatcher, [(0us, a), (0us, b), (20us, c), (30us, d), (35us, a)])
  expect diary == ["a 0", "c 20", "d 30", "b 150", "a 160"]
  expect longest_responses(dispatcher, [a, b, c, d]) == [225, 160, 50, 10]
  expect dispatcher.responses(a).finished == 2
  expect dispatcher.bottom_half_waits(a).longest == 125us
}

test "an urgent run shares the bottom halves' slice, and doesn't outrank a handler" {
  (scheduled_at, starts_at, response) = each((430us, 430, 50us), (510us, 900, 440us))
  var dispatcher = Dispatcher<Diary>.new()
  line = dispatcher.add_line(0, :level, none)
  dispatcher.raise(dispatcher.attach(line, only_looks(_, _, _, "stuck", 100us)))
  ink = dispatcher.add_bottom_half(works(_, _, _, "ink", 3ms), priority: 7)
  brake = dispatcher.add_bottom_half(works(_, _, _, "brake", 50us), priority: 0)

  diary = schedule_all(edit dispatcher, [(0us, ink), (scheduled_at, brake)], end: 1ms)
  (handlers, others) =
    (diary.filter(it => it.starts_with("stuck")), diary.filter(it => not it.starts_with("stuck")))
  expect handlers == [0, 100, 200, 300, 500, 600, 700, 800].map(time => "stuck {time}")
  expect others == ["ink 400", "brake {starts_at}"]
  expect dispatcher.responses(brake).longest == response
}

// Schedules two runs, and then urgent work that never ends. Returns those two.
fn start_flood(edit dispatcher: Dispatcher<Diary>) -> List<BottomHalf> {
  low = dispatcher.add_bottom_half(works(_, _, _, "low", 250us), priority: 7)
  mid = dispatcher.add_bottom_half(works(_, _, _, "mid", 50us), priority: 4)
  flood = dispatcher.add_bottom_half(repeats(_, _, _, "flood", 150us), priority: 0)
  for work in [low, mid, flood] { dispatcher.schedule(work) }
  [low, mid]
}

test "the oldest run gets a catch-up after each allowance, until it has finished" {
  var dispatcher = Dispatcher<Diary>.new(), diary = Diary()
  others = start_flood(edit dispatcher)

  dispatcher.run_until(2ms, edit diary)
  expect diary.join(", ")
    == "flood 0, flood 150, flood 300, low 400, flood 550, flood 700, flood 850, flood 1100, "
      + "flood 1250, flood 1450, flood 1600, flood 1750, mid 1850, flood 1950"
  expect longest_responses(dispatcher, others) == [1450, 1900]
}

test "a handler interrupts a catch-up, and takes none of its time" {
  var dispatcher = Dispatcher<Diary>.new(), diary = Diary()
  device = dispatcher.attach(dispatcher.add_line(0, :edge), serves(_, _, _, "edge", 30us))
  others = start_flood(edit dispatcher)

  dispatcher.run_until(450us, edit diary)
  dispatcher.raise(device)
  dispatcher.run_until(2ms, edit diary)
  expect diary[3..6] == ["low 400", "edge 450", "flood 580"]
  expect longest_responses(dispatcher, others) == [1480, 1930]
}

test "a dispatcher can have its own allowance and catch-up, which ends when its run finishes" {
  var dispatcher = Dispatcher<Diary>.new(catch_up: CatchUp { allowance: 150us, length: 1ms })
  var diary = Diary()
  _ = start_flood(edit dispatcher)

  dispatcher.run_until(700us, edit diary)
  expect diary == ["flood 0", "low 150", "flood 400", "mid 550", "flood 600"]
}

test "the oldest run's own time doesn't reset the count toward its catch-up" {
  var dispatcher = Dispatcher<Diary>.new()
  ink = dispatcher.add_bottom_half(works(_, _, _, "ink", 3ms), priority: 7)
  check = dispatcher.add_bottom_half(works(_, _, _, "check", 250us), priority: 0)

  diary = schedule_all(edit dispatcher, [(0us, ink), (100us, check), (1ms, check)])
  expect diary == ["ink 0", "check 100", "check 1000"]
  expect longest_responses(dispatcher, [ink, check]) == [3500, 350]
}

test "a catch-up goes on when nothing urgent is waiting, and a run that's queued then waits for it" {
  var dispatcher = Dispatcher<Diary>.new()
  ink = dispatcher.add_bottom_half(works(_, _, _, "ink", 3ms), priority: 7)
  check = dispatcher.add_bottom_half(works(_, _, _, "check", 400us), priority: 0)
  brake = dispatcher.add_bottom_half(works(_, _, _, "brake", 50us), priority: 0)

  diary = schedule_all(edit dispatcher, [(0us, ink), (0us, check), (420us, brake)])
  expect diary == ["check 0", "ink 400", "brake 500"]
  expect longest_responses(dispatcher, [check, brake, ink]) == [400, 130, 3450]
}
