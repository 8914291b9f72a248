import irq { BottomHalf, Cost, Cpu, Dispatcher, Responses }
import ./drivers { Diary, serves, works }

test "a run has finished at the moment that its cost ends, and isn't late at its deadline" {
  var dispatcher = Dispatcher<Diary>.new(), diary = Diary()
  work = dispatcher.add_bottom_half(works(_, _, _, "work", 100us), deadline: 100us)
  expect dispatcher.responses(work) == Responses { finished: 0, longest: 0us, late: 0 }

  dispatcher.schedule(work)
  dispatcher.run_until(99us, edit diary)
  expect dispatcher.responses(work) == Responses { finished: 0, longest: 99us, late: 0 }
  dispatcher.run_until(100us, edit diary)
  expect dispatcher.responses(work) == Responses { finished: 1, longest: 100us, late: 0 }
}

test "a run is late as soon as its deadline has passed, started or not, and is counted once" {
  var dispatcher = Dispatcher<Diary>.new(), diary = Diary()
  work = dispatcher.add_bottom_half(works(_, _, _, "work", 100us), deadline: 100us)
  device = dispatcher.attach(dispatcher.add_line(0, :edge), serves(_, _, _, "edge", 20us))

  dispatcher.schedule(work)
  dispatcher.run_until(50us, edit diary)
  dispatcher.raise(device)
  for time in [60us, 70us] {
    dispatcher.run_until(time, edit diary)
    dispatcher.schedule(work)
  }

  for (time, finished, longest, late) in [
    (100us, 0, 100us, 0),
    (101us, 0, 101us, 1),
    (161us, 1, 120us, 2),
    (300us, 2, 160us, 2),
  ] {
    dispatcher.run_until(time, edit diary)
    expect dispatcher.responses(work) == Responses { finished, longest, late }
  }

  waits = dispatcher.bottom_half_waits(work)
  expect waits.requests == 3 and waits.served == 2 and waits.merged == 1
}

fn reads_its_own(edit seen: List<Responses>, edit cpu: Cpu, work: BottomHalf) -> Cost {
  seen.push(cpu.responses(work))
  cpu.schedule(work)
  1h
}

test "a bottom half sees its own run as unfinished, and without a deadline is never late" {
  var dispatcher = Dispatcher<List<Responses>>.new(), seen = List<Responses>()
  dispatcher.schedule(dispatcher.add_bottom_half(reads_its_own))
  dispatcher.run_until(3h, edit seen)
  expect seen == [
    Responses { finished: 0, longest: 0h, late: 0 },
    Responses { finished: 1, longest: 1h, late: 0 },
    Responses { finished: 2, longest: 2h, late: 0 },
  ]
}
