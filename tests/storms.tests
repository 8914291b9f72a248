import irq { BottomHalf, Call, Cost, Cpu, Device, Dispatcher, Line, LineReport }
import irq { StormPolicy, Trigger }
import ./drivers { Diary, only_costs, only_looks, serves, works }

const strict = StormPolicy { limit: 2, window: 50us, pause: 100us }

test "a stuck level line is paused, and served again after each pause" {
  var dispatcher = Dispatcher<Diary>.new(), diary = Diary()
  line = dispatcher.add_line(0, :level, strict)
  dispatcher.raise(dispatcher.attach(line, only_looks(_, _, _, "stuck", 10us)))
  dispatcher.raise(dispatcher.attach(dispatcher.add_line(1, :edge), serves(_, _, _, "low", 10us)))

  dispatcher.run_until(150us, edit diary)
  expect diary == ["stuck 0", "stuck 10", "low 20", "stuck 120", "stuck 130"]
  expect dispatcher.line_report(line)
    == LineReport { health: :paused, interrupts: 4, polls: 0, storms: 2 }
}

test "the edge that's one too many is delivered after the pause" {
  var dispatcher = Dispatcher<Diary>.new(), diary = Diary()
  device = dispatcher.attach(dispatcher.add_line(0, :edge, strict), serves(_, _, _, "a", 10us))
  for time in [0us, 20us, 40us] {
    dispatcher.run_until(time, edit diary)
    dispatcher.raise(device)
  }

  dispatcher.run_until(1s, edit diary)
  expect diary == ["a 0", "a 20", "a 140"]
}

test "a handler that's slower than the window doesn't hide a storm" {
  var dispatcher = Dispatcher<Diary>.new(), diary = Diary()
  line = dispatcher.add_line(0, :level, strict)
  dispatcher.raise(dispatcher.attach(line, only_looks(_, _, _, "stuck", 1ms)))
  dispatcher.run_until(2001us, edit diary)
  expect dispatcher.line_report(line).health == :paused
}

test "a line that keeps to its limit is never paused, and one that's a little faster is" {
  var dispatcher = Dispatcher<Diary>.new(), diary = Diary()
  line = dispatcher.add_line(0, each(Trigger.all), strict)
  device = dispatcher.attach(line, serves(_, _, _, "a", 10us))

  // Two periods have to add up to the window of 50us.
  period = each(25us, 24us)
  for _ in 0..100 {
    dispatcher.raise(device)
    dispatcher.run_until(dispatcher.now() + period, edit diary)
  }

  expect (dispatcher.line_report(line).storms == 0) == (period == 25us)
}

test "time for which a driver masks its own line counts as quiet" {
  var dispatcher = Dispatcher<Diary>.new(), diary = Diary()
  line = dispatcher.add_line(0, :level, strict)
  device = dispatcher.attach(line, only_looks(_, _, _, "busy", 10us))
  dispatcher.raise(device)
  for _ in 0..10 {
    dispatcher.run_until(dispatcher.now() + 1us, edit diary)
    dispatcher.mask(device)
    dispatcher.run_until(dispatcher.now() + 60us, edit diary)
    dispatcher.unmask(device)
  }

  expect dispatcher.line_report(line)
    == LineReport { health: :healthy, interrupts: 10, polls: 0, storms: 0 }
}

test "a stuck sensor can't hide its storm by dropping out for a moment now and then" {
  var dispatcher = Dispatcher<Diary>.new(), diary = Diary()
  line = dispatcher.add_line(0, :level)
  sensor = dispatcher.attach(line, only_looks(_, _, _, "stuck", 200us))
  low = dispatcher.attach(dispatcher.add_line(1, :edge), serves(_, _, _, "low", 10us))
  dispatcher.schedule(dispatcher.add_bottom_half(works(_, _, _, "slow", 1s)))
  for device in [sensor, low] { dispatcher.raise(device) }

  for tick in 0..400 {
    dispatcher.run_until(tick * 50us + 40us, edit diary)
    dispatcher.lower(sensor)
    dispatcher.run_until(tick * 50us + 41us, edit diary)
    dispatcher.raise(sensor)
  }

  // That's 32 passes, and a slice after every two.
  expect dispatcher.line_report(line).health == :paused and dispatcher.waits(low).longest == 8ms
}

type Deferral { sensor: Device, works: List<BottomHalf> = [] }

fn masks_and_defers(edit deferral: Deferral, edit cpu: Cpu, call: Call) -> Cost {
  cpu.mask(call.device)
  for work in deferral.works { cpu.schedule(work) }
  400us
}

fn unmasks(edit deferral: Deferral, edit cpu: Cpu, _work: BottomHalf) -> Cost {
  cpu.unmask(deferral.sensor)
  10us
}

test "a stuck sensor's driver can't hide its storm by masking it until a bottom half has run" {
  var dispatcher = Dispatcher<Deferral>.new()
  line = dispatcher.add_line(0, :level)
  var deferral = Deferral { sensor: dispatcher.attach(line, masks_and_defers) }
  deferral.works.push(dispatcher.add_bottom_half(only_costs(_, _, _, 50us)))
  deferral.works.push(dispatcher.add_bottom_half(unmasks))
  low = dispatcher.attach(dispatcher.add_line(1, :edge), only_costs(_, _, _, 10us))
  for device in [deferral.sensor, low] { dispatcher.raise(device) }

  dispatcher.run_until(20ms, edit deferral)
  expect dispatcher.line_report(line).health == :paused
  expect dispatcher.waits(low).longest == 32 * 460us
}

test "a line that rests between interrupts isn't paused, even if the processor is never idle" {
  var dispatcher = Dispatcher<Diary>.new(), diary = Diary()
  line = dispatcher.add_line(0, each(Trigger.all), strict)
  device = dispatcher.attach(line, serves(_, _, _, "a", 10us))
  hog = dispatcher.attach(dispatcher.add_line(1, :level, none), only_looks(_, _, _, "hog", 90us))
  dispatcher.raise(hog)
  for tick in 1..=100 {
    dispatcher.raise(device)
    dispatcher.run_until(tick * 100us, edit diary)
  }

  expect dispatcher.line_report(line)
    == LineReport { health: :healthy, interrupts: 100, polls: 0, storms: 0 }
}

test "without a policy, a stuck line starves the lines below it" {
  var dispatcher = Dispatcher<Diary>.new(), diary = Diary()
  line = dispatcher.add_line(0, :level, storm: none)
  low = dispatcher.attach(dispatcher.add_line(1, :edge), serves(_, _, _, "low", 10us))
  dispatcher.raise(dispatcher.attach(line, only_looks(_, _, _, "stuck", 10us)))
  dispatcher.raise(low)
  dispatcher.run_until(5ms, edit diary)
  expect dispatcher.waits(low).served == 0 and dispatcher.waits(low).longest == 5ms
}

test "a line that's retried takes turns with the healthy lines, whatever its priority" {
  var dispatcher = Dispatcher<Diary>.new(), diary = Diary()
  line = dispatcher.add_line(0, :level, strict)
  dispatcher.raise(dispatcher.attach(line, only_looks(_, _, _, "stuck", 10us)))
  a = dispatcher.attach(dispatcher.add_line(1, :edge), serves(_, _, _, "a", 10us))
  b = dispatcher.attach(dispatcher.add_line(2, :edge), serves(_, _, _, "b", 10us))

  dispatcher.run_until(120us, edit diary)
  for device in [a, b] { dispatcher.raise(device) }
  dispatcher.run_until(200us, edit diary)
  expect diary == ["stuck 0", "stuck 10", "stuck 120", "a 130", "b 140", "stuck 150"]
}

test "the polls of two stuck sensors don't starve the line below a frequent one" {
  var dispatcher = Dispatcher<Diary>.new(), diary = Diary()
  for number in 0..2 {
    line = dispatcher.add_line(number, :level)
    dispatcher.raise(dispatcher.attach(line, only_looks(_, _, _, "stuck", 500us)))
  }

  encoder = dispatcher.attach(dispatcher.add_line(2, :edge), serves(_, _, _, "encoder", 3us))
  counter = dispatcher.attach(dispatcher.add_line(3, :edge), serves(_, _, _, "counter", 4us))
  dispatcher.run_until(40ms, edit diary)
  for tick in 0..5000 {
    dispatcher.raise(encoder)
    if tick % 50 == 10 { dispatcher.raise(counter) }
    dispatcher.run_until(dispatcher.now() + 200us, edit diary)
  }

  expect dispatcher.waits(counter).served == 100 and dispatcher.waits(counter).longest < 1100us
  expect dispatcher.waits(encoder).longest < 510us
}

test "a line that has calmed down gets its priority back" {
  var dispatcher = Dispatcher<Diary>.new(), diary = Diary()
  line = dispatcher.add_line(9, :level, strict)
  sensor = dispatcher.attach(line, only_looks(_, _, _, "sensor", 10us))
  dispatcher.raise(sensor)
  dispatcher.run_until(50us, edit diary)
  dispatcher.lower(sensor)
  dispatcher.run_until(120us, edit diary)
  expect dispatcher.line_report(line).health == :on_trial

  // The window starts when the pause ends.
  time = each(169us, 170us)
  dispatcher.run_until(time, edit diary)
  dispatcher.raise(sensor)
  dispatcher.run_until(time + 1us, edit diary)
  expect dispatcher.line_report(line).health == if time == 170us { :healthy } else { :on_trial }
}

// Adds line 0, whose sensor sticks for the first 5ms. It's paused from 256us to 20,256us.
fn add_mended_sensor(edit dispatcher: Dispatcher<Diary>) -> (Line, Device) {
  var diary = Diary()
  line = dispatcher.add_line(0, :level)
  sensor = dispatcher.attach(line, only_looks(_, _, _, "sensor", 8us))
  dispatcher.raise(sensor)
  dispatcher.run_until(5ms, edit diary)
  dispatcher.lower(sensor)
  (line, sensor)
}

test "a trial ends as soon as its window could, without another interrupt" {
  var dispatcher = Dispatcher<Diary>.new(), diary = Diary()
  (line, _) = add_mended_sensor(edit dispatcher)
  dispatcher.run_until(21_255us, edit diary)
  expect dispatcher.line_report(line).health == :on_trial
  dispatcher.run_until(21_256us, edit diary)
  expect dispatcher.line_report(line).health == :healthy
}

test "a line has its priority for its very first interrupt after a trial, but not during one" {
  var dispatcher = Dispatcher<Diary>.new(), earlier = Diary(), diary = Diary()
  (_, sensor) = add_mended_sensor(edit dispatcher)
  a = dispatcher.attach(dispatcher.add_line(1, :edge), serves(_, _, _, "a", 50us))
  b = dispatcher.attach(dispatcher.add_line(2, :edge), serves(_, _, _, "b", 50us))

  (time, first_calls) = each(
    (21_000us, "a 21000, b 21050, sensor 21100, "),
    (30_000us, "sensor 30000, "),
    (1h, "sensor 3600000000, "),
  )
  dispatcher.run_until(time, edit earlier)
  for device in [sensor, a, b] { dispatcher.raise(device) }
  dispatcher.run_until(time + 1ms, edit diary)
  expect diary.join(", ").starts_with(first_calls)
}

test "polls of 63 storming lines can't fill the processor, and none of them is left out" {
  var dispatcher = Dispatcher<Diary>.new(), diary = Diary(), stuck = List<Device>()
  eager = StormPolicy { limit: 1, pause: 1s, poll_interval: 1us }
  for number in 0..63 {
    line = dispatcher.add_line(number, :level, eager)
    stuck.push(dispatcher.attach(line, only_looks(_, _, _, "stuck", 1us)))
  }

  last = dispatcher.attach(dispatcher.add_line(63, :edge), serves(_, _, _, "last", 1us))
  for device in stuck { dispatcher.raise(device) }
  dispatcher.run_until(200us, edit diary)
  for device in stuck + [last] { dispatcher.raise(device) }
  dispatcher.run_until(264us, edit diary)
  expect dispatcher.waits(last).served == 1 and dispatcher.waits(last).longest == 0us
  expect stuck.all(device => not dispatcher.waits(device).is_waiting)
}

test "a masked line's trial can end while its sensor is still stuck" {
  var dispatcher = Dispatcher<Diary>.new(), diary = Diary()
  line = dispatcher.add_line(0, :level)
  sensor = dispatcher.attach(line, only_looks(_, _, _, "stuck", 8us))
  dispatcher.raise(sensor)
  dispatcher.run_until(300us, edit diary)
  dispatcher.mask(sensor)

  dispatcher.run_until(21_255us, edit diary)
  expect dispatcher.line_report(line).health == :on_trial
  dispatcher.run_until(21_256us, edit diary)
  expect dispatcher.line_report(line)
    == LineReport { health: :healthy, interrupts: 32, polls: 0, storms: 1 }

  dispatcher.run_until(30_000us, edit diary)
  dispatcher.unmask(sensor)
  dispatcher.run_until(30_256us, edit diary)
  expect dispatcher.line_report(line).health == :healthy
  dispatcher.run_until(30_257us, edit diary)
  expect dispatcher.line_report(line)
    == LineReport { health: :paused, interrupts: 64, polls: 0, storms: 2 }
  expect dispatcher.waits(sensor).longest == 29_744us
}

test "two lines that keep within their limits can starve the line below them" {
  var dispatcher = Dispatcher<Diary>.new(), diary = Diary()
  lines = [dispatcher.add_line(0, :edge), dispatcher.add_line(1, :edge)]
  busy = lines.map(line => dispatcher.attach(line, serves(_, _, _, "busy", 50us)))
  low = dispatcher.attach(dispatcher.add_line(2, :edge), serves(_, _, _, "low", 3us))
  dispatcher.raise(low)
  for tick in 0..20_000 {
    dispatcher.raise(busy[tick % 2])
    dispatcher.run_until((tick + 1) * 50us, edit diary)
  }

  for line in lines {
    expect dispatcher.line_report(line)
      == LineReport { health: :healthy, interrupts: 10_000, polls: 0, storms: 0 }
  }

  expect dispatcher.waits(low).served == 0 and dispatcher.waits(low).longest == 1s
}
