// What counts as firing too often.

import irq { Device, Dispatcher, LineReport, StormPolicy }
import ./drivers { Diary, only_looks, serves }

// Raises a device `phase` after each multiple of `period` from now on, and runs until `end`.
fn pulse_until(
  edit dispatcher: Dispatcher<Diary>,
  device: Device,
  period: Duration,
  end: Duration,
  phase: Duration = 0s,
) {
  var diary = Diary(), time = period * dispatcher.now().micros().ceil_div(period.micros()) + phase
  while time < end {
    dispatcher.run_until(time, edit diary)
    dispatcher.raise(device)
    time += period
  }

  dispatcher.run_until(end, edit diary)
}

test "a lone encoder that keeps within its limit has every pulse served at once" {
  (period, cost, pulses) = each((80us, 50us, 12_500), (40us, 10us, 25_000))
  var dispatcher = Dispatcher<Diary>.new()
  line = dispatcher.add_line(0, :edge)
  encoder = dispatcher.attach(line, serves(_, _, _, "encoder", cost))

  pulse_until(edit dispatcher, encoder, period, 1s)
  expect dispatcher.line_report(line)
    == LineReport { health: :healthy, interrupts: pulses, polls: 0, storms: 0 }
  expect dispatcher.waits(encoder).longest == 0us
}

test "a stuck sensor is paused, and the frequent encoder that has to wait for it isn't" {
  var dispatcher = Dispatcher<Diary>.new()
  (stuck, line) = (dispatcher.add_line(0, :level), dispatcher.add_line(1, :edge))
  dispatcher.raise(dispatcher.attach(stuck, only_looks(_, _, _, "stuck", 100us)))
  encoder = dispatcher.attach(line, serves(_, _, _, "encoder", 10us))

  pulse_until(edit dispatcher, encoder, 40us, 1s)
  expect dispatcher.line_report(line).storms == 0
    and dispatcher.line_report(line).health == :healthy
  expect dispatcher.line_report(stuck).storms == 42
  expect dispatcher.waits(encoder).requests == 25_000 and dispatcher.waits(encoder).served == 20_838
}

test "a lone line may fire as fast as its limit, or take four fifths of the processor" {
  (period, cost, pulses) = each((32us, 3us, 31_250), (500us, 400us, 2000))
  var dispatcher = Dispatcher<Diary>.new()
  line = dispatcher.add_line(0, :edge)
  device = dispatcher.attach(line, serves(_, _, _, "a", cost))

  pulse_until(edit dispatcher, device, period, 1s)
  expect dispatcher.line_report(line)
    == LineReport { health: :healthy, interrupts: pulses, polls: 0, storms: 0 }
}

test "a lone line that's just over its limit, or four fifths of the processor, is paused" {
  (period, cost, paused_after) = each((31us, 3us, 992us), (500us, 401us, 16_000us))
  var dispatcher = Dispatcher<Diary>.new(), diary = Diary()
  line = dispatcher.add_line(0, :edge)
  device = dispatcher.attach(line, serves(_, _, _, "a", cost))

  // The time before a line's first interrupt is in no window.
  start = period * each(0, 1, 1000)
  dispatcher.run_until(start, edit diary)
  pulse_until(edit dispatcher, device, period, start + paused_after)
  expect dispatcher.line_report(line).health == :healthy
  pulse_until(edit dispatcher, device, period, start + paused_after + 1us)
  expect dispatcher.line_report(line)
    == LineReport { health: :paused, interrupts: 32, polls: 0, storms: 1 }
}

test "a line's wait for the processor is quiet, but only if it rested first" {
  var dispatcher = Dispatcher<Diary>.new(), diary = Diary()
  line = dispatcher.add_line(0, :edge, StormPolicy { limit: 1, window: 50us })
  a = dispatcher.attach(line, serves(_, _, _, "a", 40us))
  b = dispatcher.attach(dispatcher.add_line(1, :edge, none), serves(_, _, _, "b", 20us))
  for device in [a, b] { dispatcher.raise(device) }

  has_rested = each(true, false)
  again_at = if has_rested { 41us } else { 40us }
  dispatcher.run_until(again_at, edit diary)
  dispatcher.raise(a)
  dispatcher.run_until(again_at + 1us, edit diary)
  expect dispatcher.line_report(line).health == if has_rested { :healthy } else { :paused }

  dispatcher.run_until(200us, edit diary)
  expect diary.join(", ") == if has_rested { "a 0, b 40, a 60" } else { "a 0, b 40" }
  expect dispatcher.line_report(line).storms == Int(not has_rested)
}

test "a rest during a pause doesn't end the trial after it" {
  var dispatcher = Dispatcher<Diary>.new(), diary = Diary()
  line = dispatcher.add_line(0, :level, StormPolicy { limit: 2, window: 50us, pause: 100us })
  dispatcher.raise(dispatcher.attach(line, only_looks(_, _, _, "stuck", 10us)))
  slow = dispatcher.attach(dispatcher.add_line(1, :edge, none), serves(_, _, _, "slow", 100us))
  dispatcher.run_until(110us, edit diary)
  dispatcher.raise(slow)

  dispatcher.run_until(211us, edit diary)
  expect dispatcher.line_report(line).health == :on_trial
  dispatcher.run_until(231us, edit diary)
  expect diary == ["stuck 0", "stuck 10", "slow 110", "stuck 210", "stuck 220"]
  expect dispatcher.line_report(line)
    == LineReport { health: :paused, interrupts: 4, polls: 0, storms: 2 }
}

test "an encoder that's masked at first isn't paused afterwards" {
  (limit, cost, period, unmasked_at, counts) =
    each((8, 5us, 130us, 1030us, (7693, 7686, 7)), (32, 72us, 90us, 1000us, (11_112, 11_101, 11)))
  var dispatcher = Dispatcher<Diary>.new()
  line = dispatcher.add_line(0, :edge, StormPolicy { limit })
  encoder = dispatcher.attach(line, serves(_, _, _, "encoder", cost))

  dispatcher.mask(encoder)
  pulse_until(edit dispatcher, encoder, period, unmasked_at)
  dispatcher.unmask(encoder)
  pulse_until(edit dispatcher, encoder, period, 1s)
  waits = dispatcher.waits(encoder)
  expect dispatcher.line_report(line)
    == LineReport { health: :healthy, interrupts: counts.1, polls: 0, storms: 0 }
  expect (waits.requests, waits.served, waits.merged) == counts
}

test "one extra pulse doesn't get a busy encoder paused" {
  var dispatcher = Dispatcher<Diary>.new()
  line = dispatcher.add_line(0, :edge)
  encoder = dispatcher.attach(line, serves(_, _, _, "encoder", 72us))

  pulse_until(edit dispatcher, encoder, 90us, 1000us)
  dispatcher.raise(encoder)
  pulse_until(edit dispatcher, encoder, 90us, 1s)
  expect dispatcher.line_report(line)
    == LineReport { health: :healthy, interrupts: 11_113, polls: 0, storms: 0 }
  expect dispatcher.waits(encoder).requests == 11_113 and dispatcher.waits(encoder).served == 11_113
}

test "a busy gauge's line passes its retry once the sensor beside it has let go" {
  var dispatcher = Dispatcher<Diary>.new()
  line = dispatcher.add_line(0, :level)
  sensor = dispatcher.attach(line, only_looks(_, _, _, "sensor", 1us))
  gauge = dispatcher.attach(line, serves(_, _, _, "gauge", 71us))

  dispatcher.raise(sensor)
  pulse_until(edit dispatcher, gauge, 90us, 5040us)
  dispatcher.lower(sensor)
  pulse_until(edit dispatcher, gauge, 90us, 1s)
  expect dispatcher.line_report(line)
    == LineReport { health: :healthy, interrupts: 10_896, polls: 35, storms: 1 }
  expect dispatcher.waits(gauge).merged == 188
}

test "an encoder that's near its limit isn't paused for waiting out a stuck sensor's retries" {
  (sensor_cost, limit, period, phase, storms, counts) =
    each((29us, 32, 32us, 10us, 48, (31_250, 31_222)), (50us, 13, 80us, 0us, 47, (12_500, 12_480)))
  var dispatcher = Dispatcher<Diary>.new()
  stuck = dispatcher.add_line(0, :level)
  line = dispatcher.add_line(1, :edge, StormPolicy { limit })
  dispatcher.raise(dispatcher.attach(stuck, only_looks(_, _, _, "stuck", sensor_cost)))
  encoder = dispatcher.attach(line, serves(_, _, _, "encoder", 3us))

  pulse_until(edit dispatcher, encoder, period, 1s, phase)
  expect dispatcher.line_report(line).storms == 0
  expect dispatcher.line_report(stuck).storms == storms
  expect (dispatcher.waits(encoder).requests, dispatcher.waits(encoder).served) == counts
}

// Raises a lone line, with a limit of 2 and a 40us handler, at these times. Returns its calls and
// its report just after the last.
fn after_pulses(times: [Duration]) -> (Text, LineReport) {
  var dispatcher = Dispatcher<Diary>.new(), diary = Diary()
  line = dispatcher.add_line(0, :edge, StormPolicy { limit: 2 })
  device = dispatcher.attach(line, serves(_, _, _, "a", 40us))
  for time in times {
    dispatcher.run_until(time, edit diary)
    expect dispatcher.line_report(line).health == :healthy
    dispatcher.raise(device)
  }

  dispatcher.run_until(dispatcher.now() + 1us, edit diary)
  (diary.join(", "), dispatcher.line_report(line))
}

test "a window has no spare without both a delayed interrupt and a long enough gap" {
  paused = LineReport { health: :paused, interrupts: 2, polls: 0, storms: 1 }
  expect after_pulses([0us, 50us, 100us]) == ("a 0, a 50", paused)
  expect after_pulses([0us, 10us, each(85us, 89us)]) == ("a 0, a 40", paused)
}

test "the interrupt after a spare has to end the window" {
  expect after_pulses([0us, 10us, 90us, 200us])
    == ("a 0, a 40, a 90", LineReport { health: :paused, interrupts: 3, polls: 0, storms: 1 })
  expect after_pulses([0us, 10us, 90us, 1000us])
    == (
      "a 0, a 40, a 90, a 1000",
      LineReport { health: :healthy, interrupts: 4, polls: 0, storms: 0 },
    )
}

test "a level that falls and rises as its interrupt starts isn't delayed, and so earns no spare" {
  var dispatcher = Dispatcher<Diary>.new(), diary = Diary()
  line = dispatcher.add_line(0, :level, StormPolicy { limit: 2 })
  device = dispatcher.attach(line, serves(_, _, _, "a", 40us))
  for time in [0us, 10us] {
    dispatcher.run_until(time, edit diary)
    dispatcher.raise(device)
  }

  has_break = each(false, true)
  dispatcher.run_until(40us, edit diary)
  if has_break {
    dispatcher.lower(device)
    dispatcher.raise(device)
  }

  dispatcher.run_until(90us, edit diary)
  dispatcher.raise(device)
  dispatcher.run_until(91us, edit diary)
  expect diary.join(", ") == if has_break { "a 0, a 40" } else { "a 0, a 40, a 90" }
  expect dispatcher.line_report(line).storms == Int(has_break)
  expect dispatcher.line_report(line).health == if has_break { :paused } else { :healthy }
}
