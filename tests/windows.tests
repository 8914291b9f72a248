// What counts as firing too often.

import irq { Device, Dispatcher, LineReport, StormPolicy }
import ./drivers { Diary, only_looks, serves }

// Raises a device at each multiple of `period` from now on, and runs until `end`.
fn pulse_until(
  edit dispatcher: Dispatcher<Diary>,
  device: Device,
  period: Duration,
  end: Duration,
) {
  var diary = Diary(), time = period * dispatcher.now().micros().ceil_div(period.micros())
  while time < end {
    dispatcher.run_until(time, edit diary)
    dispatcher.raise(device)
    time += period
  }

  dispatcher.run_until(end, edit diary)
}

test "a lone encoder that keeps within its limit has every pulse served at once" {
  (period, cost, pulses) = each((80us, 50us, 12_500), (40us, 10us, 25_000))
  var dispatcher = Dispatcher<Diary>.new()
  line = dispatcher.add_line(0, :edge)
  encoder = dispatcher.attach(line, serves(_, _, _, "encoder", cost))

  pulse_until(edit dispatcher, encoder, period, 1s)
  expect dispatcher.line_report(line)
    == LineReport { health: :healthy, interrupts: pulses, polls: 0, storms: 0 }
  expect dispatcher.waits(encoder).longest == 0us
}

test "a stuck sensor is paused, and the frequent encoder that has to wait for it isn't" {
  var dispatcher = Dispatcher<Diary>.new()
  (stuck, line) = (dispatcher.add_line(0, :level), dispatcher.add_line(1, :edge))
  dispatcher.raise(dispatcher.attach(stuck, only_looks(_, _, _, "stuck", 100us)))
  encoder = dispatcher.attach(line, serves(_, _, _, "encoder", 10us))

  pulse_until(edit dispatcher, encoder, 40us, 1s)
  expect dispatcher.line_report(line).storms == 0
    and dispatcher.line_report(line).health == :healthy
  expect dispatcher.line_report(stuck).storms == 42
  expect dispatcher.waits(encoder).requests == 25_000 and dispatcher.waits(encoder).served == 20_838
}

test "a lone line may fire as fast as its limit, or take four fifths of the processor" {
  (period, cost, pulses) = each((32us, 3us, 31_250), (500us, 400us, 2000))
  var dispatcher = Dispatcher<Diary>.new()
  line = dispatcher.add_line(0, :edge)
  device = dispatcher.attach(line, serves(_, _, _, "a", cost))

  pulse_until(edit dispatcher, device, period, 1s)
  expect dispatcher.line_report(line)
    == LineReport { health: :healthy, interrupts: pulses, polls: 0, storms: 0 }
}

test "one that's a little faster or takes a little more is paused, whenever it begins" {
  (period, cost, paused_after) = each((31us, 3us, 992us), (500us, 401us, 16_000us))
  var dispatcher = Dispatcher<Diary>.new(), diary = Diary()
  line = dispatcher.add_line(0, :edge)
  device = dispatcher.attach(line, serves(_, _, _, "a", cost))

  // The time before a line's first interrupt is in no window.
  start = period * each(0, 1, 1000)
  dispatcher.run_until(start, edit diary)
  pulse_until(edit dispatcher, device, period, start + paused_after)
  expect dispatcher.line_report(line).health == :healthy
  pulse_until(edit dispatcher, device, period, start + paused_after + 1us)
  expect dispatcher.line_report(line)
    == LineReport { health: :paused, interrupts: 32, polls: 0, storms: 1 }
}

test "a line's wait for the processor is quiet, but only if it rested first" {
  var dispatcher = Dispatcher<Diary>.new(), diary = Diary()
  line = dispatcher.add_line(0, :edge, StormPolicy { limit: 1, window: 50us })
  a = dispatcher.attach(line, serves(_, _, _, "a", 40us))
  b = dispatcher.attach(dispatcher.add_line(1, :edge, none), serves(_, _, _, "b", 20us))
  for device in [a, b] { dispatcher.raise(device) }

  has_rested = each(true, false)
  again_at = if has_rested { 41us } else { 40us }
  dispatcher.run_until(again_at, edit diary)
  dispatcher.raise(a)
  dispatcher.run_until(again_at + 1us, edit diary)
  expect dispatcher.line_report(line).health == if has_rested { :healthy } else { :paused }

  dispatcher.run_until(200us, edit diary)
  expect diary.join(", ") == if has_rested { "a 0, b 40, a 60" } else { "a 0, b 40" }
  expect dispatcher.line_report(line).storms == Int(not has_rested)
}

test "a rest during a pause doesn't end the trial after it" {
  var dispatcher = Dispatcher<Diary>.new(), diary = Diary()
  line = dispatcher.add_line(0, :level, StormPolicy { limit: 2, window: 50us, pause: 100us })
  dispatcher.raise(dispatcher.attach(line, only_looks(_, _, _, "stuck", 10us)))
  slow = dispatcher.attach(dispatcher.add_line(1, :edge, none), serves(_, _, _, "slow", 100us))
  dispatcher.run_until(110us, edit diary)
  dispatcher.raise(slow)

  dispatcher.run_until(211us, edit diary)
  expect dispatcher.line_report(line).health == :on_trial
  dispatcher.run_until(231us, edit diary)
  expect diary == ["stuck 0", "stuck 10", "slow 110", "stuck 210", "stuck 220"]
  expect dispatcher.line_report(line)
    == LineReport { health: :paused, interrupts: 4, polls: 0, storms: 2 }
}
