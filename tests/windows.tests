// What counts as firing too often.

import irq { Device, Dispatcher, LineReport }
import ./drivers { Diary, only_looks, serves }

// Raises a device at each multiple of `period` from now on, and runs until `end`.
fn pulse_until(
  edit dispatcher: Dispatcher<Diary>,
  device: Device,
  period: Duration,
  end: Duration,
) {
  var diary = Diary(), time = period * dispatcher.now().micros().ceil_div(period.micros())
  while time < end {
    dispatcher.run_until(time, edit diary)
    dispatcher.raise(device)
    time += period
  }

  dispatcher.run_until(end, edit diary)
}

test "a lone encoder that keeps within its limit has every pulse served at once" {
  (period, cost, pulses) = each((80us, 50us, 12_500), (40us, 10us, 25_000))
  var dispatcher = Dispatcher<Diary>.new()
  line = dispatcher.add_line(0, :edge)
  encoder = dispatcher.attach(line, serves(_, _, _, "encoder", cost))

  pulse_until(edit dispatcher, encoder, period, 1s)
  expect dispatcher.line_report(line)
    == LineReport { health: :healthy, interrupts: pulses, polls: 0, storms: 0 }
  expect dispatcher.waits(encoder).longest == 0us
}

test "a stuck sensor is paused, and the frequent encoder that has to wait for it isn't" {
  var dispatcher = Dispatcher<Diary>.new()
  (stuck, line) = (dispatcher.add_line(0, :level), dispatcher.add_line(1, :edge))
  dispatcher.raise(dispatcher.attach(stuck, only_looks(_, _, _, "stuck", 100us)))
  encoder = dispatcher.attach(line, serves(_, _, _, "encoder", 10us))

  pulse_until(edit dispatcher, encoder, 40us, 1s)
  expect dispatcher.line_report(line).storms == 0
    and dispatcher.line_report(line).health == :healthy
  expect dispatcher.line_report(stuck).storms == 42
  expect dispatcher.waits(encoder).requests == 25_000 and dispatcher.waits(encoder).served == 20_838
}
