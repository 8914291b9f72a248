import irq { Device, Dispatcher, Line, LineReport, StormPolicy }
import ./drivers { Diary, only_looks, serves }

const policy = StormPolicy { limit: 1, window: 50us, pause: 100us, poll_interval: 30us }

test "a healthy device is polled while its neighbor keeps the line paused" {
  var dispatcher = Dispatcher<Diary>.new(), diary = Diary()
  line = dispatcher.add_line(0, :level, policy)
  dispatcher.raise(dispatcher.attach(line, only_looks(_, _, _, "stuck", 5us)))
  healthy = dispatcher.attach(line, serves(_, _, _, "healthy", 5us))

  dispatcher.run_until(60us, edit diary)
  dispatcher.raise(healthy)
  dispatcher.run_until(120us, edit diary)
  expect diary.join(", ")
    == "stuck 0, (healthy 5), poll stuck 40, (poll healthy 45), "
      + "poll stuck 80, poll healthy 85, stuck 110, (healthy 115)"

  expect dispatcher.waits(healthy).longest == 25us and dispatcher.line_report(line).polls == 2
}

test "a poll leaves the remembered edge to be delivered after the pause" {
  var dispatcher = Dispatcher<Diary>.new(), diary = Diary()
  device = dispatcher.attach(dispatcher.add_line(0, :edge, policy), serves(_, _, _, "a", 10us))
  dispatcher.raise(device)
  dispatcher.run_until(5us, edit diary)
  dispatcher.raise(device)
  dispatcher.run_until(1s, edit diary)
  expect diary == ["a 0", "poll a 40", "(poll a 80)", "(a 110)"]
}

test "a driver's mask stops polls, and outlasts the pause" {
  var dispatcher = Dispatcher<Diary>.new(), diary = Diary()
  device = dispatcher.attach(dispatcher.add_line(0, :level, policy), only_looks(_, _, _, "a", 10us))
  dispatcher.raise(device)
  dispatcher.run_until(20us, edit diary)
  dispatcher.mask(device)
  dispatcher.run_until(500us, edit diary)
  dispatcher.unmask(device)
  dispatcher.run_until(505us, edit diary)
  expect diary == ["a 0", "a 500"]
}

test "a driver can't end a pause by unmasking" {
  var dispatcher = Dispatcher<Diary>.new(), diary = Diary()
  device = dispatcher.attach(dispatcher.add_line(0, :level, policy), only_looks(_, _, _, "a", 10us))
  dispatcher.raise(device)
  dispatcher.run_until(20us, edit diary)
  dispatcher.mask(device)
  dispatcher.run_until(60us, edit diary)
  dispatcher.unmask(device)
  dispatcher.run_until(115us, edit diary)
  expect diary == ["a 0", "poll a 60", "poll a 100", "a 110"]
}

// Adds a stuck line that's paused from 40us to 140us, and is polled from 130us to 170us.
fn add_line_with_late_poll(edit dispatcher: Dispatcher<Diary>) -> (Line, Device) {
  line = dispatcher.add_line(0, :level, StormPolicy { ..policy, poll_interval: 90us })
  sensor = dispatcher.attach(line, only_looks(_, _, _, "a", 40us))
  dispatcher.raise(sensor)
  (line, sensor)
}

test "a poll that outlasts the pause holds up the retry" {
  var dispatcher = Dispatcher<Diary>.new(), diary = Diary()
  (line, _) = add_line_with_late_poll(edit dispatcher)
  dispatcher.run_until(211us, edit diary)
  expect diary == ["a 0", "poll a 130", "a 170"]
  expect dispatcher.line_report(line)
    == LineReport { health: :paused, interrupts: 2, polls: 1, storms: 2 }
}

test "a trial's window starts when the pause's time is up, even if a poll is still running" {
  var dispatcher = Dispatcher<Diary>.new(), diary = Diary()
  (line, sensor) = add_line_with_late_poll(edit dispatcher)
  dispatcher.run_until(135us, edit diary)
  dispatcher.lower(sensor)
  dispatcher.run_until(189us, edit diary)
  expect dispatcher.line_report(line).health == :on_trial
  dispatcher.run_until(190us, edit diary)
  expect dispatcher.line_report(line).health == :healthy
}

test "a line whose pause is shorter than its poll interval is never polled" {
  var dispatcher = Dispatcher<Diary>.new(), diary = Diary()
  line = dispatcher.add_line(0, :level, StormPolicy { pause: 400us })
  sensor = dispatcher.attach(line, only_looks(_, _, _, "stuck", 8us))
  dispatcher.raise(sensor)
  dispatcher.run_until(1ms, edit diary)
  expect dispatcher.line_report(line)
    == LineReport { health: :paused, interrupts: 64, polls: 0, storms: 2 }
  expect dispatcher.waits(sensor).longest == 400us
}
