import irq { Dispatcher, StormPolicy }
import ./drivers { Diary, only_looks, serves }

const policy = StormPolicy { limit: 1, window: 50us, pause: 100us, poll_interval: 30us }

test "a healthy device is polled while its neighbor keeps the line paused" {
  var dispatcher = Dispatcher<Diary>.new(), diary = Diary()
  line = dispatcher.add_line(0, :level, policy)
  dispatcher.raise(dispatcher.attach(line, only_looks(_, _, _, "stuck", 5us)))
  healthy = dispatcher.attach(line, serves(_, _, _, "healthy", 5us))

  dispatcher.run_until(60us, edit diary)
  dispatcher.raise(healthy)
  dispatcher.run_until(120us, edit diary)
  expect diary.join(", ")
    == "stuck 0, (healthy 5), poll stuck 40, (poll healthy 45), "
      + "poll stuck 80, poll healthy 85, stuck 110, (healthy 115)"

  expect dispatcher.waits(healthy).longest == 25us and dispatcher.line_report(line).polls == 2
}

test "a poll leaves the remembered edge to be delivered after the pause" {
  var dispatcher = Dispatcher<Diary>.new(), diary = Diary()
  device = dispatcher.attach(dispatcher.add_line(0, :edge, policy), serves(_, _, _, "a", 10us))
  dispatcher.raise(device)
  dispatcher.run_until(5us, edit diary)
  dispatcher.raise(device)
  dispatcher.run_until(1s, edit diary)
  expect diary == ["a 0", "poll a 40", "(poll a 80)", "(a 110)"]
}

test "a driver's mask stops polls, and outlasts the pause" {
  var dispatcher = Dispatcher<Diary>.new(), diary = Diary()
  device = dispatcher.attach(dispatcher.add_line(0, :level, policy), only_looks(_, _, _, "a", 10us))
  dispatcher.raise(device)
  dispatcher.run_until(20us, edit diary)
  dispatcher.mask(device)
  dispatcher.run_until(500us, edit diary)
  dispatcher.unmask(device)
  dispatcher.run_until(505us, edit diary)
  expect diary == ["a 0", "a 500"]
}

test "a driver can't end a pause by unmasking" {
  var dispatcher = Dispatcher<Diary>.new(), diary = Diary()
  device = dispatcher.attach(dispatcher.add_line(0, :level, policy), only_looks(_, _, _, "a", 10us))
  dispatcher.raise(device)
  dispatcher.run_until(20us, edit diary)
  dispatcher.mask(device)
  dispatcher.run_until(60us, edit diary)
  dispatcher.unmask(device)
  dispatcher.run_until(115us, edit diary)
  expect diary == ["a 0", "poll a 60", "poll a 100", "a 110"]
}
