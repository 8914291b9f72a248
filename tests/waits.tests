// What counts toward the longest wait of a level device that its handler leaves high.

import irq { Dispatcher, Waits }
import ./drivers { Diary, only_looks }

fn served_at_once(longest: Duration) -> Waits {
  Waits { requests: 1, served: 1, merged: 0, withdrawn: 0, is_waiting: false, mean: 0us, longest }
}

test "a device that's left high and then starved is waiting again, until it's lowered" {
  var dispatcher = Dispatcher<Diary>.new(), diary = Diary()
  hog = dispatcher.attach(dispatcher.add_line(0, :level, none), only_looks(_, _, _, "hog", 8us))
  starved = dispatcher.attach(dispatcher.add_line(1, :level), only_looks(_, _, _, "starved", 5us))
  dispatcher.raise(starved)
  dispatcher.run_until(1us, edit diary)
  dispatcher.raise(hog)

  (lowered_at, longest) = each((1s, 999_995us), (300us, 295us), (6us, 1us), (5us, 0us), (3us, 0us))
  dispatcher.run_until(lowered_at, edit diary)
  expect dispatcher.waits(starved) == served_at_once(longest)
  dispatcher.lower(starved)
  dispatcher.run_until(1s, edit diary)
  expect dispatcher.waits(starved) == served_at_once(longest)
}

test "a stuck sensor waits from each poll to the next" {
  var dispatcher = Dispatcher<Diary>.new(), diary = Diary()
  sensor = dispatcher.attach(dispatcher.add_line(0, :level), only_looks(_, _, _, "stuck", 8us))
  dispatcher.raise(sensor)
  dispatcher.run_until(10ms, edit diary)
  expect dispatcher.waits(sensor) == served_at_once(longest: 500us)
}

test "raising a device that's left high doesn't restart its wait, except for the mean" {
  var dispatcher = Dispatcher<Diary>.new(), diary = Diary()
  sensor = dispatcher.attach(dispatcher.add_line(0, :level), only_looks(_, _, _, "stuck", 8us))
  dispatcher.raise(sensor)

  // It's paused at 256us, and first polled at 756us.
  dispatcher.run_until(656us, edit diary)
  dispatcher.raise(sensor)
  dispatcher.run_until(800us, edit diary)
  expect dispatcher.waits(sensor)
    == Waits { ..served_at_once(500us), requests: 2, served: 2, mean: 50us }
}
