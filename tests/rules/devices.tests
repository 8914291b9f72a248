// No request of a device goes unserved or unmeasured, in any random machine.
//
// The tests in this folder check the rules in NOTES.md from the drivers' side. They say what must
// never happen to a user, without knowing how the dispatcher chooses, so they don't share the plain
// model's beliefs.

import ../generators { any_scenario }
import ../rig { play, play_and_settle }
import ../scenarios { Action }

test "no edge is lost, and no scheduled bottom half is forgotten" (seed: u64) {
  scenario = any_scenario(seed)
  var owed = Set<Action>()
  for entry in play_and_settle(scenario).1.log {
    match entry {
      :acted(_, :raise(device)) if scenario.line_of(device).trigger == :edge =>
        _ = owed.add(:raise(device))
      :acted(_, :schedule(work)) => _ = owed.add(:schedule(work))
      :acted(_, _) | :reported(_, _, _) | :responded(_, _) => {}

      // A poll isn't enough, since the edge itself has to be delivered.
      :handled(_, device, _, is_poll, _) => if not is_poll { _ = owed.swap_remove(:raise(device)) }
      :worked(_, work, _) => { expect owed.swap_remove(:schedule(work)) }
    }
  }

  expect owed.is_empty()
}

test "a level device is served for as long as it asks, and is always told that it's asking" (
  seed: u64,
) {
  scenario = any_scenario(seed)
  var high = Set<Int>()
  for entry in play_and_settle(scenario).1.log {
    match entry {
      :acted(_, :raise(device)) if scenario.line_of(device).trigger == :level =>
        _ = high.add(device)
      :acted(_, :lower(device)) => _ = high.swap_remove(device)
      :handled(_, device, is_asking, _, _) if scenario.line_of(device).trigger == :level => {
        expect is_asking == high.has(device)
      }
      else => {}
    }
  }

  // While the rig settles, only a call of its own handler lowers a device.
  expect high.is_empty()
}

test "a device's longest wait is the longest that it has wanted its handler and gone without" (
  seed: u64,
) {
  scenario = any_scenario(seed)
  log = play(scenario).1.log
  for device in 0..scenario.devices.size {
    is_level = scenario.line_of(device).trigger == :level
    var now = 0, longest = 0, wanted_since: Int? = none
    for entry in log {
      if entry is :acted(time, _) | :handled(time, _, _, _, _) { now = time }
      if wanted_since is some(since) { longest = max(longest, now - since) }
      match entry {
        :acted(_, :raise(which)) if which == device =>
          wanted_since = min(wanted_since else now, now)
        :acted(_, :lower(which)) if which == device and is_level => wanted_since = none
        :handled(_, which, is_asking, _, cost) if which == device => wanted_since = if is_level
            and is_asking {
          now + cost
        } else {
          none
        }
        :reported(devices, _, _) if device < devices.size => {
          expect devices[device].longest == longest * 1us
        }
        else => {}
      }
    }
  }
}

test "nothing starts while a handler is running" (seed: u64) {
  var free_at = 0
  for entry in play(any_scenario(seed)).1.log {
    if entry is :worked(time, _, _) { expect time >= free_at }
    :handled(time, _, _, _, cost) = entry else continue
    expect time >= free_at
    free_at = time + cost
  }
}
