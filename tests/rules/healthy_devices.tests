// Failed sensors only keep a healthy device waiting so long, and don't get its line paused.

import irq { BottomHalf, Call, Cost, Cpu, Dispatcher, LineNumber, Share, StormPolicy, Trigger }
import random

// A level sensor stays high, and an edge sensor fires again while it's being handled.
fn failing(edit _calls: Int, edit cpu: Cpu, call: Call, cost: Cost) -> Cost {
  cpu.raise(call.device)
  cost
}

fn healthy(edit calls: Int, edit cpu: Cpu, call: Call) -> Cost {
  calls += Int(call.is_asking)
  cpu.lower(call.device)
  2us
}

type SensorCost = Int where 1 <= it <= 200

test "a failing sensor starves neither its neighbor nor another line" (
  sensor_line: LineNumber,
  trigger: Trigger,
  sensor_cost: SensorCost,
  offset: u8,
) {
  var dispatcher = Dispatcher<Int>.new(), calls = 0
  policy = StormPolicy {}
  line = dispatcher.add_line(sensor_line, trigger, policy)
  sensor = dispatcher.attach(line, failing(_, _, _, sensor_cost * 1us))
  neighbor = dispatcher.attach(line, healthy)
  other =
    dispatcher.attach(dispatcher.add_line(if sensor_line == 63 { 0 } else { 63 }, :edge), healthy)

  // Until the storm is noticed, the sensor can take `limit` passes in a row.
  pass = sensor_cost * 1us + 2us
  dispatcher.raise(sensor)
  dispatcher.run_until(pass * policy.limit + 1us, edit calls)
  expect dispatcher.line_report(line).health == :paused

  for _ in 0..100 {
    dispatcher.raise(neighbor)
    dispatcher.raise(other)
    dispatcher.run_until(dispatcher.now() + 1500us + Int(offset) * 1us, edit calls)
  }

  expect calls == 200
  expect dispatcher.waits(other).longest <= pass
  expect dispatcher.waits(neighbor).longest <= policy.poll_interval + pass + 2us

  // It has been retried all along, and has failed each time.
  expect dispatcher.line_report(line).storms >= 5
}

fn never_done(edit _calls: Int, edit cpu: Cpu, work: BottomHalf, cost: Cost) -> Cost {
  cpu.schedule(work)
  cost
}

// The proofs say who goes next, and this says how long that makes anyone wait.
test "storms and endless bottom halves together only keep a healthy device waiting so long" (
  seed: u64,
) {
  var rng = random.new(seed), calls = 0
  share = Share { patience: rng.between(1, 60) * 1us, slice: rng.between(1, 30) * 1us }
  policy = StormPolicy {
    limit: rng.between(1, 5),
    window: rng.between(1, 100) * 1us,
    pause: rng.between(1, 400) * 1us,
    poll_interval: rng.between(1, 100) * 1us,
  }

  var dispatcher = Dispatcher<Int>.new(share)
  (sensor_cost, storm_count) = (rng.between(1, 20) * 1us, rng.between(1, 6))
  lines = List.filled_by(storm_count, at => {
    dispatcher.add_line(at * 12, if rng.chance(0.5) { :edge } else { :level }, policy)
  })

  for line in lines {
    dispatcher.raise(dispatcher.attach(line, failing(_, _, _, sensor_cost)))
  }

  neighbors = lines.map(line => dispatcher.attach(line, healthy))
  other = dispatcher.attach(dispatcher.add_line(63, :edge, none), healthy)
  dispatcher.schedule(dispatcher.add_bottom_half(never_done(_, _, _, rng.between(1, 50) * 1us)))

  // The longest that some passes can take, with the bottom halves' slices between them.
  pass = sensor_cost + 2us
  turn = pass + share.slice
  round = turn * (storm_count + 1) + 2us + share.slice

  // A neighbor may wait a round for the retry that pauses its line, and another for the poll.
  longest_wait = round + policy.poll_interval + round
  dispatcher.run_until(round * (policy.limit + 1) * 2 * storm_count, edit calls)
  expect lines.all(line => dispatcher.line_report(line).health != :healthy)

  for _ in 0..20 {
    for device in neighbors + [other] { dispatcher.raise(device) }
    dispatcher.run_until(dispatcher.now() + longest_wait + rng.between(1, 50) * 1us, edit calls)
  }

  expect calls == 20 * (storm_count + 1)
  expect dispatcher.waits(other).longest <= turn + share.slice
  for device in neighbors { expect dispatcher.waits(device).longest <= longest_wait }
}

fn notes_its_end(edit ends_at: Int, edit cpu: Cpu, call: Call, cost: Cost) -> Cost {
  cpu.lower(call.device)
  ends_at = (cpu.now + cost).micros()
  cost
}

test "a line isn't paused for asking again early, if other lines then keep it to its limit" (
  seed: u64,
  trigger: Trigger,
) {
  var dispatcher = Dispatcher<Int>.new(), rng = random.new(seed), ends_at = 0
  (limit, cost, least_wait) = (rng.between(1, 5), rng.between(1, 20), rng.between(5, 20))
  policy = StormPolicy { limit, window: limit * (cost + least_wait) * 1us }
  line = dispatcher.add_line(rng.below(6) * 10 + 5, trigger, policy)
  encoder = dispatcher.attach(line, notes_its_end(_, _, _, cost * 1us))

  // One of the failed sensors is never paused, so each of the encoder's passes is followed by one
  // of theirs.
  short = StormPolicy { limit: rng.between(1, 5), pause: 200us, poll_interval: 50us }
  for number in [63] + rng.sample([0, 20, 40, 60], rng.below(4)) {
    storm: StormPolicy? = if number == 63 { none } else { short }
    stuck = dispatcher.add_line(number, :level, storm)
    sensor = dispatcher.attach(stuck, failing(_, _, _, (least_wait + rng.below(3)) * 1us))
    dispatcher.raise(sensor)
  }

  for time in 0..3000 {
    dispatcher.run_until(time * 1us, edit ends_at)
    if time == ends_at + 1 { dispatcher.raise(encoder) }
  }

  expect dispatcher.line_report(line).storms == 0
  expect dispatcher.line_report(line).interrupts > 3 * limit
}
