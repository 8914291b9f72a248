// A large press, written as any caller of the package would write it. It has 48 lines and 120
// devices, and three of its sensors fail for the middle half of the run.

import irq { BottomHalf, Call, Cost, Cpu, Device, Dispatcher, Line, Waits }
import random { Rng }

const line_count = 48
const device_count = 120
const most_devices_on_a_line = 4
const task_count = 16

// The encoders have the first lines to themselves.
const encoder_count = 4
const encoder_period = 80us

// Each sensor is the first device on its line. The first two stick, and the last chatters.
const sensor_lines = [5, 21, 12]
const chatter_period = 5us

// What it takes a handler to see that its device has nothing new.
const glance = 1us

// What the drivers share.
type Plant { rng: Rng, tasks: List<BottomHalf>, pulses: Int = 0 }

fn on_encoder(edit plant: Plant, edit _cpu: Cpu, _call: Call) -> Cost {
  plant.pulses += 1
  3us
}

fn on_request(edit plant: Plant, edit cpu: Cpu, call: Call, cost: Cost) -> Cost {
  if not call.is_asking { return glance }
  cpu.lower(call.device)
  if plant.rng.below(20) == 0 { cpu.schedule(plant.tasks[plant.rng.below(task_count)]) }
  cost
}

// Nothing that its driver can do makes a failed sensor let go.
fn on_sensor(edit _plant: Plant, edit _cpu: Cpu, call: Call, cost: Cost) -> Cost {
  if call.is_asking { cost } else { glance }
}

fn perform(edit _plant: Plant, edit _cpu: Cpu, _work: BottomHalf, cost: Cost) -> Cost { cost }

type Source { device: Device, period: Duration, next_at: Duration }

fn is_sooner(a: Source, b: Source) -> Bool { a.next_at < b.next_at }

// The hardware's events are kept apart by how often they come, so that the frequent ones don't go
// through the heap.
pub type LargePress {
  dispatcher: Dispatcher<Plant>,
  plant: Plant,
  rng: Rng,
  lines: List<Line>,
  devices: List<Device>,
  encoders: List<Source>,
  others: Heap<Source>,
  stuck: List<Device>,
  chatter: Source,
  fault_edges: Deque<Duration>,  // When the sensors fail, and then when they're mended.
  checksum: u64 = 0,
}

const never_again = Duration.from_seconds(Int.max_value())

fn devices_per_line(edit rng: Rng) -> List<Int> {
  var counts = List.filled_by(line_count, number => if sensor_lines.has(number) { 2 } else { 1 })
  while counts.sum() < device_count {
    number = rng.between(encoder_count, line_count - 1)
    if counts[number] < most_devices_on_a_line { counts[number] += 1 }
  }

  counts
}

pub fn LargePress.new(length: Duration) -> LargePress {
  var dispatcher = Dispatcher<Plant>.new(), rng = random.new(1814)
  var lines = List<Line>(), devices = List<Device>(), stuck = List<Device>()
  var encoders = List<Source>(), others = Heap<Source>(), chattering: Device? = none
  tasks = List.filled_by(task_count, _ => {
    dispatcher.add_bottom_half(perform(_, _, _, rng.between(50, 3000) * 1us))
  })

  for number, count in devices_per_line(edit rng) {
    is_level = number >= encoder_count and (number % 2 == 1 or number >= line_count - 4)
    line = dispatcher.add_line(number, if is_level { :level } else { :edge })
    lines.push(line)
    for position in 0..count {
      cost = rng.between(2, 20) * 1us
      if number < encoder_count {
        device = dispatcher.attach(line, on_encoder)
        encoders.push(Source { device, period: encoder_period, next_at: number * 20us })
        devices.push(device)
      } else if position == 0 and sensor_lines.has(number) {
        device = dispatcher.attach(line, on_sensor(_, _, _, cost))
        if is_level { stuck.push(device) } else { chattering = device }
        devices.push(device)
      } else {
        device = dispatcher.attach(line, on_request(_, _, _, cost))
        period = rng.between(2, 250) * 1ms
        others.push(Source { device, period, next_at: period }, is_sooner)
        devices.push(device)
      }
    }
  }

  var fault_edges = Deque<Duration>()
  for quarter in [1, 3] { fault_edges.push_back(length / 4 * quarter) }
  LargePress {
    dispatcher,
    plant: Plant { rng: random.new(1843), tasks },
    rng,
    lines,
    devices,
    encoders,
    others,
    stuck,
    chatter: Source {
      device: chattering else panic("one sensor is on an edge line"),
      period: chatter_period,
      next_at: never_again,
    },
    fault_edges,
  }
}

pub fn LargePress.run_until(edit self, end: Duration) {
  while @fault_edges.first() is some(edge) and edge < end {
    @run_devices_until(edge)
    _ = @fault_edges.pop_front()
    has_failed = not @fault_edges.is_empty()
    @chatter.next_at = if has_failed { edge } else { never_again }
    for sensor in @stuck {
      if has_failed { @dispatcher.raise(sensor) } else { @dispatcher.lower(sensor) }
    }
  }

  @run_devices_until(end)
}

fn LargePress.run_devices_until(edit self, end: Duration) {
  loop {
    Source { device, period, next_at } = @others.peek() else panic("the press has devices")
    @run_encoders_until(min(next_at, end))
    if next_at >= end { return }
    @dispatcher.raise(device)
    next = Source { device, period, next_at: next_at + jittered(edit @rng, period) }
    _ = @others.replace_first(next, is_sooner)
  }
}

fn LargePress.run_encoders_until(edit self, end: Duration) {
  loop {
    at = @encoders.find_min_by(encoder => encoder.next_at) else panic("the press has encoders")
    Source { device, next_at, .. } = @encoders[at]
    @run_chatter_until(min(next_at, end))
    if next_at >= end { return }
    @dispatcher.raise(device)
    @encoders[at].next_at = next_at + jittered(edit @rng, encoder_period)
  }
}

fn LargePress.run_chatter_until(edit self, end: Duration) {
  while @chatter.next_at < end {
    @dispatcher.run_until(@chatter.next_at, edit @plant)
    @dispatcher.raise(@chatter.device)
    @chatter.next_at += @chatter.period
  }

  @dispatcher.run_until(end, edit @plant)
}

fn jittered(edit rng: Rng, period: Duration) -> Duration {
  jitter = period.micros() / 20
  period + rng.between(-jitter, jitter) * 1us
}

// Reads every report, and mixes each of its numbers into the checksum.
pub fn LargePress.read_reports(edit self) {
  for device in @devices { mix_waits(edit @checksum, @dispatcher.waits(device)) }
  for task in @plant.tasks {
    mix_waits(edit @checksum, @dispatcher.bottom_half_waits(task))
  }

  for line in @lines {
    report = @dispatcher.line_report(line)
    mix(edit @checksum, [Int(report.health), report.interrupts, report.polls, report.storms])
  }
}

fn mix_waits(edit checksum: u64, waits: Waits) {
  mix(edit checksum, [waits.requests, waits.served, waits.merged, waits.withdrawn])
  mix(edit checksum, [Int(waits.is_waiting), waits.mean?.micros() else -1, waits.longest.micros()])
}

fn mix(edit checksum: u64, numbers: [Int]) {
  for number in numbers { checksum = (checksum ^ u64.wrap(number)) *% 0x100_0000_01b3 }
}

pub fn LargePress.summary(self) -> Text {
  reports = @lines.map(line => @dispatcher.line_report(line))
  waits = @devices.map(device => @dispatcher.waits(device))
  rows = [
    ("requests", waits.sum(device => device.requests)),
    ("interrupts", reports.sum(line => line.interrupts)),
    ("polls", reports.sum(line => line.polls)),
    ("storms", reports.sum(line => line.storms)),
    ("encoder pulses", @plant.pulses),
    ("bottom halves", @plant.tasks.sum(task => @dispatcher.bottom_half_waits(task).served)),
    ("longest wait in us", waits.map(device => device.longest.micros()).max() else 0),
  ]
  rows.map(((title, count)) => "{title}: {count.with_commas()}\n").join("")
    + "checksum of every report: {@checksum}"
}
