// The devices, how they're wired to the controller's lines, and how long each has waited.

import ./controller { Controller }
import ./lines { LineNumber, LineSet, line_count }
import ./waits { WaitMeter, Waits }

// An edge line is served once for each pulse, or for several that merge. A level line is served
// again and again until all of its devices have stopped asking.
pub type Trigger = edge | level

// A device on a line. Use it only with the dispatcher that it came from.
pub type Device { pub readonly index: Size }

Device is Equal

// A `Device?` in one word instead of two, which is also quicker to copy and to test.
internal type Link { index: LinkIndex = -1 }

type LinkIndex = Int where -1 <= it <= 1 << 56

internal fn Link.empty() -> Link { Link {} }

internal fn Link.to(device: Device) -> Link { Link { index: device.index } }

internal fn Link.device(self) -> Device? {
  if @index < 0 { none } else { Device { index: @index } }
}

type Wire {
  first: Device = Device { index: 0 },  // This means nothing until `last` is set.
  last: Link = Link {},
  asserting_count: Size = 0,
  masking_count: Size = 0,
  asking_since: Duration = 0s,  // This only means something while the line is asking.
}

// What a device puts on its line. One on an edge line only ever pulses.
internal type Signal = pulses | low | high

internal data Pin {
  line: LineNumber,
  next: Link = Link {},  // The one that was attached to the line after it.
  signal: Signal,
  is_masking: Bool = false,
  meter: WaitMeter = WaitMeter.new(),
}

pub type Wiring {
  pub readonly controller: Controller,
  level_lines: LineSet,
  wires: [Wire; line_count],
  internal readonly pins: List<Pin>,
}
  // A line is asserted exactly when one of its devices is high, and masked exactly when one of them
  // has masked it.
  claim every line: LineNumber {
    count = @pins.count(pin => pin.line == line and pin.signal == :high)
    @wires[line].asserting_count == count and @controller.asserted.has(line) == (count > 0)
  }
  claim every line: LineNumber {
    count = @pins.count(pin => pin.line == line and pin.is_masking)
    @wires[line].masking_count == count and @controller.masked.has(line) == (count > 0)
  }
  // Edges and levels never share a line, and a level device only waits while it's high.
  claim every pin in @pins { (pin.signal == :pulses) != @level_lines.has(pin.line) }
  claim every pin in @pins { not (pin.signal == :low and pin.meter.is_waiting()) }
  claim every line: LineNumber {
    if @controller.latched.has(line) { @has_devices(line) and not @level_lines.has(line) }
  }
  // A line's links lead through all of its devices and no others, in the order they were attached.
  claim every line: LineNumber {
    wire = @wires[line]
    if wire.last.index >= 0 {
      @is_on(wire.first.index, line) and @is_on(wire.last.index, line)
    }
  }
  claim every at, pin in @pins {
    @wires[pin.line].first.index <= at <= @wires[pin.line].last.index
  }
  claim every at, pin in @pins {
    pin.next.index < 0 or (at < pin.next.index and @is_on(pin.next.index, pin.line))
  }
  claim every at, pin in @pins {
    every later in at + 1..@pins.size {
      if @pins[later].line == pin.line { 0 <= pin.next.index <= later }
    }
  }
  // Only delivering an edge makes its line forget it.
  claim every method except [acknowledge] {
    every line: LineNumber {
      if (old @controller).latched.has(line) { @controller.latched.has(line) }
    }
  }
  claim every method except [set_paused] { @controller.paused == old @controller.paused }
  claim every method except [add_device] {
    every line: LineNumber { @has_devices(line) == (old self).has_devices(line) }
  }
  claim every method except [raise] {
    every line: LineNumber { @asking_since(line) == (old self).asking_since(line) }
  }
  // The methods that change a device each say how.
  claim every method except [raise, lower, set_masking, serve, end_handler, add_device] {
    @pins == old @pins
  }

pub spec fn Wiring.is_up_to(self, now: Duration) -> Bool {
  every pin in @pins { pin.meter.is_up_to(now) }
}

// Whether there's a device with this index on the line.
pub spec fn Wiring.is_on(self, index: Int, line: LineNumber) -> Bool {
  0 <= index < @pins.size and @pins[index].line == line
}

pub spec fn Wiring.has_devices(self, line: LineNumber) -> Bool { @wires[line].last.index >= 0 }

// Whether this is the line's first device after the one at `earlier`. Its very first comes
// after -1.
pub spec fn Wiring.is_next_on(self, line: LineNumber, earlier: Int, next: Device?) -> Bool {
  (if next is some(device) { earlier < device.index and @is_on(device.index, line) })
    and every at, pin in @pins {
      if earlier < at and pin.line == line { next is some(device) and device.index <= at }
    }
}

// Whether the pins are as they `were`, apart from this device's, which is still on the same line.
spec fn Wiring.changed_only(self, device: Device, were: [Pin]) -> Bool {
  @pins.size == were.size
    and device.index < were.size
    and @pins[device.index].line == were[device.index].line
    and every at, pin in @pins { at == device.index or pin == were[at] }
}

// Whether this device's wait has ended, and the pins are otherwise as they `were`.
pub spec fn Wiring.has_served(self, device: Device, were: [Pin]) -> Bool {
  @changed_only(device, were)
    and not @pins[device.index].meter.is_waiting()
    and @pins[device.index] == Pin { ..were[device.index], meter: @pins[device.index].meter }
}

// Whether the pins are as they `were`, except that this device waits again from `end` if it's high.
pub spec fn Wiring.has_ended_handler(self, device: Device, end: Duration, were: [Pin]) -> Bool {
  if not @changed_only(device, were) { return false }
  (was, pin) = (were[device.index], @pins[device.index])
  if was.signal == :high {
    pin == Pin { ..was, meter: pin.meter } and pin.meter.only_waits_from(end, was.meter)
  } else {
    pin == was
  }
}

pub fn Wiring.new() -> Wiring {
  Wiring {
    controller: Controller.new(),
    level_lines: LineSet.empty(),
    wires: [Wire {}; line_count],
    pins: [],
  }
}

pub fn Wiring.set_trigger(edit self, line: LineNumber, trigger: Trigger) {
  proved require not @has_devices(line)

  if trigger == :level { @level_lines.add(line) }
}

pub fn Wiring.add_device(edit self, line: LineNumber) -> Device {
  claim result.index == old @pins.size and @pins.size == old @pins.size + 1
  claim @is_on(result.index, line) and not @pins[result.index].meter.is_waiting()
  claim every at, was in old @pins { @pins[at] == Pin { ..was, next: @pins[at].next } }

  device = Device { index: @pins.size }
  edit wire = @wires[line]
  @pins.push(Pin { line, signal: if @level_lines.has(line) { :low } else { :pulses } })
  if wire.last.device() is some(last) {
    @pins[last.index].next = Link.to(device)
  } else {
    wire.first = device
  }

  wire.last = Link.to(device)
  device
}

inline fn Wiring.check_own(self, device: Device) {
  if device.index >= @pins.size { panic("that device belongs to another dispatcher") }
}

// Returns whether that makes the device's line start asking.
pub fn Wiring.raise(edit self, device: Device, now: Duration) -> Bool {
  spec was = (old @pins)[device.index]
  proved require @is_up_to(now)
  claim never allocates
  claim @is_up_to(now) and @changed_only(device, old @pins)
  claim @pins[device.index].meter.is_waiting() and @pins[device.index].is_masking == was.is_masking
  claim if was.signal == :pulses {
    @controller.latched.has(was.line)
  } else {
    @pins[device.index].signal == :high
  }

  claim result == not (old @controller).asking().has(was.line)
  claim every line: LineNumber {
    @asking_since(line)
      == if result and line == was.line { now } else { (old self).asking_since(line) }
  }

  @check_own(device)
  edit pin = @pins[device.index]
  line = pin.line
  pin.meter.request(now)
  if @controller.is_latched(line) { return false }
  if pin.signal == :pulses {
    @controller.pulse(line)
  } else {
    if pin.signal == :high { return false }
    pin.signal = :high
    @wires[line].asserting_count += 1
    if @wires[line].asserting_count > 1 { return false }
    @controller.set_level(line, true)
  }

  @wires[line].asking_since = now
  true
}

pub fn Wiring.lower(edit self, device: Device, now: Duration) {
  spec was = (old @pins)[device.index]
  proved require @is_up_to(now)
  claim never allocates
  claim @is_up_to(now) and @changed_only(device, old @pins)
  claim @pins[device.index].signal != :high and @pins[device.index].is_masking == was.is_masking
  claim if was.signal != :high { @pins == old @pins }

  @check_own(device)
  edit pin = @pins[device.index]
  if pin.signal != :high { return }
  edit wire = @wires[pin.line]
  pin.signal = :low
  pin.meter.withdraw(now)
  wire.asserting_count -= 1
  @controller.set_level(pin.line, wire.asserting_count > 0)
}

// Returns whether that unmasks the device's line.
pub fn Wiring.set_masking(edit self, device: Device, is_masking: Bool) -> Bool {
  claim never allocates
  claim @changed_only(device, old @pins)
  claim @pins[device.index] == Pin { ..(old @pins)[device.index], is_masking }

  @check_own(device)
  edit pin = @pins[device.index]
  if pin.is_masking == is_masking { return false }
  line = pin.line
  pin.is_masking = is_masking
  @wires[line].masking_count += if is_masking { 1 } else { -1 }
  is_masked = @wires[line].masking_count > 0
  @controller.set_masked(line, is_masked)
  not is_masked
}

// Since when a line that's asking has done so without a break.
pub fn Wiring.asking_since(self, line: LineNumber) -> Duration { @wires[line].asking_since }

pub fn Wiring.waits(self, device: Device, now: Duration) -> Waits {
  @check_own(device)
  @pins[device.index].meter.report(now)
}

// These two are the only changes to the controller that don't come from a device.

pub fn Wiring.set_paused(edit self, lines: LineSet) { @controller.set_paused(lines) }

pub fn Wiring.acknowledge(edit self, line: LineNumber) { @controller.acknowledge(line) }

pub fn Wiring.first_device(self, line: LineNumber) -> Device {
  claim if @has_devices(line) { @is_next_on(line, -1, result) }

  @wires[line].first
}

pub fn Wiring.device_after(self, device: Device) -> Link {
  proved require device.index < @pins.size
  claim @is_next_on(@pins[device.index].line, device.index, result.device())

  @pins[device.index].next
}

// Ends a device's wait as its handler starts, and says whether it was asking for attention.
pub fn Wiring.serve(edit self, device: Device, now: Duration) -> Bool {
  spec was = (old @pins)[device.index]
  proved require device.index < @pins.size, @is_up_to(now)
  claim @is_up_to(now)
  claim result == (was.meter.is_waiting() or was.signal == :high)
  claim @has_served(device, old @pins)

  edit pin = @pins[device.index]
  if not pin.meter.is_waiting() and pin.signal != :high { return false }
  pin.meter.serve(now)
  true
}

// A device that its handler leaves high is waiting again from that handler's `end`.
pub fn Wiring.end_handler(edit self, device: Device, end: Duration) {
  claim @has_ended_handler(device, end, old @pins) and @controller == old @controller

  @check_own(device)
  edit pin = @pins[device.index]
  if pin.signal == :high { pin.meter.wait_from(end) }
}
