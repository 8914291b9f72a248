// The machine as drivers see it: the time, the devices that are wired to the controller, and the
// queue of bottom halves.

import ./bottom_halves { BottomHalf, Queue }
import ./controller { Controller }
import ./lines { LineNumber, LineSet, line_count }
import ./waits { WaitMeter, Waits }

// An edge line is served once for each pulse, or for several that merge. A level line is served
// again and again until all of its devices have stopped asking.
pub type Trigger = edge | level

// A device on a line. Use it only with the dispatcher that it came from.
pub type Device { pub readonly index: Size }

Device is Equal

type Wire {
  trigger: Trigger,
  first: Device? = none,
  last: Device? = none,
  asserting_count: Size = 0,
  masking_count: Size = 0,
  ready_since: Duration = 0s,  // This only means something while the line is ready.
}

type Pin {
  line: LineNumber,
  next: Device? = none,  // The one that was attached to the line after it.
  is_asserting: Bool = false,
  is_masking: Bool = false,
  meter: WaitMeter = WaitMeter.new(),
}

// It's unique so that a driver can't raise or mask a copy by mistake.
pub unique type Cpu {
  pub readonly now: Duration,  // Simulated time, which starts at 0.
  internal free_at: Duration,  // When the last handler ends, or ended.

  // The scheduler has nothing to do before this, so time can jump straight there. Any change that
  // could give it something to do has to call `request_step`.
  internal next_step_at: Duration,
  controller: Controller,
  wires: [Wire; line_count],
  pins: List<Pin>,
  internal queue: Queue,
}

internal fn Cpu.new() -> Cpu {
  Cpu {
    now: 0s,
    free_at: 0s,
    next_step_at: 0s,
    controller: Controller.new(),
    wires: [Wire { trigger: :edge }; line_count],
    pins: [],
    queue: Queue.new(),
  }
}

// Makes a device ask for attention. That pulses an edge line, and holds a level line high until
// `lower` is called.
pub fn Cpu.raise(edit self, device: Device) {
  @note_time_unless_ready(device)
  edit pin = @pins[device.index]
  edit wire = @wires[pin.line]
  pin.meter.request(@now)
  match wire.trigger {
    :edge => @controller.pulse(pin.line)
    :level => if not pin.is_asserting {
      pin.is_asserting = true
      wire.asserting_count += 1
      @controller.set_level(pin.line, true)
    }
  }
}

// Makes a device let go of its level line, which stays high if another device is holding it. A
// pulse can't be taken back, so on an edge line this does nothing.
pub fn Cpu.lower(edit self, device: Device) {
  edit pin = @pins[device.index]
  if not pin.is_asserting { return }
  edit wire = @wires[pin.line]
  pin.is_asserting = false
  pin.meter.withdraw(@now)
  wire.asserting_count -= 1
  @controller.set_level(pin.line, wire.asserting_count > 0)
}

// Masks a device's whole line, until that device unmasks it. That stops polls too.
pub fn Cpu.mask(edit self, device: Device) { @set_masking(device, true) }

// The line stays masked if another of its devices has masked it too.
pub fn Cpu.unmask(edit self, device: Device) { @set_masking(device, false) }

fn Cpu.set_masking(edit self, device: Device, is_masking: Bool) {
  @note_time_unless_ready(device)
  edit pin = @pins[device.index]
  if pin.is_masking == is_masking { return }
  edit wire = @wires[pin.line]
  pin.is_masking = is_masking
  wire.masking_count += if is_masking { 1 } else { -1 }
  @controller.set_masked(pin.line, wire.masking_count > 0)
}

// Call this before any change that could make a device's line ready.
fn Cpu.note_time_unless_ready(edit self, device: Device) {
  line = @pins[device.index].line
  if not @controller.ready().has(line) {
    @wires[line].ready_since = @now
    @request_step()
  }
}

// Has the scheduler look again, as soon as no handler is running.
internal fn Cpu.request_step(edit self) { @next_step_at = max(@now, @free_at) }

// How long a device has waited, from each `raise` to the start of its handler.
pub fn Cpu.waits(self, device: Device) -> Waits { @pins[device.index].meter.report(@now) }

// Queues a bottom half, unless it's already waiting. If it's running, it runs again afterwards.
pub fn Cpu.schedule(edit self, work: BottomHalf) {
  @queue.schedule(work, @now)
  @request_step()
}

// How long a bottom half has waited, from each `schedule` to its start.
pub fn Cpu.bottom_half_waits(self, work: BottomHalf) -> Waits { @queue.waits(work, @now) }

// The rest is for the scheduler.

internal fn Cpu.set_trigger(edit self, line: LineNumber, trigger: Trigger) {
  @wires[line].trigger = trigger
}

internal fn Cpu.add_device(edit self, line: LineNumber) -> Device {
  device = Device { index: @pins.size }
  @pins.push(Pin { line })
  edit wire = @wires[line]
  if wire.last is some(last) { @pins[last.index].next = device } else { wire.first = device }
  wire.last = device
  device
}

internal fn Cpu.advance_to(edit self, time: Duration) { @now = time }

internal fn Cpu.ready_lines(self) -> LineSet { @controller.ready() }

internal fn Cpu.masked_lines(self) -> LineSet { @controller.masked }

internal fn Cpu.ready_since(self, line: LineNumber) -> Duration { @wires[line].ready_since }

internal fn Cpu.acknowledge(edit self, line: LineNumber) { @controller.acknowledge(line) }

internal fn Cpu.first_device(self, line: LineNumber) -> Device {
  @wires[line].first else panic("only a device can make a line ready")
}

internal fn Cpu.device_after(self, device: Device) -> Device? { @pins[device.index].next }

// Ends a device's wait as its handler starts, and says whether it was asking for attention.
internal fn Cpu.serve(edit self, device: Device) -> Bool {
  edit pin = @pins[device.index]
  is_asking = pin.meter.is_waiting() or pin.is_asserting
  pin.meter.serve(@now)
  is_asking
}
