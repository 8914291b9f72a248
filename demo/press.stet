// A newspaper press, wired to a dispatcher. Its paper-break sensor, on the most urgent line, fails
// a quarter of the way through the run and is wiped clean at three quarters.

import irq { BottomHalf, Call, Cost, Cpu, Device, Dispatcher, Line, StormPolicy, Trigger, Waits }
import irq { Deadline, Priority, Responses }
import random { Rng }

// A stuck sensor holds a level line high, and a chattering one pulses an edge line.
pub type Fault = stuck | chatter | sound

pub table Task | title: Str                  | cost: Cost | priority: Priority | deadline: Deadline {
  check_web    | "check the web for a break" | 150us      | 0                  | 1.5ms
  align        | "align the color plates"    | 600us      | 4                  | 5ms
  top_up       | "top up the ink"            | 3ms        | 7                  | 50ms
}

// A device asks for attention about once in each period, and its handler then takes `cost` and
// schedules its task. The sensor only asks when it has failed, and then only this often if it
// chatters.
pub table Part | title: Str            | line: Int | period: Duration | cost: Cost | task: Task? {
  sensor       | "paper-break sensor"  | 0         | 5us              | 8us        | :check_web
  tension      | "web tension gauge"   | 0         | 2ms              | 6us        | none
  encoder      | "cylinder encoder"    | 1         | 80us             | 3us        | none
  camera       | "register camera"     | 2         | 5ms              | 20us       | :align
  cutter       | "cut-off mark reader" | 2         | 20ms             | 5us        | none
  counter      | "folder copy counter" | 3         | 40ms             | 4us        | none
  dryer        | "dryer thermostat"    | 4         | 100ms            | 12us       | none
  ink          | "ink level float"     | 4         | 250ms            | 10us       | :top_up
}

// What it takes a handler to see that its device has nothing new.
const glance = 1us

// What the drivers share.
type Tally { copies: Int = 0 }

type Source { part: Part, device: Device, next_at: Duration }

pub type Press {
  dispatcher: Dispatcher<Tally>,
  tally: Tally,
  rng: Rng,
  fault: Fault,
  length: Duration,
  lines: List<Line>,
  tasks: List<BottomHalf>,
  sources: List<Source>,
}

fn handle(edit tally: Tally, edit cpu: Cpu, call: Call, part: Part, task: BottomHalf?) -> Cost {
  if not call.is_asking { return glance }

  // Nothing that its driver can do makes a failed sensor let go.
  if part != :sensor { cpu.lower(call.device) }
  if part == :counter { tally.copies += 1 }
  if task is some(work) { cpu.schedule(work) }
  part.cost
}

fn perform(edit _tally: Tally, edit _cpu: Cpu, _work: BottomHalf, task: Task) -> Cost { task.cost }

// Sets up a run of the given length. With no storm policy, no line is ever masked.
pub fn Press.new(length: Duration, fault: Fault, storm: StormPolicy?) -> Press {
  var dispatcher = Dispatcher<Tally>.new(), lines = List<Line>(), sources = List<Source>()
  triggers: [Trigger; 5] = [
    if fault == :chatter { :edge } else { :level },
    :edge,
    :edge,
    :edge,
    :level,
  ]
  for number, trigger in triggers { lines.push(dispatcher.add_line(number, trigger, storm)) }

  tasks = Task.all.map(
    task => dispatcher.add_bottom_half(perform(_, _, _, task), task.priority, task.deadline)
  )
  for part in Part.all {
    task = part.task.map(task => tasks[Int(task)])
    device = dispatcher.attach(lines[part.line], handle(_, _, _, part, task))
    fails_at = if fault == :sound { length } else { length / 4 }
    sources.push(Source {
      part,
      device,
      next_at: if part == :sensor { fails_at } else { part.period },
    })
  }

  Press { dispatcher, tally: Tally {}, rng: random.new(1814), fault, length, lines, tasks, sources }
}

pub fn Press.run(edit self) {
  loop {
    at = @sources.find_min_by(source => source.next_at) else panic("the press has parts")
    Source { part, device, next_at: now } = @sources[at]
    if now >= @length { break }
    @dispatcher.run_until(now, edit @tally)
    @sources[at].next_at = if part == :sensor {
      @move_sensor(device)
    } else {
      @move_part(part, device)
    }
  }

  @dispatcher.run_until(@length, edit @tally)
}

// Each of these plays one event of the hardware, and returns the time of its next.

fn Press.move_part(edit self, part: Part, device: Device) -> Duration {
  @dispatcher.raise(device)
  jitter = part.period.micros() / 10
  @dispatcher.now() + part.period + @rng.between(-jitter, jitter) * 1us
}

fn Press.move_sensor(edit self, device: Device) -> Duration {
  now = @dispatcher.now()
  wiped_at = @length / 4 * 3
  if now >= wiped_at {
    @dispatcher.lower(device)
    return @length
  }

  @dispatcher.raise(device)
  if @fault == :chatter { now + Part.sensor.period } else { wiped_at }
}

pub fn Press.waits(self, part: Part) -> Waits { @dispatcher.waits(@sources[Int(part)].device) }

pub fn Press.task_waits(self, task: Task) -> Waits {
  @dispatcher.bottom_half_waits(@tasks[Int(task)])
}

pub fn Press.responses(self, task: Task) -> Responses { @dispatcher.responses(@tasks[Int(task)]) }

pub fn Press.line_reports(self) -> List<irq.LineReport> {
  @lines.map(line => @dispatcher.line_report(line))
}

pub fn Press.copies_counted(self) -> Int { @tally.copies }
