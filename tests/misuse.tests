// Mistakes that a caller could make, which would break the dispatcher's rules if they were allowed.

import irq { BottomHalf, Call, CatchUp, Cost, Cpu, Dispatcher, Share, StormPolicy }
import sim
import tasks
import ./drivers { Diary, only_costs, serves, works }

fn expect_panic<E: Copy>(misuse: fn() fails E) {
  sim.allow_panics(1)
  expect tasks.isolated(() => misuse()) fails tasks.StopReport { reason: :panic, .. }
}

// If the line were later added as a level line, this device's pulses would hide the others' levels.
fn attach_to_a_line_that_was_never_added() {
  var dispatcher = Dispatcher<Diary>.new(), other = Dispatcher<Diary>.new()
  _ = dispatcher.attach(other.add_line(0, :edge), serves(_, _, _, "stray", 10us))
}

test "a device can't be attached to a line that only another dispatcher has" {
  expect_panic(() => attach_to_a_line_that_was_never_added())
}

fn exchanges_cpus<Job>(edit outer: Cpu, edit inner: Cpu, _job: Job) -> Cost {
  swap(edit outer, edit inner)
  1us
}

fn runs_a_dispatcher(edit _diary: Diary, edit cpu: Cpu, _call: Call) -> Cost {
  var inner = Dispatcher<Cpu>.new()
  line = inner.add_line(0, :edge) catch _ { panic("the dispatcher is new") }
  inner.raise(inner.attach(line, exchanges_cpus))
  inner.run_until(1s, edit cpu)
  1us
}

fn let_a_driver_exchange_its_cpu() {
  var dispatcher = Dispatcher<Diary>.new(), diary = Diary()
  device = dispatcher.attach(dispatcher.add_line(0, :edge), runs_a_dispatcher)
  dispatcher.run_until(1ms, edit diary)
  dispatcher.raise(device)
  dispatcher.run_until(1s, edit diary)
}

test "a driver can't hand back a Cpu that's at another time" {
  expect_panic(() => let_a_driver_exchange_its_cpu())
}

fn work_runs_a_dispatcher(edit _diary: Diary, edit cpu: Cpu, _work: BottomHalf) -> Cost {
  var inner = Dispatcher<Cpu>.new()
  inner.schedule(inner.add_bottom_half(exchanges_cpus, priority: 7))
  inner.run_until(1s, edit cpu)
  1us
}

fn let_a_bottom_half_exchange_its_cpu() {
  var dispatcher = Dispatcher<Diary>.new(), diary = Diary()
  dispatcher.schedule(dispatcher.add_bottom_half(work_runs_a_dispatcher, priority: 0))
  dispatcher.run_until(1s, edit diary)
}

test "a bottom half can't hand back a Cpu that's running another priority" {
  expect_panic(() => let_a_bottom_half_exchange_its_cpu())
}

type Misuse =
  | raise
  | lower
  | mask
  | unmask
  | schedule
  | set_priority
  | read_priority
  | read_waits
  | read_bottom_half_waits
  | read_responses
  | read_line_report

fn use_what_another_dispatcher_has(misuse: Misuse) {
  var dispatcher = Dispatcher<Diary>.new(), other = Dispatcher<Diary>.new()
  line = other.add_line(0, :edge)
  device = other.attach(line, serves(_, _, _, "stray", 10us))
  work = other.add_bottom_half(works(_, _, _, "stray", 10us))
  match misuse {
    :raise => dispatcher.raise(device)
    :lower => dispatcher.lower(device)
    :mask => dispatcher.mask(device)
    :unmask => dispatcher.unmask(device)
    :schedule => dispatcher.schedule(work)
    :set_priority => dispatcher.set_priority(work, 0)
    :read_priority => _ = dispatcher.priority(work)
    :read_waits => _ = dispatcher.waits(device)
    :read_bottom_half_waits => _ = dispatcher.bottom_half_waits(work)
    :read_responses => _ = dispatcher.responses(work)
    :read_line_report => _ = dispatcher.line_report(line)
  }
}

test "a line, a device or a bottom half that the dispatcher doesn't have is refused" {
  misuse = each(Misuse.all)
  expect_panic(() => use_what_another_dispatcher_has(misuse))
}

type Setting =
  | run_time
  | handler_cost
  | bottom_half_cost
  | patience
  | slice
  | limit
  | window
  | pause
  | poll_interval
  | deadline
  | allowance
  | catch_up

// Runs a dispatcher with one setting at `micros`, and all the others as small as they can be.
fn run_with(setting: Setting, micros: Int) {
  times = Setting.all.map(other => if other == setting { micros * 1us } else { 1us })
  [
    run_time,
    handler_cost,
    work_cost,
    patience,
    slice,
    limit,
    window,
    pause,
    poll_interval,
    deadline,
    allowance,
    length,
  ] = times else panic("there's a time for each setting")

  var dispatcher = Dispatcher<Diary>.new(Share { patience, slice }, CatchUp { allowance, length })
  var diary = Diary()
  policy = StormPolicy { limit: limit.micros(), window, pause, poll_interval }
  line = dispatcher.add_line(0, :edge, policy)
  dispatcher.run_until(1us, edit diary)
  dispatcher.run_until(run_time, edit diary)
  dispatcher.raise(dispatcher.attach(line, only_costs(_, _, _, handler_cost)))
  dispatcher.schedule(
    dispatcher.add_bottom_half(only_costs(_, _, _, work_cost), deadline: deadline)
  )
  dispatcher.run_until(1ms, edit diary)
}

test "time can't run backward, and a cost or any other setting has to be positive" {
  setting = each(Setting.all)
  run_with(setting, 1)
  expect_panic(() => run_with(setting, 0))
}

fn give_priority(priority: Int, is_set_later: Bool) {
  var dispatcher = Dispatcher<Diary>.new()
  first = if is_set_later { 7 } else { priority }
  work = dispatcher.add_bottom_half(works(_, _, _, "work", 10us), first)
  if is_set_later { dispatcher.set_priority(work, priority) }
}

test "a priority has to be from 0 to 7, whether it's given at first or set later" {
  (nearest, priority) = each((0, -1), (7, 8))
  is_set_later = each(false, true)
  give_priority(nearest, is_set_later)
  expect_panic(() => give_priority(priority, is_set_later))
}

// Uses another dispatcher's last bottom half, in one that has three.
fn use_the_last_of(count: Int, is_setting: Bool) {
  var dispatcher = Dispatcher<Diary>.new(), other = Dispatcher<Diary>.new()
  for _ in 0..3 { _ = dispatcher.add_bottom_half(works(_, _, _, "own", 10us)) }
  for _ in 1..count { _ = other.add_bottom_half(works(_, _, _, "stray", 10us)) }
  work = other.add_bottom_half(works(_, _, _, "stray", 10us))
  if is_setting { dispatcher.set_priority(work, 0) } else { _ = dispatcher.priority(work) }
}

test "a dispatcher with three bottom halves has no priority for a fourth" {
  is_setting = each(true, false)
  use_the_last_of(3, is_setting)
  expect_panic(() => use_the_last_of(4, is_setting))
}
