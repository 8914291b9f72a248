// A plain dispatcher, which steps one microsecond at a time and searches every line at each step.
// It has no bit sets, alarms or linked queue, and calls none of the real code.

import irq { Health, LineReport, Priority, Responses, Waits }
import ./generators { any_extreme_scenario, any_scenario, any_scenario_without_priorities }
import ./generators { press_scenario, with_changes }
import ./rig { Entry, play }
import ./scenarios { Action, LinePlan, Scenario, Turn, end_of_time }

type Requests {
  count: Int = 0,
  open_since: Int? = none,
  served: List<Int> = [],  // How long each one waited.
  withdrawn: List<Int> = [],
  longest_left_high: Int = 0,
}

fn Requests.add(edit self, now: Int) {
  @count += 1
  @open_since = @open_since else now
}

fn Requests.serve(edit self, now: Int) {
  if @open_since.take() is some(since) { @served.push(now - since) }
}

fn Requests.report(self, now: Int) -> Waits {
  var all = @served + @withdrawn
  if @open_since is some(since) { all.push(now - since) }
  Waits {
    requests: @count,
    served: @served.size,
    merged: @count - all.size,
    withdrawn: @withdrawn.size,
    is_waiting: @open_since is not none,
    mean: if @served.is_empty() { none } else { @served.sum() / @served.size * 1us },
    longest: max(all.max() else 0, @longest_left_high) * 1us,
  }
}

type Driver {
  requests: Requests = Requests {},
  call_count: Int = 0,
  is_high: Bool = false,
  left_high_for: Int? = none,  // How long it has stayed high since its handler's cost was up.
  is_masking: Bool = false,
}

// One go of a bottom half. It has no cost until it has started.
type Run { work: Int, priority: Priority, queued_at: Int, cost_left: Int? = none }

type PlainLine {
  plan: LinePlan,
  devices: List<Int> = [],
  has_edge: Bool = false,
  has_kept_asking: Bool = false,  // Without a break, since before this microsecond.
  health: Health = :healthy,
  has_rested: Bool = false,
  gap_start: Int = 0,
  retry_at: Int = 0,
  poll_at: Int = 0,
  window_start: Int? = none,
  busy: Int = 0,
  quiet: Int = 0,
  count: Int = 0,
  delayed_count: Int = 0,
  pass_lengths: List<Int> = [],  // Of the window's interrupts.
  quiet_gaps: List<Int> = [],    // The quiet time that followed each of those.
  interrupts: Int = 0,
  polls: Int = 0,
  storms: Int = 0,
}

type Model {
  scenario: Scenario,
  lines: List<PlainLine>,
  devices: List<Driver> = [],
  bottom_halves: List<Driver>,
  priorities: List<Priority>,
  now: Int,
  log: List<Entry> = [],
  current_line: Int? = none,
  handlers_to_call: List<Int> = [],
  last_called: Int = 0,
  handler_left: Int = 0,
  passes: List<(Int, Bool)> = [],   // Each pass's line number, and whether it was in the round.
  runs: List<Run> = [],             // The unfinished ones, in the order that they were queued.
  finished: List<(Int, Int)> = [],  // Each finished run's bottom half and response.
  held_up: Int = 0,
  work_done: Int = 0,
  passed_over: Int = 0,
  catch_up_left: Int = 0,
}

fn Model.new(scenario: Scenario) -> Model {
  Model {
    scenario,
    lines: scenario.lines.map(plan => PlainLine { plan }),
    bottom_halves: scenario.bottom_halves.map(_ => Driver {}),
    priorities: scenario.bottom_halves.map(plan => plan.priority),
    now: scenario.start,
  }
}

fn Model.is_masked(self, line: PlainLine) -> Bool { line.devices.any(d => @devices[d].is_masking) }

fn Model.is_asking(self, line: PlainLine) -> Bool {
  line.has_edge or line.devices.any(d => @devices[d].is_high)
}

fn Model.is_ready(self, line: PlainLine) -> Bool { @is_asking(line) and not @is_masked(line) }

fn Model.has_work(self) -> Bool { @runs.size > 0 }

// The position of the run that the bottom halves' time goes to. One bottom half's runs go in order,
// whichever of them is the most urgent.
fn Model.next_run(self) -> Int? {
  if @catch_up_left > 0 { return 0 }
  most_urgent = try @runs.min_by(run => run.priority)
  @runs.find_where(run => run.work == most_urgent.work)
}

fn Model.responses(self, work: Int) -> Responses {
  finished = @finished.filter(run => run.0 == work).map(run => run.1)
  all = finished + @runs.filter(run => run.work == work).map(run => @now - run.queued_at)
  deadline = @scenario.bottom_halves[work].deadline
  Responses {
    finished: finished.size,
    longest: (all.max() else 0) * 1us,
    late: all.count(response => deadline is some(most) and response * 1us > most),
  }
}

fn Model.read_responses(edit self) {
  @log.push(:responded(@now, List.filled_by(@bottom_halves.size, work => @responses(work))))
}

fn PlainLine.report(self, now: Int) -> LineReport {
  LineReport {
    health: if @health == :paused and now >= @retry_at { :on_trial } else { @health },
    interrupts: @interrupts,
    polls: @polls,
    storms: @storms,
  }
}

fn Model.act(edit self, action: Action) {
  @log.push(:acted(@now, action))
  match action {
    :raise(device) => {
      @devices[device].requests.add(@now)
      edit line = @lines[@scenario.devices[device].line]
      if line.plan.trigger == :edge {
        line.has_edge = true
      } else {
        @devices[device].is_high = true
      }
    }
    :lower(device) => {
      edit driver = @devices[device]
      if driver.is_high and driver.requests.open_since.take() is some(since) {
        driver.requests.withdrawn.push(@now - since)
      }

      (driver.is_high, driver.left_high_for) = (false, none)
      at = @scenario.devices[device].line
      if not @is_asking(@lines[at]) { @lines[at].has_kept_asking = false }
    }
    :mask(device) => @devices[device].is_masking = true
    :unmask(device) => @devices[device].is_masking = false
    :schedule(work) => {
      @bottom_halves[work].requests.add(@now)
      if not @runs.any(run => run.work == work and run.cost_left is none) {
        @runs.push(Run { work, priority: @priorities[work], queued_at: @now })
      }
    }
    :set_priority(work, priority) => @priorities[work] = priority
    :attach(device) => {
      at = @scenario.devices[device].line
      @devices.push(Driver {})
      @lines[at].devices.push(device)
      if @current_line == at { @handlers_to_call.push(device) }
    }
    :read_reports => {
      @log.push(
        :reported(
          @devices.map(driver => driver.requests.report(@now)),
          @bottom_halves.map(driver => driver.requests.report(@now)),
          @lines.map(line => line.report(@now)),
        )
      )
      @read_responses()
    }
  }
}

// Returns the line that goes next, and whether that's a turn in the round.
fn Model.choose(self) -> (Int, Bool)? {
  var waiting = List<Int>()
  for at, line in @lines {
    wants_poll = @now >= line.poll_at and not @is_masked(line)
    if (if line.health == :paused { wants_poll } else { @is_ready(line) }) { waiting.push(at) }
  }

  last = @passes.last_where(pass => pass.1)?.0 else 63
  healthy = waiting.filter(at => @lines[at].health == :healthy)
  stormed = waiting.filter(at => @lines[at].health != :healthy)
  if healthy.size > 0 and (stormed.is_empty() or (@passes.last()?.1 else false)) {
    return (try healthy.min_by(at => @lines[at].plan.number), false)
  }

  (try waiting.min_by(at => (@lines[at].plan.number - last - 1).floor_mod(64)), true)
}

fn PlainLine.start_window(edit self, start: Int) {
  (@window_start, @count, @busy, @quiet) = (start, 0, 0, 0)
  (@delayed_count, @pass_lengths, @quiet_gaps) = (0, [], [])
}

fn PlainLine.quiet_gap(self, now: Int) -> Int {
  if @has_rested { now - @gap_start } else { 0 }
}

fn PlainLine.can_end_window(self, now: Int) -> Bool {
  policy = @plan.storm else panic("only a line with a policy has windows")
  start = @window_start else return true
  (now - start) * 1us >= policy.window and @has_rested and (@quiet + @quiet_gap(now)) * 4 >= @busy
}

fn PlainLine.has_earned_spare(self) -> Bool {
  for at, gap in @quiet_gaps {
    if gap * 4 >= @pass_lengths[at] { return @delayed_count > 0 }
  }

  false
}

// Counts a microsecond of one of the line's interrupts.
fn PlainLine.handle(edit self) {
  policy = @plan.storm else return
  @pass_lengths[@count - 1] += 1
  if @count > policy.limit { @quiet += 1 } else { @busy += 1 }
}

fn Model.try_pass(edit self, at: Int, is_in_round: Bool) {
  edit line = @lines[at]
  if line.health == :paused {
    line.polls += 1
  } else {
    if line.plan.storm is some(policy) {
      if line.can_end_window(@now) {
        line.start_window(@now)
      } else {
        quiet = line.quiet_gap(@now)
        line.quiet += quiet
        if line.count > 0 { line.quiet_gaps.push(quiet) }
      }

      line.count += 1
      is_spare = line.count - 1 == policy.limit and line.has_earned_spare()
      if line.count > policy.limit and not is_spare {
        line.health = :paused
        line.retry_at = min(@now + policy.pause.micros(), end_of_time)
        line.poll_at = @now + policy.poll_interval.micros()
        line.storms += 1
        return
      }

      line.delayed_count += Int(line.has_kept_asking)
      line.pass_lengths.push(0)
    }

    if line.has_edge { (line.has_edge, line.has_kept_asking) = (false, false) }
    line.interrupts += 1
  }

  @passes.push((line.plan.number, is_in_round))
  @handlers_to_call = line.devices
  @current_line = at
  for other in 0..@lines.size {
    if not @is_asking(@lines[other]) { @lines[other].has_rested = true }
  }

  @lines[at].has_rested = false
}

fn Driver.next_turn(edit self, turns: [Turn], now: Int) -> Turn {
  @requests.serve(now)
  @call_count += 1
  turns[(@call_count - 1) % turns.size]
}

fn Model.start_handler(edit self) {
  device = @handlers_to_call.remove(0)
  is_poll = @lines[@scenario.devices[device].line].health == :paused
  is_asking = @devices[device].is_high or @devices[device].requests.open_since is not none
  turn = @devices[device].next_turn(@scenario.devices[device].turns, @now)
  @log.push(:handled(@now, device, is_asking, is_poll, turn.cost))
  @read_responses()
  for action in turn.actions { @act(action) }
  @devices[device].left_high_for = none
  (@last_called, @handler_left) = (device, turn.cost)
}

fn Model.start_work(edit self, at: Int) {
  work = @runs[at].work
  turn = @bottom_halves[work].next_turn(@scenario.bottom_halves[work].turns, @now)
  @runs[at].cost_left = turn.cost
  @log.push(:worked(@now, work, turn.cost))
  @read_responses()
  for action in turn.actions { @act(action) }
}

// Gives a run the microsecond that starts now.
fn Model.work_on(edit self, at: Int) {
  cost_left = (@runs[at].cost_left else panic("the run has started")) - 1
  @runs[at].cost_left = cost_left
  if at > 0 {
    @passed_over += 1
    catch_up = @scenario.catch_up
    if @passed_over * 1us == catch_up.allowance { @catch_up_left = catch_up.length.micros() }
  } else if @catch_up_left == 1 or cost_left == 0 {
    (@passed_over, @catch_up_left) = (0, 0)
  } else if @catch_up_left > 0 {
    @catch_up_left -= 1
  }

  if cost_left == 0 {
    run = @runs.remove(at)
    @finished.push((run.work, @now + 1 - run.queued_at))
  }
}

fn Model.tick(edit self) {
  if @handler_left == 0 and @handlers_to_call.is_empty() {
    if @current_line.take() is some(at) {
      edit line = @lines[at]
      line.gap_start = @now
      if line.plan.storm is some(policy) { line.poll_at = @now + policy.poll_interval.micros() }
    }

    for edit line in @lines {
      if line.health == :paused and @now >= line.retry_at {
        (line.health, line.has_rested) = (:on_trial, false)
        line.gap_start = max(line.gap_start, line.retry_at)
        line.start_window(line.retry_at)
      }
    }

    if not @has_work() { (@held_up, @work_done) = (0, 0) }
    while @current_line is none and @held_up * 1us < @scenario.share.patience {
      (at, is_in_round) = @choose() else break
      @try_pass(at, is_in_round)
    }

    if @current_line is none and @next_run() is some(at) and @runs[at].cost_left is none {
      // What the bottom half does as it starts may interrupt it at once.
      @start_work(at)
      return @tick()
    }
  }

  if @handler_left == 0 and @handlers_to_call.size > 0 { @start_handler() }
  if @handler_left == 0 and @held_up * 1us < @scenario.share.patience {
    for edit line in @lines { line.has_rested = true }
  }

  for edit driver in @devices {
    edit time = driver.left_high_for else continue
    time += 1
    driver.requests.longest_left_high = max(driver.requests.longest_left_high, time)
  }

  if @handler_left > 0 {
    @handler_left -= 1
    edit driver = @devices[@last_called]
    if @handler_left == 0 and driver.is_high { driver.left_high_for = 0 }
    if @has_work() { @held_up += 1 }
    if @current_line is some(at) and @lines[at].health != :paused { @lines[at].handle() }
  } else if @next_run() is some(at) {
    @work_on(at)
    if @held_up > 0 { @work_done += 1 }
    if @work_done * 1us == @scenario.share.slice { (@held_up, @work_done) = (0, 0) }
  }

  for at in 0..@lines.size { @lines[at].has_kept_asking = @is_asking(@lines[at]) }
  @now += 1
  for edit line in @lines {
    if line.health == :on_trial and line.can_end_window(@now) { line.health = :healthy }
  }
}

// Compares every call of a driver, and every report.
fn compare_with_model(scenario: Scenario) {
  var model = Model.new(scenario)
  for (time, action) in scenario.events + [(scenario.end, Action.read_reports)] {
    while model.now < time { model.tick() }
    model.act(action)
  }

  log = play(scenario).1.log
  for at, entry in model.log { expect log.get(at) == entry }
  expect log.size == model.log.size
}

test "the dispatcher agrees with the plain model on every call and every report" (seed: u64) {
  for offset in 0..10 { compare_with_model(any_scenario(seed *% 10 +% u64(offset))) }
}

test "the dispatcher agrees with the plain model when no priorities are given" (seed: u64) {
  compare_with_model(any_scenario_without_priorities(seed))
}

test "the dispatcher agrees with the plain model on the largest numbers, and at the end of time" (
  seed: u64,
) {
  for offset in 0..10 {
    compare_with_model(any_extreme_scenario(seed *% 10 +% u64(offset)))
  }
}

test "the dispatcher agrees with the plain model when priorities change" (seed: u64) {
  for offset in 0..5 {
    each_seed = seed *% 5 +% u64(offset)
    compare_with_model(with_changes(any_scenario(each_seed), each_seed))
    compare_with_model(with_changes(any_extreme_scenario(each_seed), each_seed))
  }
}

test "the dispatcher agrees with the plain model on a large press" {
  compare_with_model(press_scenario())
}
