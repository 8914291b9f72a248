// How bottom halves' runs take turns. These only use what a program can see, and don't work out who
// should have the processor.

import irq { Priority }
import ../generators { any_scenario, any_scenario_without_priorities, with_changes }
import ../rig { play }
import ../scenarios { Action, Scenario, Turn, WorkPlan, longest_cost }

type Run {
  work: Int,
  priority: Priority,
  cost: Int,  // Until it starts, this is the most that it could cost.
  queued_at: Int,
  started_at: Int? = none,
  finished_at: Int? = none,
  ahead: List<Int>,  // The runs that were unfinished as it was queued.
  unfinished_at_start: List<Int> = [],
}

type History {
  runs: List<Run> = [],     // In the order that they were queued.
  is_handling: List<Bool>,  // For each microsecond.
  pass_starts: List<Int> = [],
}

fn History.unfinished(self) -> List<Int> {
  List.filled_by(@runs.size, at => at).filter(at => @runs[at].finished_at is none)
}

fn History.waiting(self, work: Int) -> Int? {
  @runs.find_where(run => run.work == work and run.started_at is none)
}

// The time that no handler took.
fn History.free_time(self, from: Int, to: Int) -> Int { @is_handling[from..to].count(it => not it) }

// Plays a scenario, and reads the reports every microsecond to see when each run finishes.
fn watch(take scenario: Scenario) -> History {
  scenario.repeat(:read_reports)

  var history = History { is_handling: List.filled(scenario.end, false) }
  var finished = List.filled(scenario.bottom_halves.size, 0)
  var priorities = scenario.bottom_halves.map(plan => plan.priority)
  for entry in play(scenario).1.log {
    match entry {
      :acted(_, :set_priority(work, priority)) => priorities[work] = priority
      :acted(time, :schedule(work)) if history.waiting(work) is none => {
        cost = longest_cost(scenario.bottom_halves[work].turns)
        ahead = history.unfinished()
        history.runs.push(Run { work, priority: priorities[work], cost, queued_at: time, ahead })
      }
      :worked(time, work, cost) => {
        unfinished = history.unfinished()
        edit run = history.runs[history.waiting(work) else panic("nothing scheduled that run")]
        (run.started_at, run.cost, run.unfinished_at_start) = (time, cost, unfinished)
      }
      :handled(time, device, _, _, cost) => {
        if scenario.starts_pass(device) { history.pass_starts.push(time) }
        for busy in time..min(time + cost, scenario.end) { history.is_handling[busy] = true }
      }
      :responded(time, reports) => for work, report in reports {
        if report.finished == finished[work] { continue }
        finished[work] += 1
        at = history.runs.find_where(run => run.work == work and run.finished_at is none)
        history.runs[at else panic("a run finished twice")].finished_at = time
      }
      :acted(_, _) | :reported(_, _, _) => {}
    }
  }

  history
}

// A test that calls this runs once with fixed priorities, and once with ones that change.
fn fixed_and_changing(seed: u64) -> Scenario {
  if each(false, true) { with_changes(any_scenario(seed), seed) } else { any_scenario(seed) }
}

fn spare_priority_0(edit action: Action) {
  if action is :set_priority(work, 0) { action = :set_priority(work, 1) }
}

fn spare_priority_0_in(edit turns: [Turn]) {
  for edit turn in turns {
    for edit action in turn.actions { spare_priority_0(edit action) }
  }
}

// Adds a bottom half that's the only one with priority 0, and is scheduled every `period`.
fn with_urgent_work(take scenario: Scenario, turn: Turn, period: Int) -> Scenario {
  for edit plan in scenario.bottom_halves { plan.priority = max(plan.priority, 1) }
  for edit plan in scenario.bottom_halves { spare_priority_0_in(edit plan.turns) }
  for edit plan in scenario.devices { spare_priority_0_in(edit plan.turns) }
  for edit event in scenario.events { spare_priority_0(edit event.1) }
  urgent = scenario.bottom_halves.size
  scenario.bottom_halves.push(WorkPlan { turns: [turn], priority: 0 })
  scenario.repeat(:schedule(urgent), period)
  scenario
}

test "without priorities, no bottom half starts until the last has had all its time" (seed: u64) {
  var free_at = 0, work_left = 0
  for entry in play(any_scenario_without_priorities(seed)).1.log {
    match entry {
      :handled(time, _, _, _, cost) => {
        expect time >= free_at
        work_left -= time - free_at
        free_at = time + cost
      }
      :worked(time, _, cost) => {
        expect time >= free_at and time - free_at >= work_left
        (free_at, work_left) = (time, cost)
      }
      :acted(_, _) | :reported(_, _, _) | :responded(_, _) => {}
    }
  }
}

test "however the lines behave, a bottom half only waits for its share of the equal work ahead" (
  seed: u64,
) {
  scenario = any_scenario_without_priorities(seed)
  (dispatcher, rig) = play(scenario)
  work_ahead = scenario.bottom_halves.sum(plan => longest_cost(plan.turns))
  longest_pass = scenario.longest_pass()

  // The one that's running may be queued again too, and the first slice may be partly used.
  longest_work = longest_cost(scenario.bottom_halves.flat_map(plan => plan.turns))
  slice_count = (work_ahead + longest_work).ceil_div(scenario.share.slice.micros()) + 1
  held_up = scenario.share.patience + longest_pass * 1us
  bound = (work_ahead + longest_work + longest_pass) * 1us + held_up * slice_count
  for work in rig.bottom_halves { expect dispatcher.bottom_half_waits(work).longest <= bound }
}

test "no bottom half starts again before its last run has had all its time" (seed: u64) {
  history = watch(fixed_and_changing(seed))
  for at, run in history.runs {
    start = run.started_at else continue
    expect run.unfinished_at_start.all(other => other == at or history.runs[other].work != run.work)

    // Runs that came and went meanwhile can't have shared its time.
    end = run.finished_at else continue
    inside = history.runs.filter(other => {
      other.started_at is some(from)
        and other.finished_at is some(to)
        and start <= from
        and to <= end
    })

    expect inside.sum(other => other.cost) <= history.free_time(start, end)
  }
}

test "runs that were queued with the same priority never overlap" (seed: u64) {
  history = watch(fixed_and_changing(seed))
  for at, run in history.runs {
    equals = run.unfinished_at_start.filter(other => history.runs[other].priority == run.priority)
    expect equals.all(other => other >= at)
  }
}

test "a run only starts ahead of a more urgent one, or an older equal, if it's the oldest" (
  seed: u64,
) {
  history = watch(fixed_and_changing(seed))
  for at, run in history.runs {
    for other in run.unfinished_at_start {
      if (history.runs[other].priority, other) < (run.priority, at) {
        expect run.unfinished_at_start[0] == at
      }
    }
  }
}

test "whoever scheduled a run, no pass starts once handlers have kept it out for its patience" (
  seed: u64,
) {
  scenario = fixed_and_changing(seed)
  history = watch(scenario)
  for start in history.pass_starts {
    since = start - scenario.share.patience.micros()
    if history.runs.any(
      run => run.queued_at <= since and start < (run.finished_at else scenario.end)
    ) {
      expect history.free_time(since, start) > 0
    }
  }
}

type UrgentCost = Int where 1 <= it <= 30
type Period = Int where 1 <= it <= 60

test "an urgent run only gives way for one catch-up in each allowance of its own work" (
  seed: u64,
  cost: UrgentCost,
  period: Period,
) {
  scenario = with_urgent_work(fixed_and_changing(seed), Turn { cost, actions: [] }, period)
  (allowance, length) = (scenario.catch_up.allowance.micros(), scenario.catch_up.length.micros())
  history = watch(scenario)

  var last_end = 0
  for run in history.runs.filter(run => run.priority == 0) {
    end = run.finished_at else scenario.end
    given_way = history.free_time(max(run.queued_at, last_end), end) - cost
    expect given_way <= length * cost.ceil_div(allowance)
    last_end = end
  }
}

test "a run that's made urgent only waits for its bottom half's last run, and for catch-ups" (
  seed: u64,
  cost: UrgentCost,
  period: Period,
) {
  var scenario = with_urgent_work(fixed_and_changing(seed), Turn { cost, actions: [] }, period)
  urgent = scenario.bottom_halves.size - 1
  scenario.repeat(:set_priority(urgent, 7), period: 34)
  scenario.repeat(:set_priority(urgent, 0), period: 34, from: 17)

  (allowance, length) = (scenario.catch_up.allowance.micros(), scenario.catch_up.length.micros())
  history = watch(scenario)

  for run in history.runs.filter(run => run.priority == 0) {
    own = cost + cost * run.ahead.count(other => history.runs[other].work == urgent)
    given_way = history.free_time(run.queued_at, run.finished_at else scenario.end) - own
    expect given_way <= length * own.ceil_div(allowance)
  }
}

test "however much urgent work arrives, a run finishes within its share of the work ahead" (
  seed: u64,
  cost: UrgentCost,
) {
  scenario = with_urgent_work(fixed_and_changing(seed), Turn { cost, actions: [] }, period: 1)
  (allowance, length) = (scenario.catch_up.allowance.micros(), scenario.catch_up.length.micros())
  longest_pass = scenario.longest_pass()
  history = watch(scenario)

  for at, run in history.runs {
    end = run.finished_at else scenario.end
    costs = (run.ahead + [at]).map(other => history.runs[other].cost)
    work = history.free_time(run.queued_at, end)
    expect work <= costs.sum(each => each + allowance * each.ceil_div(length))

    // Nor can the lines keep that time from the bottom halves.
    slice_count = work.ceil_div(scenario.share.slice.micros()) + 1
    held_up = scenario.share.patience.micros() + longest_pass
    expect end - run.queued_at <= work + longest_pass + held_up * slice_count
  }
}

test "changing priorities loses no run and adds none, and the reports count each once" (seed: u64) {
  var scenario = with_changes(any_scenario(seed), seed)

  // Nearly every run is then late, so one that's counted twice shows.
  for edit plan in scenario.bottom_halves { plan.deadline = 1us }
  var (dispatcher, rig) = play(scenario)
  rig.is_settling = true
  dispatcher.run_until(dispatcher.now() + 1s, edit rig)

  for index, work in rig.bottom_halves {
    var requests = 0, runs = 0, is_waiting = false
    for entry in rig.log {
      if entry is :acted(_, :schedule(which)) and which == index {
        (requests, runs, is_waiting) = (requests + 1, runs + Int(not is_waiting), true)
      } else if entry is :worked(_, which, _) and which == index {
        expect is_waiting
        is_waiting = false
      } else if entry is :responded(_, reports) {
        expect reports[index].finished <= runs and reports[index].late <= runs
      }
    }

    waits = dispatcher.bottom_half_waits(work)
    expect not is_waiting and dispatcher.responses(work).finished == runs
    expect (waits.requests, waits.served, waits.merged) == (requests, runs, requests - runs)
  }
}
