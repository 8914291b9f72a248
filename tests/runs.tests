// The rules in NOTES.md about bottom halves of different priorities. Like rules.tests, these only
// use what a program can see, and don't work out who should have the processor.

import irq { Priority }
import ./scenarios { Scenario, Turn, WorkPlan, any_scenario, play }

type Run {
  work: Int,
  priority: Priority,
  cost: Int,  // Until it starts, this is the most that it could cost.
  queued_at: Int,
  started_at: Int? = none,
  finished_at: Int? = none,
  ahead: List<Int>,  // The runs that were unfinished as it was queued.
  unfinished_at_start: List<Int> = [],
}

type History {
  runs: List<Run> = [],     // In the order that they were queued.
  is_handling: List<Bool>,  // For each microsecond.
}

fn History.unfinished(self) -> List<Int> {
  List.filled_by(@runs.size, at => at).filter(at => @runs[at].finished_at is none)
}

fn History.waiting(self, work: Int) -> Int? {
  @runs.find_where(run => run.work == work and run.started_at is none)
}

// The time that no handler took.
fn History.free_time(self, from: Int, to: Int) -> Int { @is_handling[from..to].count(it => not it) }

// Plays a scenario, and reads the reports every microsecond to see when each run finishes.
fn watch(take scenario: Scenario) -> History {
  for time in 0..scenario.end { scenario.events.push((time, :read_reports)) }
  scenario.events.sort_by(event => event.0)

  var history = History { is_handling: List.filled(scenario.end, false) }
  var finished = List.filled(scenario.bottom_halves.size, 0)
  for entry in play(scenario).1.log {
    match entry {
      :acted(time, :schedule(work)) if history.waiting(work) is none => {
        plan = scenario.bottom_halves[work]
        cost = plan.turns.map(turn => turn.cost).max() else panic("a bottom half has turns")
        ahead = history.unfinished()
        history.runs.push(Run { work, priority: plan.priority, cost, queued_at: time, ahead })
      }
      :worked(time, work, cost) => {
        unfinished = history.unfinished()
        edit run = history.runs[history.waiting(work) else panic("nothing scheduled that run")]
        (run.started_at, run.cost, run.unfinished_at_start) = (time, cost, unfinished)
      }
      :handled(time, _, _, _, cost) => {
        for busy in time..min(time + cost, scenario.end) { history.is_handling[busy] = true }
      }
      :responded(time, reports) => for work, report in reports {
        if report.finished == finished[work] { continue }
        finished[work] += 1
        at = history.runs.find_where(run => run.work == work and run.finished_at is none)
        history.runs[at else panic("a run finished twice")].finished_at = time
      }
      :acted(_, _) | :reported(_, _, _) => {}
    }
  }

  history
}

// Adds a bottom half that's the only one with priority 0, and is scheduled every `period`.
fn with_urgent_work(take scenario: Scenario, turn: Turn, period: Int) -> Scenario {
  for edit plan in scenario.bottom_halves { plan.priority = max(plan.priority, 1) }
  urgent = scenario.bottom_halves.size
  scenario.bottom_halves.push(WorkPlan { turns: [turn], priority: 0 })
  for time in 0..scenario.end by period { scenario.events.push((time, :schedule(urgent))) }
  scenario
}

test "no bottom half starts again before its last run has had all its time" (seed: u64) {
  history = watch(any_scenario(seed))
  for at, run in history.runs {
    start = run.started_at else continue
    expect run.unfinished_at_start.all(other => other == at or history.runs[other].work != run.work)

    // Runs that came and went meanwhile can't have shared its time.
    end = run.finished_at else continue
    inside = history.runs.filter(other => {
      other.started_at is some(from)
        and other.finished_at is some(to)
        and start <= from
        and to <= end
    })

    expect inside.sum(other => other.cost) <= history.free_time(start, end)
  }
}

test "a run only starts ahead of a more urgent one, or an older equal, if it's the oldest" (
  seed: u64,
) {
  history = watch(any_scenario(seed))
  for at, run in history.runs {
    for other in run.unfinished_at_start {
      if (history.runs[other].priority, other) < (run.priority, at) {
        expect run.unfinished_at_start[0] == at
      }
    }
  }
}

type UrgentCost = Int where 1 <= it <= 30
type Period = Int where 1 <= it <= 60

test "an urgent run only gives way for one catch-up in each allowance of its own work" (
  seed: u64,
  cost: UrgentCost,
  period: Period,
) {
  scenario = with_urgent_work(any_scenario(seed), Turn { cost, actions: [] }, period)
  (allowance, length) = (scenario.catch_up.allowance.micros(), scenario.catch_up.length.micros())
  history = watch(scenario)

  var last_end = 0
  for run in history.runs.filter(run => run.priority == 0) {
    end = run.finished_at else scenario.end
    given_way = history.free_time(max(run.queued_at, last_end), end) - cost
    expect given_way <= length * cost.ceil_div(allowance)
    last_end = end
  }
}

test "however much urgent work arrives, a run finishes within its share of the work ahead" (
  seed: u64,
  cost: UrgentCost,
) {
  scenario = with_urgent_work(any_scenario(seed), Turn { cost, actions: [] }, period: 1)
  (allowance, length) = (scenario.catch_up.allowance.micros(), scenario.catch_up.length.micros())
  longest_pass = scenario.devices.sum(plan => plan.turns.map(turn => turn.cost).max() else 0)
  history = watch(scenario)

  for at, run in history.runs {
    end = run.finished_at else scenario.end
    costs = (run.ahead + [at]).map(other => history.runs[other].cost)
    work = history.free_time(run.queued_at, end)
    expect work <= costs.sum(each => each + allowance * each.ceil_div(length))

    // Nor can the lines keep that time from the bottom halves.
    slice_count = work.ceil_div(scenario.share.slice.micros()) + 1
    held_up = scenario.share.patience.micros() + longest_pass
    expect end - run.queued_at <= work + longest_pass + held_up * slice_count
  }
}
