// The bottom halves' unfinished runs, and whose turn it is. Each priority has a lane, whose waiting
// runs are linked through a fixed entry for each bottom half, so the queue never allocates and is
// never full.
//
// A run stays in the lane that it was queued in. So once a bottom half's priority has changed, its
// waiting run may come up while its last is unfinished in another lane. It can't start then, so the
// unfinished one borrows its turn.
//
// A run is given the processor for a stint, which the scheduler times. The queue is only told how
// much of it was used when it ends, so nothing here changes as time passes.

part bottom_half_rules

import ./catch_ups { CatchUp, CatchUpCount }
import ./responses { Deadline, ResponseMeter, Responses }
import ./simulated_time { Micros, most_micros }
import ./waits { WaitMeter, Waits }

// Work that a driver has put off. Use it only with the dispatcher that it came from.
pub type BottomHalf { pub readonly index: Size }

BottomHalf is Equal

pub const priority_count = 8

// 0 is the most urgent.
pub type Priority = Int where 0 <= it < priority_count

// Each run is given the next ticket as it's queued, since several may be queued at the same time.
type Ticket = Int

// A bottom half, and its run that's waiting to start, if its meter has one.
type Entry {
  priority: Priority,        // For the next run that's queued.
  queued_in: Priority = 0,   // The lane of the latest run that was queued.
  started_in: Priority = 0,  // The lane of the latest run that started.
  meter: WaitMeter = WaitMeter.new(),
  responses: ResponseMeter,
  ticket: Ticket = 0,
  next: BottomHalf? = none,
}

// One go of a bottom half, which has started and hasn't finished.
type Run { work: BottomHalf, ticket: Ticket, queued_at: Duration, cost_left: Micros }

// Until a run has been charged for, it's taken to cost as much as any can.
const unknown_cost = most_micros

// The unfinished runs of one priority. They go in order, so only the oldest can have started.
type Lane { started: Run? = none, first: BottomHalf? = none, last: BottomHalf? = none }

pub type Queue {
  entries: List<Entry> = [],
  lanes: [Lane; priority_count] = [Lane {}; priority_count],
  pub readonly has_work: Bool = false,  // Some run is unfinished.
  most_urgent: Priority = 0,            // The first lane that has work, if any has.
  least_urgent: Priority = 0,           // No lane after this has any.
  oldest: Priority = 0,                 // The lane that has the oldest run.
  pub readonly turn: Priority = 0,      // The lane whose oldest run should have the processor.
  pub readonly current: Priority = 0,   // The lane that has the stint, or has just started a run.
  pub readonly stint: Micros = 0,       // Its length, or 0 if no run has one.
  count: CatchUpCount,
  next_ticket: Ticket = 0,
}
  claim is_linked(@lanes, @entries, @next_ticket)
  claim if @has_work {
    has_leaders(@lanes, @entries, @most_urgent, @least_urgent, @oldest)
  } else {
    is_idle(@lanes, @entries) and @stint == 0 and @count.passed_over == 0
  }
  // It's the most urgent run's turn, unless that has to lend it, or the oldest one's during a
  // catch-up.
  claim if @count.is_catching_up() {
    @turn == @oldest
  } else {
    takes_turn(@lanes, @turn, @most_urgent)
  }
  // A stint lasts until its run's cost ends, or a catch-up starts or ends.
  claim if @stint > 0 {
    @lanes[@current].started is some(run)
      and @stint == @count.limit(run.cost_left, is_oldest: @current == @oldest)
      and (@current == @oldest or not @count.is_catching_up())
  }
  claim every pub method except [end_stint] { @count == old @count }
  claim every pub method except [add_bottom_half, set_priority] {
    @priorities() == (old self).priorities()
  }

pub fn Queue.new(catch_up: CatchUp) -> Queue { Queue { count: CatchUpCount.new(catch_up) } }

pub spec fn Queue.is_up_to(self, now: Duration) -> Bool {
  every entry in @entries { entry.meter.is_up_to(now) }
}

inline fn Queue.check_own(self, work: BottomHalf) {
  if work.index >= @entries.size { panic("that bottom half belongs to another dispatcher") }
}

pub fn Queue.add_bottom_half(edit self, priority: Priority, deadline: Deadline?) -> BottomHalf {
  claim @only_queued(old self) and @has_work == old @has_work and @turn == old @turn
  claim @waiting() == (old self).waiting() + [none]
  claim result.index == (old self).waiting().size
  claim @priorities() == (old self).priorities() + [priority]

  @entries.push(Entry { priority, responses: ResponseMeter.new(deadline) })
  BottomHalf { index: @entries.size - 1 }
}

pub fn Queue.priority(self, work: BottomHalf) -> Priority {
  claim result == @priorities()[work.index]

  @check_own(work)
  @entries[work.index].priority
}

pub fn Queue.set_priority(edit self, work: BottomHalf, priority: Priority) {
  claim @only_set(work, priority, old self)
  claim @only_queued(old self) and @waiting() == (old self).waiting()
  claim @priorities() == (old self).priorities().with_item_at(work.index, priority)

  @check_own(work)
  @entries[work.index].priority = priority
}

// One that's already waiting keeps its lane and its place.
pub fn Queue.schedule(edit self, work: BottomHalf, now: Duration) {
  proved require @is_up_to(now)
  claim @is_up_to(now)
  claim @has_work and @only_queued(old self) and @has_queued(work, old self)

  @check_own(work)
  edit entry = @entries[work.index]
  (priority, was_waiting) = (entry.priority, entry.meter.is_waiting())
  entry.meter.request(now)
  if was_waiting { return }
  (entry.queued_in, entry.ticket) = (priority, @next_ticket)
  @next_ticket += 1
  edit lane = @lanes[priority]
  if lane.last is some(last) { @entries[last.index].next = work } else { lane.first = work }
  lane.last = work
  if not @has_work {
    @has_work = true
    (@most_urgent, @least_urgent, @oldest, @turn) = (priority, priority, priority, priority)
  } else if priority < @most_urgent {
    @most_urgent = priority
    if not @count.is_catching_up() { @turn = turn_taker(@lanes, @entries, priority) }
  } else if priority > @least_urgent {
    @least_urgent = priority
  }
}

// Whether the run that has the stint has to be suspended.
pub fn Queue.is_outranked(self) -> Bool { @stint > 0 and @turn != @current }

// Gives a stint to the run whose turn it is, if that has started.
pub fn Queue.resume(edit self) {
  proved require @has_work, @stint == 0
  claim (@stint > 0) == (@cost_left(@turn, 0) > 0) and not @is_outranked()

  run = @lanes[@turn].started else return
  @current = @turn
  @stint = @count.limit(run.cost_left, is_oldest: @current == @oldest)
}

// Starts the run whose turn it is. The caller has to call its code, and then `charge`.
pub inline fn Queue.start(edit self, now: Duration) -> BottomHalf? {
  proved require @is_up_to(now)
  proved require @has_work, @stint == 0, @cost_left(@turn, 0) == 0
  claim @is_up_to(now)
  claim result is some(work) and @has_started(work, (old self).waiting())
  claim @is_starting() and @current == old @turn and @current == (old self).leader()
  claim @distance(0) == (old self).distance(0)
  claim every priority: Priority {
    priority == @current or @lanes[priority] == (old @lanes)[priority]
  }

  edit lane = @lanes[@turn]
  work = try lane.first
  edit entry = @entries[work.index]
  queued_at = entry.meter.waiting_since
  lane.started = Run { work, ticket: entry.ticket, queued_at, cost_left: unknown_cost }
  entry.started_in = @turn
  entry.meter.serve(now)
  lane.first = entry.next.take()
  if lane.first is none { lane.last = none }
  @current = @turn
  work
}

// Gives the run that has just started its cost, and a stint.
pub fn Queue.charge(edit self, cost: Micros) {
  proved require @is_starting(), cost > 0
  claim 0 < @stint <= cost and @distance(0) <= (old self).distance(0)
  claim every priority: Priority {
    @cost_left(priority, 0)
      == if priority == @current { cost } else { (old self).cost_left(priority, 0) }
  }

  edit run = @lanes[@current].started else panic("a run has just started")
  run.cost_left = cost
  @stint = @count.limit(cost, is_oldest: @current == @oldest)
}

// Ends the stint with `unused` of it left. Its run finishes if it has now had all of its cost.
pub fn Queue.end_stint(edit self, unused: Micros, now: Duration) {
  spec had = old @stint - unused
  proved require @stint > 0, unused <= @stint, @is_up_to(now)
  claim @is_up_to(now)
  claim @stint == 0 and @waiting() == (old self).waiting()
  claim unused == 0 or (@has_work and @turn == old @turn and @leader() == (old self).leader())
  claim not @has_work or @distance(0) <= (old self).distance(had)
  claim every priority: Priority {
    @cost_left(priority, 0) == (old self).cost_left(priority, had)
  }

  claim @has_counted(had, old self)

  edit run = @lanes[@current].started else panic("a run has the stint")
  (used, is_oldest) = (@stint - unused, @current == @oldest)
  run.cost_left -= used
  @count.add(used, is_oldest)
  @stint = 0
  if run.cost_left == 0 {
    @entries[run.work.index].responses.record(now - run.queued_at, is_finished: true)
    @lanes[@current].started = none
    if is_oldest { @count.reset() }
    if @most_urgent == @least_urgent {
      // No other lane has work, as in a program that gives no priorities.
      @has_work = @lanes[@current].first is not none
    } else {
      (@has_work, @most_urgent, @oldest) = find_leaders(@lanes, @entries)
    }
  }

  @turn = if @count.is_catching_up() { @oldest } else { turn_taker(@lanes, @entries, @most_urgent) }
}

// The lane that takes this one's turn. That's itself, unless its oldest run is waiting for the same
// bottom half's last run to finish.
fn turn_taker(lanes: [Lane; priority_count], entries: [Entry], priority: Priority) -> Priority {
  proved require if lanes[priority].first is some(work) { work.index < entries.size }

  lane = lanes[priority]
  if lane.started is none and lane.first is some(work) {
    last = entries[work.index].started_in
    if lanes[last].started?.work == work { return last }
  }

  priority
}

// The ticket of the lane's oldest run.
fn Lane.ticket(self, entries: [Entry]) -> Ticket? {
  proved require @started is not none or (if @first is some(work) { work.index < entries.size })

  if @started is some(run) { run.ticket } else { entries[(try @first).index].ticket }
}

// Returns whether any lane has work, the most urgent that has, and the one with the oldest run.
fn find_leaders(lanes: [Lane; priority_count], entries: [Entry]) -> (Bool, Priority, Priority) {
  proved require every lane in lanes {
    if lane.first is some(work) { work.index < entries.size }
  }

  claim if result.0 {
    has_leaders(lanes, entries, result.1, priority_count - 1, result.2)
  } else {
    is_idle(lanes, entries)
  }

  var most_urgent: Priority = 0, oldest: Priority = 0, lowest: Ticket? = none
  for priority in 0..priority_count {
    invariant if lowest is not none {
      head(lanes[oldest], entries) == lowest
        and head(lanes[most_urgent], entries) is not none
        and most_urgent < priority
    }

    invariant every other in 0..priority {
      if head(lanes[other], entries) is some(ticket) {
        most_urgent <= other and lowest is some(least) and least <= ticket
      }
    }

    ticket = lanes[priority].ticket(entries) else continue
    if lowest is none { most_urgent = priority }
    if lowest is some(earlier) and earlier < ticket { continue }
    (oldest, lowest) = (priority, ticket)
  }

  (lowest is not none, most_urgent, oldest)
}

pub fn Queue.waits(self, work: BottomHalf, now: Duration) -> Waits {
  claim result.is_waiting == (@waiting()[work.index] is not none)

  @check_own(work)
  @entries[work.index].meter.report(now)
}

// A stint that has run out at this very moment may not have been ended yet.
pub fn Queue.responses(self, work: BottomHalf, now: Duration, has_run_out: Bool) -> Responses {
  @check_own(work)
  entry = @entries[work.index]
  var meter = entry.responses
  if @lanes[entry.started_in].started is some(run) and run.work == work {
    is_finished = has_run_out and entry.started_in == @current and run.cost_left == @stint
    meter.record(now - run.queued_at, is_finished)
  }

  if entry.meter.is_waiting() {
    meter.record(now - entry.meter.waiting_since, is_finished: false)
  }

  meter.report()
}
