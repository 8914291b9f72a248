// The terms that the queue's claims are stated in. None of this is compiled. Where there's a `was`,
// it's the queue before a call, and `self` is the queue after it.

part of bottom_halves

// What always holds.

// The ticket of this bottom half's waiting run, if it has one in the lane.
spec fn ticket_in(entries: [Entry], priority: Int, work: BottomHalf?) -> Ticket? {
  entry = try entries.get((try work).index)
  if entry.queued_in == priority and entry.meter.is_waiting() { entry.ticket } else { none }
}

// Whether each lane leads through all the runs of its priority and no others, in the order that
// they were queued, and no two runs have the same ticket. A bottom half has one started run at
// most, which is older than its waiting one.
spec fn is_linked(lanes: [Lane; priority_count], entries: [Entry], next_ticket: Ticket) -> Bool {
  opaque
  (every priority: Priority {
    lane = lanes[priority]
    (lane.first is none) == (lane.last is none)
      and (lane.first is none or ticket_in(entries, priority, lane.first) is not none)
      and (lane.last is none or ticket_in(entries, priority, lane.last) is not none)
      and if lane.started is some(run) {
        run.cost_left > 0
          and run.ticket < next_ticket
          and entries.get(run.work.index) is some(own)
          and own.started_in == priority
          and run.ticket <= own.ticket
          and (every entry in entries {
            not entry.meter.is_waiting() or entry.ticket != run.ticket
          })
          and every other: Priority {
            other == priority or lanes[other].started?.ticket != run.ticket
          }
      }
  })
    and (every entry in entries {
      lane = lanes[entry.queued_in]
      if entry.meter.is_waiting() {
        entry.ticket < next_ticket
          and (if lane.started is some(run) { run.ticket < entry.ticket })
          and ticket_in(entries, entry.queued_in, lane.first) is some(first)
          and ticket_in(entries, entry.queued_in, lane.last) is some(last)
          and first <= entry.ticket <= last
          and (entry.next is none
            or (ticket_in(entries, entry.queued_in, entry.next) is some(next)
              and entry.ticket < next))
      } else {
        entry.next is none
      }
    })
    and every at, entry in entries {
      every other_at, other in entries {
        if at != other_at and entry.meter.is_waiting() and other.meter.is_waiting() {
          entry.ticket != other.ticket
            and if entry.queued_in == other.queued_in and entry.ticket < other.ticket {
              ticket_in(entries, entry.queued_in, entry.next) is some(next) and next <= other.ticket
            }
        }
      }
    }
}

// The ticket of the lane's oldest unfinished run.
spec fn head(lane: Lane, entries: [Entry]) -> Ticket? {
  if lane.started is some(run) {
    run.ticket
  } else {
    (try entries.get((try lane.first).index)).ticket
  }
}

spec fn is_idle(lanes: [Lane; priority_count], entries: [Entry]) -> Bool {
  opaque
  every priority: Priority { head(lanes[priority], entries) is none }
}

// Whether these are the first lane that has work, one that no work comes after, and the one with
// the oldest run.
spec fn has_leaders(
  lanes: [Lane; priority_count],
  entries: [Entry],
  most_urgent: Priority,
  least_urgent: Priority,
  oldest: Priority,
) -> Bool {
  opaque
  head(lanes[most_urgent], entries) is not none
    and head(lanes[oldest], entries) is some(lowest)
    and every priority: Priority {
      if head(lanes[priority], entries) is some(ticket) {
        most_urgent <= priority <= least_urgent and lowest <= ticket
      }
    }
}

// Whether the `taker` lane is the one to run in the `leader`'s turn. That's the leader itself,
// unless its oldest run is waiting, and the same bottom half has a started run.
spec fn takes_turn(lanes: [Lane; priority_count], taker: Priority, leader: Priority) -> Bool {
  opaque
  if lanes[leader].started is none and lanes[leader].first is some(work) {
    lanes[taker].started?.work == work
      or (taker == leader and every other: Priority { lanes[other].started?.work != work })
  } else {
    taker == leader
  }
}

// What those add up to for a bottom half that has an unfinished run. Nothing less urgent has the
// turn, nor anything as urgent that was queued later, unless an older run is catching up. The turn
// is only lent to the run that the lender has to wait for.
pub proof fn Queue.gives_way_rightly(self, work: BottomHalf, priority: Priority, ticket: Ticket) {
  require work.index < @entries.size
  require ticket_in(@entries, priority, work) == ticket
    or @lanes[priority].started?.ticket == ticket

  claim @has_work
    and head(@lanes[@leader()], @entries) is some(chosen)
    and if @count.is_catching_up() {
      chosen <= ticket and @turn == @leader()
    } else {
      (@leader(), chosen) <= (priority, ticket)
    }

  claim @turn == @leader()
    or (@lanes[@leader()].started is none
      and @lanes[@turn].started is some(run)
      and @lanes[@leader()].first == run.work)
}

// What the scheduler sees.

// The lane whose turn it is, even if it has lent that turn.
pub spec fn Queue.leader(self) -> Priority {
  if @count.is_catching_up() { @oldest } else { @most_urgent }
}

// The priority and the ticket of each bottom half's waiting run.
pub spec fn Queue.waiting(self) -> [(Priority, Ticket)?] { waiting_places(@entries) }

spec fn waiting_places(entries: [Entry]) -> [(Priority, Ticket)?] {
  opaque
  entries.map(entry => {
    if entry.meter.is_waiting() { (entry.queued_in, entry.ticket) } else { none }
  })
}

// The priority that each bottom half has now.
pub spec fn Queue.priorities(self) -> [Priority] { priorities_of(@entries) }

spec fn priorities_of(entries: [Entry]) -> [Priority] {
  opaque
  entries.map(entry => entry.priority)
}

// What the lane's started run still needs once `used` of the stint has gone, or 0 if it has none.
pub spec fn Queue.cost_left(self, priority: Priority, used: Int) -> Int {
  run = @lanes[priority].started else return 0
  if priority == @current { run.cost_left - used } else { run.cost_left }
}

// Whether a run has started, and has yet to be charged for.
pub spec fn Queue.is_starting(self) -> Bool {
  @has_work
    and @stint == 0
    and @cost_left(@current, 0) == unknown_cost
    and if @count.is_catching_up() { @current == @oldest } else { @most_urgent <= @current }
}

// How far every run is from finishing once `used` of the stint has gone: which run is the oldest,
// what that still needs, and how much longer it may be passed over.
pub spec fn Queue.distance(self, used: Int) -> (Int, Int, Int) {
  lane = @lanes[@oldest]
  (allowance, length) = (@count.policy.allowance.micros(), @count.policy.length.micros())
  (
    -(head(lane, @entries) else 0),
    if lane.started is none { unknown_cost } else { @cost_left(@oldest, used) },
    if @count.is_catching_up() {
      if @count.caught_up + used == length { allowance } else { 0 }
    } else {
      allowance - @count.passed_over - (if @current == @oldest { 0 } else { used })
    },
  )
}

// What a call does.

// Whether the started runs and their time are as they were, and the oldest run is still the oldest.
pub spec fn Queue.only_queued(self, was: Queue) -> Bool {
  (@current, @stint, @count) == (was.current, was.stint, was.count)
    and (every priority: Priority { @lanes[priority].started == was.lanes[priority].started })
    and if was.has_work {
      @has_work
        and @oldest == was.oldest
        and @leader() <= was.leader()
        and @distance(0) == was.distance(0)
    }
}

// Whether the bottom half has a waiting run, and the others' are as they were. Unless it had one
// already, that's the newest run, and has the bottom half's present priority.
pub spec fn Queue.has_queued(self, work: BottomHalf, was: Queue) -> Bool {
  entry = was.entries.get(work.index) else return false
  place = was.waiting()[work.index] else (entry.priority, was.next_ticket)
  @waiting() == was.waiting().with_item_at(work.index, place)
}

// Whether the run that has just started is this bottom half's only started run, in the lane that it
// was queued in, and the others that `were` waiting still are.
pub spec fn Queue.has_started(self, work: BottomHalf, were: [(Priority, Ticket)?]) -> Bool {
  @lanes[@current].started is some(run)
    and run.work == work
    and (every other: Priority { other == @current or @lanes[other].started?.work != work })
    and were.get(work.index) is some(some(place))
    and place == (@current, run.ticket)
    and @waiting() == were.with_item_at(work.index, none)
}

// Whether this bottom half's priority is all that has changed, so that no run or report has.
pub spec fn Queue.only_set(self, work: BottomHalf, priority: Priority, was: Queue) -> Bool {
  entry = was.entries.get(work.index) else return false
  @entries == was.entries.with_item_at(work.index, Entry { ..entry, priority })
    and identical(self, Queue { ..was, entries: @entries })
}

// Whether the count has been told of just the time that the stint's run `had`. It only returns to 0
// when a catch-up has had exactly its length, or the oldest run finishes no later than that.
spec fn Queue.has_counted(self, had: Int, was: Queue) -> Bool {
  is_oldest = was.current == was.oldest
  if was.count.is_catching_up() and was.count.caught_up + had > was.count.policy.length.micros() {
    false
  } else if is_oldest and was.cost_left(was.current, had) == 0 {
    @count.passed_over == 0
  } else if not was.count.is_catching_up() {
    @count.passed_over == was.count.passed_over + (if is_oldest { 0 } else { had })
      and @count.caught_up == 0
  } else if was.count.caught_up + had < was.count.policy.length.micros() {
    @count.is_catching_up() and @count.caught_up == was.count.caught_up + had
  } else {
    @count.passed_over == 0
  }
}
