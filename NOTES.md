# Notes

## Rules that must always hold
1. No edge is lost. One that arrives while its line is masked or being handled is delivered later,
   though several may merge into one.
2. A level line that's still asserted is served again, once it's unmasked.
3. A scheduled bottom half always gets its turn, and its run finishes, even during a storm and
   however much urgent work arrives.
4. No bottom half starts again before its last run has finished.
5. A sensor that fires continuously can't starve the other lines. Its line is masked, and retried
   after a pause.
6. A healthy device that shares a storming line still gets attention, unless a driver has masked
   that line.
7. Dispatch allocates nothing.
8. With nothing else running, a line whose evenly spaced requests are at least `window` / `limit`
   apart, and whose passes each take at most four fifths of that spacing, is never paused so long
   as nothing has upset it. If its limit is 6 or more, it's paused once at most after a mask or a
   burst of extra requests has ended.
9. No window delivers more than `limit` interrupts and one spare. Even with a spare, a line that
   stops resting gets at most `limit` more interrupts before it's paused, and it doesn't get its
   priority back until it rests again.
10. An unfinished run of a bottom half gives way to less urgent ones only during catch-ups, and any
    two catch-ups have a whole allowance of other work between them. A run that's borrowing a turn
    is as urgent as the one that lends it.
11. A program that gives no priorities has its bottom halves run one at a time, in the order that
    they were queued.
12. Changing a priority never loses a run or adds one, and the reports count each run once.

## Other rules that a user would notice
Lines:
- Lines that keep within their limits may starve those below them, though polls and bottom halves
  still run. Someone who's trying out a design needs to see such an overload.
- A device that's attached while its line's handlers are running is called in that same pass.
- A level that falls before it's served is forgotten. `lower` does nothing on an edge line.

Storms:
- A masked line can rest. A driver's mask then counts as quiet time, so a line's trial can end while
  its sensor is still stuck.
- Unmasking doesn't end a storm's pause.
- A level line that falls and rises again at the same moment has had a break, so an interrupt that
  starts at that moment isn't delayed.
- A poll's time counts in no window, even if the poll outlasts the pause.

Bottom halves:
- A bottom half that's scheduled while it's running or suspended runs once more, behind the runs of
  its present priority that are already queued. Its unfinished run only borrows the turn once those
  have finished.
- A run that borrows a turn keeps its age. If it's the oldest, its time counts toward no allowance.
- A catch-up's time is used up even if nothing more urgent is waiting by then, and a run that's
  queued during one waits for the rest of it.

Waits:
- The longest wait includes requests that were withdrawn or are still waiting. The mean doesn't.
- Raising a level device that was left high is a new request, but doesn't restart the wait that
  counts toward its longest.
