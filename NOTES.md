# Notes

## Open questions about the spec
- Is a tenth slower still "about as fast"? Spares, and the waits of devices that are left high, need
  a little work at every interrupt, which adds about that much to each press. It's taken to be.

## Rules that must always hold
1. No edge is lost. One that arrives while its line is masked or being handled is delivered later,
   though several may merge into one.
2. A level line that's still asserted is served again, once it's unmasked.
3. A scheduled bottom half always gets its turn, even during a storm.
4. No bottom half starts again before its last run has finished.
5. A sensor that fires continuously can't starve the other lines. Its line is masked, and retried
   after a pause.
6. A healthy device that shares a storming line still gets attention, unless a driver has masked
   that line.
7. Dispatch allocates nothing.
8. With nothing else running, a line whose evenly spaced requests are at least `window` / `limit`
   apart, and whose passes each take at most four fifths of that spacing, is never paused so long
   as nothing has upset it.
9. A line that stops resting gets at most `limit` more interrupts before it's paused, and doesn't
   get its priority back until it rests again.
10. An unfinished run of a bottom half gives way to less urgent ones only during catch-ups, and any
    two catch-ups have a whole allowance of other work between them. A run that's borrowing a turn
    is as urgent as the one that lends it.
11. Every run finishes, however much urgent work arrives.
12. A program that gives no priorities has its bottom halves run one at a time, in the order that
    they were queued, and is about as fast as it would be if there were no priorities to give.
13. Changing a priority never loses a run or adds one, and the reports count each run once.
14. A program that changes no priority gets the same calls at the same times, and is about as fast,
    as it would if priorities couldn't change.
15. A line such as rule 8 describes, with a limit of 6 or more, is paused once at most after a mask
    or a burst of extra requests has ended.
16. No window delivers more than `limit` interrupts and one spare.

## Other rules that a user would notice
- Settled by the owner: lines that keep within their limits may starve those below them. Someone
  who's trying out a design needs to see an overload, so the round doesn't run all the time. Unless
  a line that has stormed is waiting, healthy lines go strictly by priority. Polls and bottom halves
  still run.
- Settled by the owner: an id stays a plain number, with the limits that README.md gives.
- Settled by the owner: a poll doesn't use up a remembered edge, which is still delivered after the
  pause.
- Settled by the owner: "about as fast" is meant for whole programs, such as the two presses. The
  10 ns that priorities add to each run of a bottom half is accepted.
- Settled by the owner: borrowed turns are right as built, with rule 10 as it's worded. Setting a
  priority without scheduling lends nothing. Runs that were queued with different priorities may
  overlap.
- Settled by the owner: a driver's mask stops polls on purpose, so rule 6 is about lines that no
  driver has masked.
- Settled by the owner: rule 8 is about a line that nothing has upset.
- Masking a line doesn't cut short a pass that has begun, so its later handlers are still called.
- A device that's attached while its line's handlers are running is called in that same pass.
- A driver's mask counts as quiet time if the line rested meanwhile. Unmasking doesn't end a storm's
  pause.
- A level that falls before it's served is forgotten. `lower` does nothing on an edge line.
- A bottom half that's scheduled while it's running or suspended runs once more, behind the runs of
  its present priority that are already queued. Its unfinished run only borrows the turn once those
  have finished.
- Runs of the same priority don't suspend each other, so a long one delays those behind it.
- A run that borrows a turn keeps its age. If it's the oldest, its time counts toward no allowance.
- A catch-up's time is used up even if nothing more urgent is waiting by then, and a run that's
  queued during one waits for the rest of it.
- Raising a level device that was left high is a new request, but doesn't restart the wait that
  counts toward its longest.
- The longest wait includes requests that were withdrawn or are still waiting. The mean doesn't.
- A level line that falls and rises again at the same moment has had a break, so an interrupt that
  starts at that moment isn't delayed.
- A poll's time counts in no window, even if the poll outlasts the pause.
- A masked line can rest, so its trial can end while its sensor is still stuck.
