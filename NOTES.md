# Notes

## Open questions about the spec
- **What is "too often"?** A plain count for each window of time never trips if the handler is slow,
  since a stuck line then fills every window with a few calls. So the window here only runs while
  the line is quiet. The price is that a frequent healthy line is masked and polled too, if the
  processor doesn't catch up with it for 32 interrupts, as during a slow sensor's retries. Beside a
  stuck sensor with a 100 us handler, a line that fires every 40 us is paused nearly all the time,
  and one that fires every 80 us isn't. Counting a line's wait for the processor as quiet would
  spare it, but could let more real storms through.
- **Should lines that keep within their limits be able to starve the ones below?** Here they can, if
  together they fill the processor. A sensor that takes 450 us of every 500, and an urgent line that
  takes the other 50, starve the rest for good, and neither is masked. Running the round all the time
  would prevent that, but priority would then decide only every other pass.
- **Should an id say which dispatcher it's from?** Here it's only a number, so one from another
  dispatcher acts on whatever has that number here. To notice that, or an exchange of two like
  `Cpu`s, `Dispatcher.new` would need a tag from its caller, or a grant of random numbers.
- **Does a poll deliver a remembered edge?** Here it doesn't. The edge is still delivered when the
  line is unmasked, even if a poll has served its device by then, because a spare call is harmless
  and a lost one isn't.

## Rules that must always hold
1. No edge is lost. One that arrives while its line is masked or being handled is delivered later,
   though several may merge into one.
2. A level line that's still asserted is served again, once it's unmasked.
3. A scheduled bottom half always gets its turn, even during a storm.
4. No bottom half starts again before its last run has finished.
5. A sensor that fires continuously can't starve the other lines. Its line is masked, and retried
   after a pause.
6. A healthy device that shares a storming line still gets attention.
7. Dispatch allocates nothing.

## Other rules that a user would notice
- Unless a line that has stormed is waiting, healthy lines go strictly by priority. If lines that
  keep within their storm limits, or have none, fill the processor with the bottom halves, the
  healthy lines below them wait. Polls and bottom halves still run.
- Masking a line doesn't cut short a pass that has begun, so its later handlers are still called.
- A device that's attached while its line's handlers are running is called in that same pass.
- A driver's mask stops polls too, and counts as quiet time if the line rested meanwhile. Unmasking
  doesn't end a storm's pause.
- A level that falls before it's served is forgotten. `lower` does nothing on an edge line.
- A bottom half that's scheduled while it's running runs once more, from the back of the queue.
- Bottom halves don't interrupt each other, so a long one delays those behind it.
- A wait runs from the first request that hasn't been served to the start of the driver's code. A
  level device that stays high has made one request, however often its handler is called.
- The longest wait includes requests that were withdrawn or are still waiting. The mean doesn't.
- A line is reported as on trial until its next interrupt shows that it has calmed down.
