# Notes

## Open questions about the spec
- **What is "too often"?** A plain count for each window of time never trips if the handler is slow,
  since a stuck line then fills every window with a few calls. So the window here only runs while
  the line is quiet. The price is that a healthy line which an overloaded processor never catches up
  with is masked and polled too.
- **Does a poll deliver a remembered edge?** Here it doesn't. The edge is still delivered when the
  line is unmasked, even if a poll has served its device by then, because a spare call is harmless
  and a lost one isn't.

## Rules that must always hold
1. No edge is lost. One that arrives while its line is masked or being handled is delivered later,
   though several may merge into one.
2. A level line that's still asserted is served again, once it's unmasked.
3. A scheduled bottom half always gets its turn, even during a storm.
4. No bottom half starts again before its last run has finished.
5. A sensor that fires continuously can't starve the other lines. Its line is masked, and retried
   after a pause.
6. A healthy device that shares a storming line still gets attention.
7. Dispatch allocates nothing.
