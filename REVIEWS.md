# Reviews

## 2027-01-06, of fcefea0

One bug, in storm masking. None was found in changing priorities.

### Bug: one late or spare interrupt can leave a healthy line pausing for good
**Input.** One edge line with the default settings, one device, and nothing else. The device is
raised at 0, 90 us, 180 us and so on for 10 s, and its handler costs 72 us. It's masked at 0, as a
driver might during start-up, and unmasked at 1,000 us.

**Right answer.** The line is healthy, and only the pulses around the mask merge. Its requests are
evenly spaced and more than `window` / `limit` apart, and each pass takes four fifths of that
spacing, so rule 8 in NOTES.md says that it's never paused. Without the mask it has no storms, and
all 111,112 pulses are served. Even if the owner allows one pause, a retry should find it healthy.

**What it did.** It failed every retry. After 10 s it's paused, with 438 storms, and 81,789 of its
111,112 pulses have merged. A level line whose handler lowers it gives the same numbers.

These go on failing too, over 10 s:

| Line | What upsets it | Storms | Merged |
|-|-|-:|-:|
| As above, but never masked | One spare pulse at 1,000 us | 438 | 81,788 of 111,113 |
| Level, with the defaults. A sensor with a 1 us handler, and then a gauge that's raised every 90 us, whose 71 us handler lowers it | The sensor is high from 0 to 5,040 us, and sound after that | 438 | 81,794 of the gauge's 111,112 |
| Edge, with `limit: 8`. Raised every 130 us, with a handler of only 5 us | Masked from 0 to 1,030 us | 478 | 54,468 of 76,924 |

With the defaults it takes a busy line. Of the 969 spacings from 32 to 1,000 us, after 1 ms of
chatter, none went on failing with a handler that takes 77% of the spacing, 130 did at 78%, and 897
at 80%. The last row shows that a lower limit needs no such load.

The window rule in README.md, which the owner gave, allows these pauses, and rule 8, which the owner
gave too, doesn't. So the fix may need the owner's word.

### Gaps for the owner to decide
Each is already named in README.md or NOTES.md, and was seen here.
- **A borrowed turn makes a whole unfinished run urgent** (the open question in NOTES.md). Ink has
  priority 7, costs 3 ms and starts at 0. At 10 us it's set to 0 and scheduled. Brake, of priority 1,
  is scheduled at 20 us, and starts at 6,000 us: it waits for both of Ink's runs, although the first
  was queued at 7. If Ink is set but not scheduled, Brake starts at 20 us.
- **Two bottom halves that always have equal priorities can overlap.** Ink and Align have priority
  7, and Ink starts at 0. At 10 us both are set to 2 and Align is scheduled. It starts at once, in the
  middle of Ink's run.
- **Another dispatcher's id is taken for this one's** (settled before priorities could change).
  Setting the priority of another dispatcher's first bottom half silently changes this one's first.
- **Lines within their limits can starve the rest** (settled). Two that each take 50 us of every 100,
  one after the other, kept a third waiting for the whole of a 1 s run.
- **An exchange of two like `Cpu`s isn't noticed,** and the dispatcher then refuses its own bottom
  halves as another's. A driver has to go out of its way to do that.

### What else was tried, and was right
- 10,000 random programs on an optimized build, against a second plain model in Python. The program,
  handlers and bottom halves all set priorities and scheduled, with many ties, borrowed turns,
  catch-ups and slices. Every call, its time, and the bottom halves' counts, longest waits and
  responses agreed. Those lines had no storm masking.
- Priorities of -1 and 8, and setting or reading a fourth bottom half of three, are refused in an
  optimized build.
- 20 million runs that each change their priority took 0.8 s among 100 bottom halves, and 2 s among a
  million. All were counted once.
- `claim never allocates` in a caller passes as README.md says, and fails if a driver allocates.
- A run that's cut off by the end of time is reported as unfinished.
- The sample press prints README.md's waits and responses, and handles tiny or bad options.
