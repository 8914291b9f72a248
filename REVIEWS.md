# Reviews

The bugs that these two reviews found have since been fixed, and so have the lingering trial and the
hidden wait. NOTES.md has what the owner has settled.

## 2027-01-06, of fcefea0

One bug, in storm masking. None was found in changing priorities.

### Bug: one late or spare interrupt can leave a healthy line pausing for good
**Input.** One edge line with the default settings, one device, and nothing else. The device is
raised at 0, 90 us, 180 us and so on for 10 s, and its handler costs 72 us. It's masked at 0, as a
driver might during start-up, and unmasked at 1,000 us.

**Right answer.** The line is healthy, and only the pulses around the mask merge. Its requests are
evenly spaced and more than `window` / `limit` apart, and each pass takes four fifths of that
spacing, so rule 8 in NOTES.md says that it's never paused. Without the mask it has no storms, and
all 111,112 pulses are served. Even if the owner allows one pause, a retry should find it healthy.

**What it did.** It failed every retry. After 10 s it's paused, with 438 storms, and 81,789 of its
111,112 pulses have merged. A level line whose handler lowers it gives the same numbers.

These go on failing too, over 10 s:

| Line | What upsets it | Storms | Merged |
|-|-|-:|-:|
| As above, but never masked | One spare pulse at 1,000 us | 438 | 81,788 of 111,113 |
| Level, with the defaults. A sensor with a 1 us handler, and then a gauge that's raised every 90 us, whose 71 us handler lowers it | The sensor is high from 0 to 5,040 us, and sound after that | 438 | 81,794 of the gauge's 111,112 |
| Edge, with `limit: 8`. Raised every 130 us, with a handler of only 5 us | Masked from 0 to 1,030 us | 478 | 54,468 of 76,924 |

With the defaults it takes a busy line. Of the 969 spacings from 32 to 1,000 us, after 1 ms of
chatter, none went on failing with a handler that takes 77% of the spacing, 130 did at 78%, and 897
at 80%. The last row shows that a lower limit needs no such load.

The window rule in README.md, which the owner gave, allows these pauses, and rule 8, which the owner
gave too, doesn't. So the fix may need the owner's word.

### Gaps for the owner to decide
Each is already named in README.md or NOTES.md, and was seen here.
- **A borrowed turn makes a whole unfinished run urgent** (the open question in NOTES.md). Ink has
  priority 7, costs 3 ms and starts at 0. At 10 us it's set to 0 and scheduled. Brake, of priority 1,
  is scheduled at 20 us, and starts at 6,000 us: it waits for both of Ink's runs, although the first
  was queued at 7. If Ink is set but not scheduled, Brake starts at 20 us.
- **Two bottom halves that always have equal priorities can overlap.** Ink and Align have priority
  7, and Ink starts at 0. At 10 us both are set to 2 and Align is scheduled. It starts at once, in the
  middle of Ink's run.
- **Another dispatcher's id is taken for this one's** (settled before priorities could change).
  Setting the priority of another dispatcher's first bottom half silently changes this one's first.
- **Lines within their limits can starve the rest** (settled). Two that each take 50 us of every 100,
  one after the other, kept a third waiting for the whole of a 1 s run.
- **An exchange of two like `Cpu`s isn't noticed,** and the dispatcher then refuses its own bottom
  halves as another's. A driver has to go out of its way to do that.

### What else was tried, and was right
- 10,000 random programs on an optimized build, against a second plain model in Python. The program,
  handlers and bottom halves all set priorities and scheduled, with many ties, borrowed turns,
  catch-ups and slices. Every call, its time, and the bottom halves' counts, longest waits and
  responses agreed. Those lines had no storm masking.
- Priorities of -1 and 8, and setting or reading a fourth bottom half of three, are refused in an
  optimized build.
- 20 million runs that each change their priority took 0.8 s among 100 bottom halves, and 2 s among a
  million. All were counted once.
- `claim never allocates` in a caller passes as README.md says, and fails if a driver allocates.
- A run that's cut off by the end of time is reported as unfinished.
- The sample press prints README.md's waits and responses, and handles tiny or bad options.

## 2027-01-06, a second review, of 5e229da

This looked where the first didn't: at several lines with storms, polls and masks, at the bottom
halves' patience, and at the package in a user's project. It found one small new bug. The code
hasn't changed, so the bug above is still open, and is the worse of the two.

### Bug: a run that the program schedules during a handler can wait for one pass too many
**Input.** The default settings, and edge lines 0 and 1, each with one device whose handler costs
500 us. Both are raised at 0. Brake has priority 0, costs 50 us and has a deadline of 600 us. The
program runs until 50 us, and schedules Brake.

**Right answer.** Brake starts at 500 us, with a response of 500 us, and isn't late. README.md says
"Once handlers have held the bottom halves up for 400 us, interrupts wait", and by then they've held
it up for 450 us.

**What it did.** Line 1's handler starts at 500 us, and Brake at 1,000 us. Its response is 1,000 us,
and it's reported as late. If it's scheduled 50 us earlier, at 0, it does start at 500 us.

A stuck sensor shows it too. With a 300 us handler from 0, Brake scheduled at 100 us starts at 900 us
and not at 600 us. With a 30 us handler, Brake scheduled at 1 us starts at 450 us and not at 420 us.
It takes a request from the program, not a driver, while no other run is unfinished.
tests/model.tests counts patience as the dispatcher does, so it can't catch this.

### More on the first review's bug: another line's stuck sensor is enough
Level line 0 is high from 0. An encoder has edge line 1 to itself, pulses evenly, keeps within its
limit and takes under a tenth of the processor. It should never be paused, and without the sensor it
never is. These are over 1 s, and the sensor's line has the defaults:

| Encoder's policy | Its pulses | Its handler | Sensor's handler | Encoder's storms | Merged |
|-|-|-:|-:|-:|-:|
| The defaults | Every 32 us, from 10 us | 3 us | 29 us | 28 | 15,915 of 31,250 |
| `limit: 13` | Every 80 us | 3 us | 50 us | 19 | 3,881 of 12,500 |
| `limit: 8` | Every 130 us | 5 us | 8 us | 48 | 5,446 of 7,693 |

So even with the defaults, a light line can be paused again and again, if it's near its limit. Of
the spacings tried with those, 32 and 33 us showed it, and 34, 36, 40, 50, 80 and 200 us didn't.
Rule 8 leaves this out, since something else is running, but README.md's "Healthy lines can be
paused too" doesn't name it either. A fix should be tried on these too.

### More gaps for the owner to decide
Each follows from README.md or NOTES.md, and was seen here.
- **A starved level device can look well.** One whose handler is called once, at 0, and leaves it
  high, was then kept out for 1 s by a stuck line with `storm: none`. Its report says that it isn't
  waiting, and that its longest wait is 0.
- **A driver that masks its stuck sensor cuts off the healthy neighbor,** despite rule 6, since a
  mask stops polls. A gauge on that line had 1 of its 500 requests served in 1 s.
- **A recovered line's next interrupt has no priority, however much later it comes.** Line 0's
  sensor stuck for 5 ms. An hour later its gauge asked at the same time as lines 1 to 10, whose
  handlers cost 50 us. It went last, and waited 508 us instead of 8 us.

### What else was tried, and was right
- 10,000 random programs, on an optimized build in a project made with `stet add`, against a plain
  model in Python. 6,410 had storms. They had up to 30 or so lines, shared and empty ones, polls,
  masks, slices, ties, and lines and devices added in mid-run and mid-pass. 490 differed. With the
  patience bug put into the model, every call and report of all 10,000 agreed.
- The encoders of the owner's earlier ticket (10 us every 40, and 50 us every 80) and the sample
  press's were never paused beside a stuck sensor, at any phase, with any sensor handler from 1 to
  200 us.
- Each setting, a cost and a deadline at 0, -1, 1 and the largest Int, in an optimized build, with
  the settings changed after they were made. The first two are refused, and the others work.
- 64 stuck lines with 100 devices each ran 100 simulated seconds in 2.3 s.
- Both presses are as fast as they were before priorities (rules 12 and 14). They took about twice
  README.md's times here, but so did the older commits.
- slow/add.sh passes.
