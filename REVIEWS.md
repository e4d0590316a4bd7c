# Reviews

## 2027-01-07, at bd15669
One bug was found. Unless a case says otherwise, steps are 1m, a local save takes 5s, the ceiling is
24h, and a recovery takes 10m and any time that the machine had left. Each save's guess is its true
time, and the other guesses are the defaults.

### Bug: a true figure can keep a job stalled for good
**Input.** A job has 90m of work, and its machine is lost after every hour of running. A durable save
takes 3m, but the guess is a cautious 2h. The job calls `set_work_left(90m)` once, at the start, which
is true. It gives no notice, and follows the advice.

**The right answer** is that the job gets moving and finishes, as it does with no figure, in 7 runs
and 471m. README.md says that a figure "only spares a save that's longer than the figure, so if you
leave it alone, it lapses within that much more work". It warns of a stall only for a figure that's
renewed too low, and says that a true one takes its risk "until you finish".

**What the program did.** After 30 days and 618 runs it had advised no durable save. Useful work was
0s, 616 hours were lost, the figure still stood, and the estimate was still 2h.

One hung save does the same with good guesses. Report `:worked(10m)`, `:save_unfinished(:durable, 6h)`,
a machine loss and its recovery. Then run a 5h job with a 3m durable save, on a machine that's lost
every 4h. With no figure it finishes in 12 runs. With a true figure it has kept nothing after 172.

Each answer alone meets the ticket's rule, which goes by the estimate, and NOTES.md lets a figure
spare the save at a run's deadline. It's the stall without end that no owner would want.

### For the owner to decide
All of these were seen. README.md or NOTES.md names 1, 2, 4, 5 and 6.
1. **The last save can keep a job from ever finishing.** With 15m of work, a true figure, a 30m
   durable save, and notice of a 20m limit with a 1m margin, every run is sent to a save that can't
   fit. Nothing is kept in 1,440 runs, and with no notice the job is done in 15m. A 50m job under a
   1h limit takes 91m with notice, and 51m without. The ticket would spare both saves, and rule 11
   doesn't ask for the first, since that notice leaves no time for it. This is NOTES.md's second
   open question.
2. **A figure that's renewed too low stalls a job.** A 10h job with a 3m durable save, on a machine
   that's lost every 4h, takes 706m. If it says after each step that 1m is left, it keeps nothing in
   30 days.
3. **The demo gives a wrong answer from a damaged save, with no warning.** Stop it with a 2s limit,
   flip the lowest bit of the durable save's last byte, and run it again. It resumed, printed 1274827
   primes where there are 1270607, and exited with 0. README.md only promises to notice a save that
   can't be decoded, but it offers the demo as a job to start from.
4. **Crashes that cut every durable save short stall a job at its ceiling.** With a 1h ceiling, a 30m
   durable save and a crash every 20m, 59m is kept in 30 days. With a `durable_ceiling` of 24h, the
   same 10h job finishes in 50 hours.
5. **A long run now and then turns off the rule against stalls.** Under a 1h limit, with a 30m durable
   save and the default guesses, 36% of the time is useful. If every tenth run lasts 3h, it's 12%.
6. **The save at a ceiling isn't spared.** An 80m job with a 1h ceiling and a 30m durable save takes
   112m, with a true figure or none. This is NOTES.md's first open question.
7. **A spared local save can shut out a durable one that's worth making.** Let one local save take
   1h, and a 3m durable one fail after 1s. With a true figure of 59m, no save at all is advised in
   those 59m. With no figure there are two.
8. **The demo can't carry on without its snapshot,** though its saves are whole. If that file is cut
   short, every run exits with 1. If it's missing, the demo starts again without a word, and removes
   the old durable save. Going back to an earlier build isn't possible either, since that build calls
   a new snapshot damaged.

### Also tried, with no bug found
- **Old snapshots.** 300 drawn stories from each of five earlier builds read back with the same totals
  and estimates. With no figure, their advice is that of the build before the ticket.
- **Extremes.** 600,000 drawn reports, with notices and figures, and times and settings from 0s to the
  longest Duration. Nothing panicked, the figure was always exact, the slowest report took 4ms, and
  the largest snapshot had 701 bytes.
- **Rule 7,** in about 240 worlds, with steps both shorter and longer than the plan's interval. The
  advice typically wasted 2% more than the best fixed schedule, and 13% more at worst.
- **True figures with true guesses,** under a 1h limit, with durable saves from 3m to 58m. All 30 jobs
  finished, and none later than with no figure.
- **README.md's three examples,** from another project.
- **The demo,** killed, stopped by its limit, run twice at once, given one folder for both stores,
  and given bad limits. It also runs through links, but stops with an error if the local one dangles.

## 2027-01-07, at 89c9d39
Three more bugs were found, in the same code. This review looked at wrong guesses, saves under a
second, slow local saves, stores that are down, and limits that leave the local disk. The settings
above apply here too, except that all guesses are the defaults unless a case gives them.

### Bug: one slow local save, or one cautious guess, ends local saves for good
**Input.** A local save takes 20ms, a durable one 500ms, and steps are 1s. Report `:worked(1m)`,
`:saved(:local, 1m)`, `:worked(1m)` and `:saved(:durable, 500ms)`. Then follow the advice for 30 days
of work, with a crash every 15m and a 1s recovery.

**The right answer** is that local saves come back. NOTES.md says that their times are forgotten
after 20 durable saves in a row, "so that they get measured again".

**What the program did.** It advised 80,667 durable saves and no local one. The local estimate ended
at the default guess of 1s.

That breaks rule 7 too. With random crashes every 15m and machine losses every 12h (1m to recover),
eight seeds of five days each waste 1.3%, as a fixed schedule does. If just the 100th local save
takes 1m, they waste 3.6%.

A guess does the same with no slow save, though README.md says that guesses are used only "until each
thing has been measured". In both of these, no local save was ever advised:
- That world, with the true guess `durable_save: 500ms` and no other, wastes 3.6%.
- README.md's flaky driver, with 10s steps and the one guess `local_save: 5m`, wastes **61%** of ten
  days. With the default guesses it wastes 17%.

### Bug: the demo throws away a finished job whose result it couldn't write
**Input.** Run `demo local durable > /dev/full`, as if the result's disk were full. Then run it again
with an output that works.

**The right answer** is that the second run resumes from the last save and prints the count, as it
would after a kill at that point. The result was never delivered, and both saves were whole.

**What the program did.** The first run said that it couldn't write its output, and exited with 101,
but its snapshot was already gone. The second counted from 2 again, and reported 0s lost. README.md
offers the demo as a job to start from, and a real one would lose all of its work.

### Bug: a true figure can stall a job even when the guesses are true
**Input.** A job has 60m of work, and its machine is lost after every hour. A local save takes 5m and
a durable one 57m, and those are the guesses. It calls `set_work_left(60m)` once, at the start.

**The right answer** is that it finishes, as it does in 35 runs with no figure.

**What the program did.** After 618 runs it had kept 3m. The other 57m would fit in a run, but the
local save that's advised in place of the durable one takes it past the hour. As in the first
review's bug, each answer meets the ticket's rule, but here no estimate is wrong. It's a narrow case:
315 jobs with durable saves of 30m to 55m had no such stall.

### For the owner to decide
All of these were seen, and README.md or NOTES.md names each, at least in part.
1. **While the durable store is down, a job at its ceiling all but stops.** With a 1h ceiling, 1s
   steps and tries that fail after 30s, it does 134m of work in a day. With a `durable_ceiling` of
   1000h it does 1,397m.
2. **A time limit that leaves the local disk can stall a job for good,** since it's a crash. With a
   1h limit and 30m saves of both kinds, 2m is kept in 618 runs. Reported as a machine loss, 35% of
   the time is useful. A notice with a 1m margin also keeps 2m, as the estimate sticks at 23m, though
   README.md warns only of "the first runs". A 90s margin gives 39%.
3. **A local recovery that really is the slower one breaks rule 7,** which makes no exception for it.
   If it takes 1h on README.md's cluster, the advice wastes 30%. A durable save every 30m wastes 20%.
4. **The fewest snapshots that README.md allows cost much under a time limit.** With a 1h limit and
   snapshots only after saves and recoveries, the useful share falls from 36% to 21% with a 30m
   durable save, and from 15% to 4% with a 45m one.
5. **With notice, a save that gets slower costs many runs.** After 100 runs under a 4h limit with a
   1m margin, let the durable save go from 3m to 4m. The next 11 runs all lose work.
6. **With notice, late runs lose work when local times are forgotten.** With a 1h limit, a 1m margin,
   a 10m local save and a 30m durable one, 13 of 618 runs lose work, the last being run 575. With a
   true local guess, none does.

### Also tried, with no bug found
- **The plan,** against a separate search, for 4,000 drawn estimates and ceilings. It was within 0.5%
  of the least waste.
- **Rule 7,** in 22 drawn worlds with saves of 2ms to 1.5s (8% more waste at worst), with save and
  recovery times that vary widely, and with guesses far too high for the durable save, its recovery
  and the times between interruptions (11% more at worst).
- **Planned stops reported as crashes,** with a 12h wait, among real crashes.
- **The demo,** sent TERM, INT and HUP, frozen past its limit, and with its local or durable folder
  removed while it ran. Also with nested, swapped, empty and non-UTF-8 folder names, a full disk for
  its log, and the largest limit.
