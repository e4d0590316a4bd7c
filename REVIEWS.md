# Reviews

## 2027-01-07, at bd15669
One bug was found. Unless a case says otherwise, steps are 1m, a local save takes 5s, the ceiling is
24h, and a recovery takes 10m and any time that the machine had left. Each save's guess is its true
time, and the other guesses are the defaults.

### Bug: a true figure can keep a job stalled for good
**Input.** A job has 90m of work, and its machine is lost after every hour of running. A durable save
takes 3m, but the guess is a cautious 2h. The job calls `set_work_left(90m)` once, at the start, which
is true. It gives no notice, and follows the advice.

**The right answer** is that the job gets moving and finishes, as it does with no figure, in 7 runs
and 471m. README.md says that a figure "only spares a save that's longer than the figure, so if you
leave it alone, it lapses within that much more work". It warns of a stall only for a figure that's
renewed too low, and says that a true one takes its risk "until you finish".

**What the program did.** After 30 days and 618 runs it had advised no durable save. Useful work was
0s, 616 hours were lost, the figure still stood, and the estimate was still 2h.

One hung save does the same with good guesses. Report `:worked(10m)`, `:save_unfinished(:durable, 6h)`,
a machine loss and its recovery. Then run a 5h job with a 3m durable save, on a machine that's lost
every 4h. With no figure it finishes in 12 runs. With a true figure it has kept nothing after 172.

Each answer alone meets the ticket's rule, which goes by the estimate, and NOTES.md lets a figure
spare the save at a run's deadline. It's the stall without end that no owner would want.

### For the owner to decide
All of these were seen. README.md or NOTES.md names 1, 2, 4, 5 and 6.
1. **The last save can keep a job from ever finishing.** With 15m of work, a true figure, a 30m
   durable save, and notice of a 20m limit with a 1m margin, every run is sent to a save that can't
   fit. Nothing is kept in 1,440 runs, and with no notice the job is done in 15m. A 50m job under a
   1h limit takes 91m with notice, and 51m without. The ticket would spare both saves, and rule 11
   doesn't ask for the first, since that notice leaves no time for it. This is NOTES.md's second
   open question.
2. **A figure that's renewed too low stalls a job.** A 10h job with a 3m durable save, on a machine
   that's lost every 4h, takes 706m. If it says after each step that 1m is left, it keeps nothing in
   30 days.
3. **The demo gives a wrong answer from a damaged save, with no warning.** Stop it with a 2s limit,
   flip the lowest bit of the durable save's last byte, and run it again. It resumed, printed 1274827
   primes where there are 1270607, and exited with 0. README.md only promises to notice a save that
   can't be decoded, but it offers the demo as a job to start from.
4. **Crashes that cut every durable save short stall a job at its ceiling.** With a 1h ceiling, a 30m
   durable save and a crash every 20m, 59m is kept in 30 days. With a `durable_ceiling` of 24h, the
   same 10h job finishes in 50 hours.
5. **A long run now and then turns off the rule against stalls.** Under a 1h limit, with a 30m durable
   save and the default guesses, 36% of the time is useful. If every tenth run lasts 3h, it's 12%.
6. **The save at a ceiling isn't spared.** An 80m job with a 1h ceiling and a 30m durable save takes
   112m, with a true figure or none. This is NOTES.md's first open question.
7. **A spared local save can shut out a durable one that's worth making.** Let one local save take
   1h, and a 3m durable one fail after 1s. With a true figure of 59m, no save at all is advised in
   those 59m. With no figure there are two.
8. **The demo can't carry on without its snapshot,** though its saves are whole. If that file is cut
   short, every run exits with 1. If it's missing, the demo starts again without a word, and removes
   the old durable save. Going back to an earlier build isn't possible either, since that build calls
   a new snapshot damaged.

### Also tried, with no bug found
- **Old snapshots.** 300 drawn stories from each of five earlier builds read back with the same totals
  and estimates. With no figure, their advice is that of the build before the ticket.
- **Extremes.** 600,000 drawn reports, with notices and figures, and times and settings from 0s to the
  longest Duration. Nothing panicked, the figure was always exact, the slowest report took 4ms, and
  the largest snapshot had 701 bytes.
- **Rule 7,** in about 240 worlds, with steps both shorter and longer than the plan's interval. The
  advice typically wasted 2% more than the best fixed schedule, and 13% more at worst.
- **True figures with true guesses,** under a 1h limit, with durable saves from 3m to 58m. All 30 jobs
  finished, and none later than with no figure.
- **README.md's three examples,** from another project.
- **The demo,** killed, stopped by its limit, run twice at once, given one folder for both stores,
  and given bad limits. It also runs through links, but stops with an error if the local one dangles.
