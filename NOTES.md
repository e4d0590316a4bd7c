# Notes

## Rules that must always hold
1. Useful work, lost work, saving and recovery add up exactly to the elapsed time. Giving or
   withdrawing a notice or a figure changes none of them.
2. A save that didn't finish protects nothing.
3. When my unsaved work reaches my ceiling, the next safe point gets a save, however reliable things
   have seemed, and whatever notice or figure I've given.
4. An interruption of any kind costs me exactly the work that no surviving save holds.
5. I'm never told to make a save that would protect nothing new, notice or no notice.
6. A report, a notice or a figure that's refused changes nothing, and one that makes sense is never
   refused.
7. If interruptions come at random, and I run long enough to meet a couple of hundred, five or more
   of them machine losses, following the advice wastes on average up to about a tenth more time than
   the best fixed schedule would have. The rule stops there, and README.md shows how much worse it
   can be elsewhere.
8. I'm sent back to a save that finished and survived, and it holds exactly the work that's still
   called useful.
9. A snapshot brings back my totals, my work at risk, my notice, my figure and all that had been
   learned, unchanged. One that an earlier build wrote still reads back.
10. If I follow the advice, a crash or a machine loss costs me less than its ceiling and one step,
    even if it kills the adviser too, as long as I can write its snapshots. While one store is down,
    a crash costs less than the ceiling and two steps. Nothing limits the cost of a total loss, of a
    machine loss while the durable store is down, or of a crash while both are.
11. If I follow the advice and stop when told, an announced end costs me no work. That's provided
    the notice left time for a step and the save, no step outlasts my margin, no save fails or
    outlasts its estimate, and nothing else interrupts me.
12. A notice changes no advice but the last save's, however often I renew it, except that it puts
    off a trial that the last save would replace.
13. While a figure for the work left stands, it plus my useful work stays what it was when I gave
    it.
14. Under a fixed time limit with no crashes, a job that gets moving with no figure also gets moving
    with one, true or not. That assumes a durable store that works, so that only the limit keeps a
    save from finishing.
15. No guess or earlier measurement rules out local saves for good, as long as my notices leave room
    to try one. Where they really are slow, and I guessed that truly, trials add at most a tenth to
    my waste, provided that I report a trial that's cut short.
16. The demo never resumes from a save with a flipped bit.

## Other rules that a user would notice
These are the ones that neither SPEC.md nor README.md gives.

### Settings and reports
- A ceiling has to be more than 0s, and a guess can't be negative. A `durable_ceiling` below
  `ceiling` is allowed, and is then the one that's reached.
- A ceiling holds even where it stalls a job whose durable saves are cut short by crashes.
- Useful work is all work that hasn't been lost, saved or not, so an interruption can lower it.
  After a total loss, a later interruption in that recovery brings nothing back.
- A snapshot holds no settings, so `restore` uses the ones that it's given. The time to write one
  goes into the job's next report.
- If lost work takes a figure past the longest Duration, it reads as that until I work off the
  excess.

### Estimates
- Each estimate is the mean of the last 10 measurements. The first measurement replaces the guess.
- An unfinished save isn't a measurement, but its kind is taken to cost at least that long until one
  finishes.
- Only crashes and machine losses have a rate, which counts only time spent working or saving. Time
  since the last interruption lengthens the estimate, so the plan relaxes in a quiet spell.
- In all that the adviser learns, a total loss counts as a machine loss. An interruption during
  recovery counts only if it's the first machine loss after a crash, and isn't in a planned stop.
- A restart from the beginning after a crash is learned as a recovery from a durable save.

### The plan
- It changes at every report but `:worked`, and on `restore`.
- It never takes recovery from a local save to be slower than from a durable one.
- A job's own saves, finished or not, restart the interval but can't crowd out the other store. A
  durable save is overdue half an interval after its planned time. After a failed durable save, a
  local one is overdue at two intervals of unsaved work.
- A failed save is followed by another after an interval of work, unless a store is overdue or a
  higher rule applies. At a ceiling, every safe point gets a save until one that meets it finishes.
- After a durable save fails, the next is local if there's unsaved work, even at the durable ceiling
  or a deadline, unless it's the last save. While local saves fail, durable ones come at the pace
  that would be best with no local saves.

### The rule against stalls
- A run's length is its time spent working and saving, and it's barren if no durable save finished
  in it. A run under three quarters as long as one of the ten before it doesn't count.
- The fourth barren run since the last durable save, and each one after it, sets the deadline.
  That's three quarters of the barren run's length, or of the deadline so far if it's less.
- The first safe point from the deadline on gets the save, if there's work to protect. After the
  run's one try, the plan takes over, and a figure may spare its saves.
- The deadline stays once work is kept. It rises only when a run with a durable save, and one of the
  ten before it, both had more room: to two fifths of what the shorter of the two leaves after a
  save. It never puts off a save that the plan would advise.

### Trials
- Only finished durable saves count toward the 30, and only crashes that aren't in a recovery. Once
  there are 30, the next local save to finish replaces the old times, trial or not.
- Any local save starts the wait again, finished or not. So does a second interruption while the
  trial is due, since I may have been killed in it, and a snapshot from a build without trials.

### The last save and stopping
- The last save also takes the place of a local one that was to stand in for a durable one. But if
  the end isn't near yet, and neither kind is worth making, I continue.
- A restore isn't a start, so a save from before it can let me stop. A snapshot from a build without
  notices is taken to know of no such save.
- I may be told to stop during the recovery from an ordinary crash. That crash still counts.

### The demo
- It reports a machine loss if the local save that it must load is missing or damaged, and a total
  loss if the durable one is. A save from a build without checksums counts as damaged. Any other
  error in reading stops it, since the save may be fine.
- It exits with 1 if it can't write all of its result, and the next run prints all of it. The run
  after a result starts afresh.
- Its time limit has to be above zero, counts from the start of its process, and is for that run
  alone. If the demo overruns it, it still saves and stops as soon as it can.
