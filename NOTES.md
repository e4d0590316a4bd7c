# Notes

## Rules that must always hold
1. Useful work, lost work, saving and recovery add up exactly to the elapsed time.
2. A save that didn't finish protects nothing.
3. When my unsaved work reaches my ceiling, the next safe point gets a save, however reliable things
   have seemed, and whatever notice or figure I've given.
4. An interruption of any kind costs me exactly the work that no surviving save holds.
5. I'm never told to make a save that would protect nothing new, notice or no notice.
6. A report, a notice or a figure that's refused changes nothing, and one that makes sense is never
   refused.
7. If interruptions come at random, and I run long enough to meet a couple of hundred, five or more
   of them machine losses, following the advice wastes on average up to about a tenth more time than
   the best fixed schedule would have. The rule stops there. With a 5s local save, a 3m durable one,
   a 24h ceiling and the default guesses:
   - A machine that crashes every 3 hours and is never lost wastes 4.3% in 25 days, where a fixed
     schedule wastes 3.5%.
   - A machine that's taken away after exactly 4 hours of running wastes about 18% if I give no
     notice, where a fixed schedule wastes 8% or less.
   - A two-day job on a very reliable machine wastes 3.0%, where a fixed schedule wastes 0.2%.
8. I'm sent back to a save that finished and survived, and it holds exactly the work that's still
   called useful.
9. A snapshot brings back my totals, my work at risk, my notice, my figure and all that had been
   learned, unchanged. One that an earlier build wrote still reads back.
10. If I follow the advice, a crash or a machine loss costs me less than its ceiling and one step,
    even if it kills the adviser too, as long as I can write its snapshots. While one store is down,
    a crash costs less than the ceiling and two steps. Nothing limits the cost of a total loss, of a
    machine loss while the durable store is down, or of a crash while both are.
11. If I follow the advice and stop when told, an announced end costs me no work. That's provided
    the notice left time for a step and the save, no step outlasts my margin, no save fails or
    outlasts its estimate, and nothing else interrupts me.
12. A notice changes no total. It changes no advice but the last save's, however often I renew it,
    except that it puts off a trial that the last save would replace.
13. While a figure for the work left stands, it plus my useful work stays what it was when I gave
    it. Giving or withdrawing one changes no total.
14. Under a fixed time limit with no crashes, a job that gets moving with no figure also gets moving
    with one, true or not. That assumes a durable store that works, so that only the limit keeps a
    save from finishing.
15. No guess or earlier measurement rules out local saves for good, as long as my notices leave room
    to try one. Where they really are slow, and I guessed that truly, trials add at most a tenth to
    my waste, provided that I report a trial that's cut short.
16. The demo never resumes from a save with a flipped bit.

## Other rules that a user would notice
- By default only a durable save meets the ceiling, even where that stalls a job whose durable saves
  are cut short by crashes.
- The advice is never to wait for a store.
- Writing a snapshot gets no report of its own. Its time goes into the job's next report.
- A total loss is an interruption that no save survives. It's accepted while running and during any
  recovery, which then goes on. A later interruption in that recovery brings nothing back.
- Only crashes and machine losses have a rate. In all that the adviser learns, a total loss counts
  just as a machine loss would at that moment, so the two count once if they share a recovery.
- The demo reports a total loss when the durable save that it must load is missing or damaged, and a
  machine loss when the local one is. Any other error in reading stops it, since the save may be
  fine. A save from a build without checksums counts as damaged.
- **The rule against stalls.** A run is the time spent working and saving between two machine
  losses, and it's barren if no durable save finished in it. The fourth barren run since the last
  durable save, and each one after it, sets a deadline for the first durable save of every later
  run. That's three quarters of the barren run's length, or of the deadline so far if it's less.
  - A run under three quarters as long as one of the ten before it doesn't count.
  - The first safe point from the deadline on gets a durable save, if there's work to protect. A run
    gets one such try. If it fails or a crash cuts it short, the plan takes over.
  - The deadline stays once work is kept, and is in the snapshot. It rises only when a run with a
    durable save, and one of the ten before it, both had more room: to two fifths of what the
    shorter of the two leaves after a save. It never puts off a save that the plan would advise.
- **A notice** gives the time left and a margin. It takes no time, replaces any earlier one, and can
  be withdrawn at any time. It's refused during a recovery, or if either time is negative.
  - Every reported time counts it down, recovery included. It stands with 0s left, and lapses below.
  - It outlives an ordinary crash. A machine loss, a total loss or a planned stop ends it.
- **The last save.** The end is near while the time left is less than the margin plus the estimate
  of a durable save. Any work with no durable save then gets one, even if it seems too long to fit
  or one has just failed, unless I'm racing the end.
  - A durable save also takes the place of a local one after which the end would be near, or past.
  - The one exception to both is when unsaved work is at `ceiling` and the latest save was a durable
    one that failed. The advice is then to save locally.
- **Stopping.** I'm told to stop just when the end is near, all my useful work is saved durably, and
  some save has finished since I last started or recovered. A restore isn't a start, but a snapshot
  from a build without notices is taken to know of no such save.
  - An interruption of any kind while I'm told to stop is a planned stop. The rates and the rule
    against stalls ignore it, and further interruptions in its recovery. The ledger books them all,
    and the recovery is measured as usual. So a planned stop doesn't bring back a run's deadline.
  - I may be told to stop during the recovery from an ordinary crash. That crash still counts.
- **A figure** says how much work is left. It takes no time, replaces any earlier one, and can be
  given or withdrawn at any time, even during a recovery. It's refused if it's negative.
  - Reported work counts it down, and lost work is added back. Saving and recovering leave it alone.
  - It stands at 0s, and lapses below. Work that's lost after that doesn't bring it back.
  - If lost work takes it past the longest Duration, it reads as that until I work the excess off.
- **Sparing a save.** A save is worth making if no figure stands, or its estimate is no more than
  the work left. If the one that's due isn't, I'm told to continue.
  - At a run's deadline a figure spares and replaces nothing, until the run has had its try.
  - In place of a durable one I get a local one, if that's worth making and I've worked the plan's
    interval since my last save, finished or not. An interruption starts that interval again.
  - The save at a ceiling is never spared. If only `ceiling` is reached, a local save takes the
    place of a durable one that isn't worth making, provided it's quicker and hasn't just failed.
  - The last save isn't spared for outlasting the work. It also takes the place of a local save that
    was to stand in for a durable one. But if the end isn't near yet, and neither kind is worth
    making, I continue.
- **Racing the end.** While a figure stands, the work left is no more than the time left, and the
  estimate of a durable save is more, I'm told to continue, even past a local save that's due. At a
  ceiling or a run's deadline the advice is instead as with no notice. Stopping is as it always is.
- The demo exits with 1 if it can't write all of its result, and the next run prints all of it.
- The demo's time limit counts from the start of its process, and is for that run alone. If the demo
  overruns it, it still saves and stops as soon as it can.
- Useful work is all work that hasn't been lost, saved or not, so an interruption can lower it.
- Each estimate is the mean of the last 10 measurements. The first measurement replaces the guess.
- Interruption rates count only time spent working or saving. Time since the last interruption
  lengthens the estimate, so the plan relaxes in a quiet spell.
- An interruption during recovery counts toward a rate only if it's a machine loss after a crash,
  and neither is a planned stop.
- An unfinished save isn't a measurement, but its kind is taken to cost at least that long until one
  finishes.
- A restart from the beginning after a crash is learned as a recovery from a durable save.
- The plan never takes recovery from a local save to be slower than from a durable one.
- Local save times are forgotten after 20 durable saves in a row, and the guess applies again.
- **A trial** is a local save that's advised just to measure one. README.md says when it's due.
  - Only finished durable saves count toward the 30, and only crashes that aren't in a recovery.
    Once there are 30, the next local save to finish replaces the old times, trial or not.
  - A trial may meet `ceiling`. It waits at the durable ceiling, at a run's deadline, while it isn't
    worth making, and while the end would be near after it.
  - Any local save starts the wait again, finished or not. So does a second interruption while the
    trial is due, since I may have been killed in it. An older build's snapshot starts it too.
- The plan changes at every report but `:worked`, and on `restore`. A notice or a figure leaves it
  alone.
- Below the ceilings, a failed save is followed by another after an interval of work, or sooner if
  the other store is overdue, the run reaches its deadline or the end is near. A figure may spare
  that save. At a ceiling, every safe point gets a save until one that meets it finishes.
- A job's own saves, finished or not, restart the interval but can't crowd out the other store. A
  durable save is overdue half an interval after its planned time. After a failed durable save, a
  local one is overdue at two intervals of unsaved work.
- After a durable save fails, the next is local if there's unsaved work, even at the durable
  ceiling, unless it's the last save. While local saves fail, durable ones come at the pace that
  would be best with no local saves.
- A ceiling has to be more than 0s, and a guess can't be negative. A `durable_ceiling` below
  `ceiling` is allowed, and is then the one that's reached.
- A snapshot holds no settings. `restore` uses the ones that it's given.
