# Notes

## Open questions
- **Is work that has only a local save "unsaved"?** SPEC.md gives one ceiling and two kinds of save.
  If local saves satisfied it, losing the machine could still cost days. So by default the ceiling
  applies to both, and reaching it gets a durable save. A user who can bear more for that rarer
  failure sets `durable_ceiling`. The price is that a job whose durable saves are nearly always
  interrupted stalls at that ceiling, and doesn't run on with more at risk than was allowed.
- **What are the kinds of failure?** SPEC.md doesn't name them. There's one for each kind of save: a
  crash, which local saves survive, and a machine loss, which only durable saves survive.
- **Should the advice cope with a fixed time limit?** SPEC.md speaks only of rates, so the plan takes
  interruptions to be random. If a durable save takes about two fifths of the limit or more, a job
  that loses its machine at each limit keeps no work at all, unless its ceiling leaves time to save.
  One that only crashes there nearly stalls too, far below its ceilings, if the save takes almost all
  of the limit. The alternatives are a setting for the limit, or saving sooner after each save that
  was cut short.
- **What should a job do when a store can't be used?** The advice is never to stop, so work at risk
  grows without limit while the durable store is down. There's also no report for a durable save
  that can't be read, so the ledger goes on counting it. The alternatives are advice to wait, and a
  third kind of interruption.
- **Where does time go that's none of the four kinds?** Writing a snapshot is neither work nor a save,
  and has no report. The demo counts it as work, and counts the step or save that a kill cut short
  as recovery.

## Rules that must always hold
1. Useful work, lost work, saving and recovery add up exactly to the elapsed time.
2. A save that didn't finish protects nothing.
3. When my unsaved work reaches my ceiling, the next safe point gets a save, however reliable things
   have seemed.
4. An interruption costs me exactly the work that no surviving save holds.
5. I'm never told to make a save that would protect nothing new.
6. A report that's refused changes nothing, and one that makes sense is never refused.
7. If interruptions come at random, and I run long enough to meet a couple of hundred, five or more
   of them machine losses, following the advice wastes on average up to about a tenth more time than
   the best fixed schedule would have. The rule stops there. With a 5s local save, a 3m durable one,
   a 24h ceiling and the default guesses:
   - A machine that crashes every 3 hours and is never lost wastes 4.3% in 25 days, where a fixed
     schedule wastes 3.5%.
   - A machine that's taken away after exactly 4 hours of running wastes about 18%, where a fixed
     schedule wastes 8% or less.
   - A two-day job on a very reliable machine wastes 3.0%, where a fixed schedule wastes 0.2%.
8. I'm sent back to a save that finished and survived, and it holds exactly the work that's still
   called useful.
9. A snapshot brings back my totals, my work at risk and all that had been learned, unchanged.
10. If I follow the advice, an interruption costs me less than its ceiling and one step, even if it
    kills the adviser too, as long as I can write its snapshots. While one store is down, a crash
    costs less than the ceiling and two steps. Nothing limits the cost of a machine loss while the
    durable store is down, or of a crash while both are.

## Other rules that a user would notice
- Useful work is all work that hasn't been lost, saved or not, so an interruption can lower it.
- Each estimate is the mean of the last 10 measurements. The first measurement replaces the guess.
- Interruption rates count only time spent working or saving. Time since the last interruption
  lengthens the estimate, so the plan relaxes in a quiet spell.
- An interruption during recovery counts toward a rate only if it's a machine loss after a crash.
- An unfinished save isn't a measurement, but its kind is taken to cost at least that long until one
  finishes.
- A restart from the beginning after a crash is learned as a recovery from a durable save.
- The plan never takes recovery from a local save to be slower than from a durable one.
- Local save times are forgotten after 20 durable saves in a row, so that they get measured again.
- The plan changes at every report but `:worked`, and on `restore`.
- Below the ceilings, a failed save is followed by another after an interval of work, or sooner if
  the other store is overdue. At a ceiling, every safe point gets a save until one that meets it
  finishes.
- A job's own saves, finished or not, restart the interval but can't crowd out the other store. A
  durable save is overdue half an interval after its planned time. After a failed durable save, a
  local one is overdue at two intervals of unsaved work.
- After a durable save fails, the next is local if there's unsaved work, even at the durable ceiling.
  While local saves fail, durable ones come at the pace that would be best with no local saves.
- A ceiling has to be more than 0s, and a guess can't be negative. A `durable_ceiling` below
  `ceiling` is allowed, and is then the one that's reached.
- A snapshot holds no settings. `restore` uses the ones that it's given.
