# Notes

## Open questions
- **Is work that has only a local save "unsaved"?** SPEC.md gives one ceiling and two kinds of save.
  If local saves satisfied it, losing the machine could still cost days. So by default the ceiling
  applies to both, and reaching it gets a durable save. A user who can bear more for that rarer
  failure sets `durable_ceiling`.
- **What are the kinds of failure?** SPEC.md doesn't name them. There's one for each kind of save: a
  crash, which local saves survive, and a machine loss, which only durable saves survive.

## Rules that must always hold
1. Useful work, lost work, saving and recovery add up exactly to the elapsed time.
2. A save that didn't finish protects nothing.
3. When my unsaved work reaches my ceiling, the next safe point gets a save, however reliable things
   have seemed.
4. An interruption costs me exactly the work that no surviving save holds.
5. I'm never told to make a save that would protect nothing new.
6. A report that's refused changes nothing, and one that makes sense is never refused.
7. Following the advice wastes about as little time as the best fixed schedule would have.
