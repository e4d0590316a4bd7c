# checkpoint
A long job that saves too often crawls, and one that saves too rarely loses hours. This Stet package tells such a job when saving is worthwhile.

The job reports what happens to it, and asks for advice at each *safe point*, which is a moment when it could save. The adviser tells it to keep working, to make a cheap *local* save, or to make a costly *durable* one that outlives the machine. It learns what saves and recoveries cost and how often the job is interrupted, and it accounts for all of the elapsed time.

The accounts are [proved](#whats-proved), and so are limits on what a job that follows the advice can lose. That the advice wastes little time is [only tested](#whats-only-tested).

## Getting started
Make a project, and add this package to it.

```sh
stet new my_job tool empty
cd my_job
stet add PATH_TO_THIS_FOLDER me/checkpoint
```

Put this in src/main.stet, and run it with `stet run`.

```stet
import me/checkpoint { Adviser, Settings }

fn main() {
  // Never have much more than 30 minutes of work at risk.
  var adviser = Adviser.new(Settings { ceiling: 30m })

  for _ in 0..120 {
    // Do some work here, and report how long it really took.
    adviser.report(:worked(1m))

    if adviser.advise() is :save(level) {
      // Save here. If that fails, report :save_unfinished(level, took) instead.
      took = if level == :local { 2s } else { 40s }
      adviser.report(:saved(level, took))
    }
  }

  adviser.report(:interrupted(:crash))
  Console.print("restart from the {adviser.ledger.restart_point()}")
  adviser.report(:recovered(15s))

  ledger = adviser.ledger
  Console.print("{ledger.useful()} useful, {ledger.lost} lost, {ledger.saving} saving")
  Console.print("{ledger.recovery} recovering, {ledger.elapsed} in all")
}
```

It prints:

```text
restart from the local_save
7080s useful, 120s lost, 226s saving
15s recovering, 7441s in all
```

### Settings
- `ceiling` is the work that may go unsaved. Once there's that much, the next safe point gets a save, however reliable things have seemed. By default only a durable save counts.
- `durable_ceiling` is a separate limit on work with no durable save. Set it higher to let local saves meet `ceiling`.
- `guesses` has the `Estimates` to use until each thing has been measured. The defaults expect quick saves, a crash every hour and a machine loss every day, and quiet time relaxes them only slowly. If you know better, say so.

### What to report
Each time is the time since the previous report. The adviser reads no clock, so the elapsed time is the sum of what you report.

| `adviser.report(…)` | When |
|-|-|
| `:worked(took)` | The job has made progress. Report the part of a step before an interruption too. |
| `:saved(level, took)` | A `:local` or `:durable` save has finished, whether or not it was advised. |
| `:save_unfinished(level, took)` | A save failed, or was cut short. Keep the previous save until a new one is whole. |
| `:interrupted(:crash)` | The job stopped, and its local saves survived. |
| `:interrupted(:machine_loss)` | The job stopped, and only its durable saves survived. Use this for a local save that can't be read, too. |
| `:interrupted(:total_loss)` | No save survived, as when the durable save is gone or damaged. All useful work is lost, and **no ceiling limits that.** |
| `:recovered(took)` | The job is ready to work again. Include the time that it was down. |
| `:recovery_unfinished(took)` | Time was spent recovering, and the job isn't ready yet. |

Any interruption may come during a recovery, which then goes on. A report fails if its time is negative, if it's work or a save during a recovery, if it's a recovery with no interruption, or if the total would pass a Duration's 36,000 years.

**A recovery isn't a safe point.** After an interruption, report `:recovered` before you follow any advice. `advise()` still answers during a recovery, but a save that's reported then is refused.

### What you can ask
- `advise()` returns `:keep_working`, `:save(:local)` or `:save(:durable)`.
- `ledger` has the totals `useful()`, `lost`, `saving`, `recovery` and `elapsed`. Its `at_risk(interruption)` is the work that one would cost, and its `restart_point()` names the save to load after one.
- `estimates()` returns the mean times of saves and recoveries, and between interruptions of each kind.
- `plan` has the `interval` between saves, the `durable_interval`, and the `useful_share` that they should give.

Reporting work and asking for advice take 15 to 30 ns together, or about 55 ns with a notice and `should_stop()`. Any other report plans again, which takes less than 0.1 ms for ordinary estimates.

### Snapshots
If the adviser lives in the process that may die, write its `snapshot()` somewhere durable, apart from the job's saves. It's under a kilobyte. The next run calls `Adviser.restore(settings, bytes)`, and then reports the interruption.

**Write a snapshot after every save and recovery at least.** Work since the last one is unknown to the adviser unless you report it, so it's missing from the totals, and interruptions seem closer together than they are.

**Keep the previous save until you've written the snapshot that knows of the new one.** Otherwise a kill between the two leaves you a file that the ledger doesn't describe. The demo names each save for `ledger.useful()`, which after an interruption is also the name of the one to load.

### A real job to copy
demo/main.stet counts primes, with a real clock and real files. Build it in this folder, run it, kill it, and run it again.

```sh
stet build demo/main.stet -o tmp/demo
tmp/demo tmp/local tmp/durable
```

Each save has a checksum. If the one that the demo needs is missing or damaged, it goes back from its local save to its durable one, and from that to the beginning. It keeps its job until it has written the result. A third argument is a time limit in whole seconds. As that nears, the demo saves and exits with 3, and the next run carries on.

## How the adviser decides
Most saves come from the *plan*, which is the schedule with the least expected waste, to within about 1% of that waste. It assumes that interruptions come at random, and that the job waits for its saves. Two rules, which need no setting, correct it where it would get stuck.

### The rule against stalls
Under a time limit, the planned save can start too late to finish, so that no work is kept. A *run* lasts from one machine loss to the next. After four in a row with no durable save finished, each run gets a *deadline* for its first durable save, which comes sooner until work is kept. NOTES.md has the exact rule. In simulations of a 1h limit and a 30m durable save, six runs keep nothing, and 36% of ten days is useful. Jobs with random losses seldom meet the rule, and it cost them half a percentage point at most.

The rule doesn't look for the best schedule, so if you know your limit, [give notice of it](#when-you-know-that-the-end-is-coming). It also stops helping in these cases:
- **No step and durable save can fit in a run,** or the durable store is down. Nothing is kept then. If that mends, the job may go on with as little as two fifths of the work that would fit.
- **Crashes cut the saves short.** Only machine losses count, so report a time limit as one if it takes the machine. A run gets just one early try, so a crash or a failure during that save can cost the run.
- **Some runs are much longer than the limit.** The ten runs after a long one don't count, and two long ones close together raise the deadline. If they keep coming, only they may keep any work.
- **The snapshot misses reports.** A run is only as long as was reported, and a try that a crash cut short is advised again unless it's reported as `:save_unfinished`.

### Trials of local saves
If local saves seem too slow, the plan leaves them out, and nothing would measure them again. One slow save is soon got over, since the estimate goes back to the guess after 20 durable saves in a row. That can't correct a wrong guess. So a local save is advised as a *trial*, just to measure one. It's due once both of these have happened since the last local save:
- There have been 30 durable saves or crashes.
- You've wasted 30 times what a trial could cost. That's the estimate of a local save, or the last one's time if that's longer, plus the most unsaved work that you had between your last two interruptions. Waste is all the time that isn't useful work.

The wait can be long: if the guess is 1h and the job wastes 5% of its time, it's at least 25 days. Where local saves are as slow as you guessed, trials add at most a tenth to your waste. **Report a trial that's cut short as `:save_unfinished`,** or it can cost more than that.

### What outranks what
A job may also give a *notice* of when its machine will go, and a *figure* for the work that it has left. The next two sections explain those. At each safe point, the first of these rules that applies decides.
1. At a run's deadline, the job gets a durable save.
2. At a ceiling, it gets a save. A trial may meet `ceiling`, but not `durable_ceiling`.
3. If it's *racing the end*, because its work fits in the notice and a durable save doesn't, it keeps working.
4. If the announced end is near, it gets a last durable save.
5. It gets a trial that's due, if its notice and its figure leave room for one.
6. It follows the plan, except that a figure spares a save that would outlast the work.

After a save fails, the other store gets a turn, so the save at a deadline or a ceiling may be of the other kind.

## When you know that the end is coming
If a batch queue gives you a time limit, or the cloud gives you a warning, pass it on as a notice. The adviser then gets one durable save in just before the end, and tells you when to stop. Under a 4h limit with a 3m durable save, that raises the useful time from 79% to 94%. A warning that's too short to save in gains nothing.

```stet
import me/checkpoint { Adviser, Settings }

fn main() {
  var adviser = Adviser.new(Settings { ceiling: 24h })

  // Do this at the start of each run, once any recovery has been reported.
  adviser.give_notice(4h, margin: 2m)

  while not adviser.should_stop() {
    // Do a step of work here, and leave the loop if the job is done.
    adviser.report(:worked(1m))

    if adviser.advise() is :save(level) {
      // Save here.
      took = if level == :local { 5s } else { 3m }
      adviser.report(:saved(level, took))
    }
  }

  // Write the snapshot here, and exit. The next run restores it, and reports what happened.
  adviser.report(:interrupted(:machine_loss))
  adviser.report(:recovered(10m))
  Console.print("{adviser.ledger.useful()} useful, {adviser.ledger.lost} lost")
}
```

It prints:

```text
13380s useful, 0s lost
```

`give_notice(time_left, margin)` counts from your latest report. It takes no time and replaces any earlier notice, so you can renew it as often as you like. It fails during a recovery, or if either time is negative. `withdraw_notice()` works at any time.

**The end is near** while the time left is less than the margin plus the estimate of a durable save. Unless you're racing the end, any work with no durable save then gets one, even if it seems too long to fit or one has just failed. This *last save* also takes the place of a local one after which the end would be near. The one exception is that with unsaved work at `ceiling`, a local save gets its turn after a failed durable one.

A notice changes no other advice, except that a trial waits while the end would be near after it. So **don't guess a local save that's too long to fit in your notice,** or it will never be tried.

`should_stop()` is true when the end is near, all useful work is saved durably, and some save has finished since the job last started or recovered. An interruption that comes then is a *planned stop*. The ledger books it and the recovery is measured, but the rates of failure and the rule against stalls ignore it, and any further interruption in its recovery. So once you've stopped, make the interruption your next report, and count the time that the machine had left as recovery.

`time_left()` is none if no notice stands. Every reported time counts the notice down, and it lapses once more is reported than was left. It outlives an ordinary crash, but a machine loss, a total loss or a planned stop ends it.

**A job that overruns its notice isn't told to stop,** and runs on until its machine goes. To stop late instead, renew the notice after each report with the time left or 0s, as the demo does.

### Choosing the margin
Take your longest step, and add the most that a save may outlast its estimate. The estimate is a mean, so if your saves vary, about half of them will. Until a save has been measured it's the guess, so set `guesses` too, or the first runs may lose work. For a warning, the time left also has to cover the wait for your next safe point.

Too large a margin only leaves that much of each run unused. **With too small a one, the last save is cut short.** You lose all the work since the durable save before it, and the end counts as a failure. That can be far worse than giving no notice, since the runs that do stop as planned make the machine seem reliable, and keep the rule against stalls from helping.

| Useful time in simulations with 1m steps, by margin | 0s | 30s | 1m | 2m |
|-|-:|-:|-:|-:|
| 4h limit, 3m durable save | 77% | 88% | 94% | 94% |
| 1h limit, 30m durable save | 4% | 7% | 42% | 41% |

## When you're nearly done
With 20 minutes of work to go, finishing is quicker than a 30-minute save. Give a figure with `set_work_left(work_left)`, and the adviser spares you that save. The figure counts from your latest report, so report an interruption first. It takes no time, replaces any earlier one, and fails only if it's negative. `withdraw_work_left()` works at any time.

`work_left()` is none if no figure stands. Reported work counts the figure down, and lost work is added back. It stands at 0s, and lapses for good once you report more work than was left. The estimates, the plan and `should_stop()` take no account of it.

**A save is worth making** only if its estimate is no more than the work left. If the one that's due isn't, the advice is to keep working, and a trial waits. In place of a durable one you get a local one, if that's worth making and you've worked the plan's `interval` since your last save, finished or not, or your last interruption.

A figure can be wrong, so three saves are never spared:
- **The save at a run's deadline** isn't made local either, even if the work would now fit in a run. So under a fixed time limit, with no crashes and a store that works, a figure can't keep a job stalled.
- **The save at a ceiling** may be made cheaper. If you've reached `ceiling` but not `durable_ceiling`, a quicker local save takes the place of a durable one that isn't worth making, unless a local one has just failed.
- **The last save** is made if its estimate fits in the time left, even if your work would fit too. If you'd rather skip it, withdraw the notice.

**You're racing the end** if the work left is no more than the time left, and the estimate of a durable save is more. The advice is then to keep working, except that at a deadline or a ceiling it's what it would be with no notice. If neither the work nor the save fits, you're still sent to the save.

### What a wrong figure can cost
Take a job of 330m, whose 30m durable save is due after 310m. A true figure saves it those 30m, at the risk of a machine loss before it finishes. Too large a figure, such as 340m, only costs it the save that it would have made anyway.

**Too small a figure spares saves that you need,** and can cost far more than it's out by. If that job says 320m, its save waits until the figure lapses at 321m, and a machine loss in between costs over five hours.

**A figure that you keep renewing too low never lapses.** Then only the ceilings, a notice and the rule against stalls protect you, and that rule waits until several runs have kept nothing. If in doubt, say more, or withdraw the figure.

## How good the advice is
On long runs with random interruptions, five or more of them machine losses, the advice wastes on average up to about a tenth more time than the best fixed schedule. **Outside those limits it can waste many times more,** as the rows in bold show.

These are simulated, with a 5s local save, a 3m durable one, a 24h ceiling, the default guesses and no notices or figures. Each number is the mean of eight seeds, and a single run can be further off. The fixed schedule is the best of a grid, chosen in hindsight.

| Time wasted | Advised | Best fixed |
|-|-:|-:|
| Cluster, 50 days | 8.0% | 7.6% |
| Spot market, 20 days | 32.9% | 32.5% |
| Flaky driver, 10 days | 17.2% | 17.0% |
| Quiet server, 5 years | 1.5% | 1.5% |
| **Machine taken away after exactly 4 hours of running,** 30 days | 17.7% | 6.6% |
| **Never interrupted, 2 days** | 3.0% | 0.2% |
| **Quiet server, 30 days** | 1.5% | 0.8% |
| **Cluster that crashes but never loses its machine,** 25 days | 4.3% | 3.5% |
| **Machine taken away after exactly 1 hour, with a 30m durable save,** 10 days | 72.2% | 68.0% |

The adviser learns how often interruptions come, and not when. So if they come on a timetable, it saves all along the way where one save just before the end would do, and you should give notice. If they hardly ever come, it's slow to learn that, and you should set `guesses`.

`test/contest.sh` prints this table, and simulation/main.stet is a smaller comparison to build and run.

## What's proved
`stet prove` checks these for every input.

**The accounts**
- Useful work, lost work, saving and recovery add up exactly to the elapsed time, and each report's time goes to the right one.
- An unfinished save protects nothing. A crash loses exactly the work with no finished save, a machine loss exactly the work with no finished durable save, and a total loss all of the useful work.
- A report, a notice or a figure is refused only for the reasons above, and then changes nothing.
- Giving or withdrawing a notice or a figure changes no total, and nothing else.
- A notice is counted down and ended as described above.
- While a figure stands, it plus the useful work stays what it was, if that sum is within a Duration's 36,000 years. It lapses just when described.
- A snapshot is accepted by `restore`, with any good settings. It brings back the whole ledger, with its totals and its work at risk, the notice, the figure, and all that had been learned.

**The advice**
- At either ceiling the advice is to save, whatever has been learned, and with any notice or figure. At the durable ceiling the save is durable, unless the latest save was a durable one that failed.
- If unsaved work is at `ceiling` and the latest save failed, with no interruption since, the advice is for the other kind.
- No save is advised that would protect nothing new.
- At a run's deadline the advice is to save, with any notice or figure. The save is durable, unless the latest save was a durable one that failed. When the deadline comes is only tested.
- Below the ceilings, away from a deadline and with no notice, no save is advised whose estimate is more than the work left.
- While the job is racing the end, only a ceiling or a run's deadline brings a save. That it's the one you'd get with no notice is only tested.
- Otherwise a notice brings the last save when described, and `should_stop()` is true just when described.
- Of the saves that fall due, a figure spares or replaces just those described. Which saves fall due below the ceilings is only tested.

**A job that calls the adviser**
- After an interruption, whatever was reported before it, the restart point is a save that finished and survived, or the beginning. It holds exactly the work that the ledger calls useful, and no surviving save holds more.
- If a job follows the advice and stops when told, the announced end never catches it in a step or a save, whatever figures it gives. The end then costs it no work, unless it's a total loss. All of these have to hold:
  - The notice left time for the longest step and a durable save, and no step outlasts the margin.
  - No save fails or outlasts its estimate, and the latest save before the notice wasn't a failed durable one.
  - The job makes no save of its own. Even a quick local one can use up the time for the last save.
  - Nothing else interrupts it.
- If a job follows the advice, any one crash or machine loss costs it less than the table says, whatever notices and figures it gives. That holds even if its process is killed, and it carries on from a snapshot. A step is its longest stretch of work between safe points. A total loss has no limit.

| Saves that fail while the job runs on | A crash | A machine loss |
|-|-|-|
| None | `ceiling` and one step | `durable_ceiling` and one step |
| Only local ones | `ceiling` and two steps | `durable_ceiling` and one step |
| Durable ones, or both kinds but never at neighboring safe points | `ceiling` and two steps | No limit |
| Both kinds, one after the other | No limit | No limit |

### Where the proofs stop
No proof says that a job ever finishes, or keeps any work. The limits are on each loss, and a stalled job can lose that much again and again.

The last three rules are proved of model jobs, in proved.stet, that call the real adviser.
- Such a job reports truly, keeps each save until the next of its kind is whole, and loses saves only in the interruptions that it reports.
- For the announced end, it gives one true notice, and doesn't renew it or restore a snapshot before the end.
- It can always write its snapshot, even while the durable store is down. If a real job can't, and runs on, then a kill costs it everything since the last one. The demo keeps its snapshot in the durable store, and stops when it can't write it.
- It restores with the settings that it had, and writes a snapshot together with each finished save and each recovery. A real job can be killed between a save and its snapshot. If it has kept the previous save, as it should, that's the same as a kill during the save. That the demo does so is only tested.
- Interruptions during a recovery count together with the one that began it, as one of the worst kind among them.
- The snapshot's proof is about bytes that come back unchanged, to the same build.

## What's only tested
`stet test --scripts` checks these on chosen and drawn cases, and they aren't proved.
- The plan is good. It's compared with Young's and Daly's formulas, with a search of a grid, and with each number of local saves up to 59 under drawn ceilings. The advice is simulated against a schedule planned from the true rates, and against the fixed schedules above.
- Below the ceilings, saves other than the last come at the right times and are of the right kind, even while one store is failing or the job makes saves of its own. Advice to save far too often would meet every proof.
- The estimates are right, and a total loss counts in them as a machine loss.
- A stalled job gets moving and stays so, under drawn limits, steps, saves, guesses and figures, and jobs with random losses hardly pay for that.
- Local saves get measured again, under drawn guesses, slow saves and ceilings. Trials add at most a tenth to the waste, on the cluster and under time limits with drawn steps and saves.
- A notice or a figure changes no advice but what's described above, and gains what's shown there.
- `time_left()` reads the notice rightly, and the rates and the rule against stalls ignore a planned stop.
- The count of work since the last save is right. It decides when a local save stands in for a durable one.
- Each refusal gives the right reason, and each negative guess is refused.
- A damaged snapshot is refused, and one from an earlier build reads back. A build from before trials refuses this one's.
- The demo works as described. It notices any one flipped bit in a save, and keeps a job whose result it couldn't write.
