# checkpoint
Tells a long computation when saving is worthwhile. The job reports what happens to it, and at each safe point the adviser answers: keep working, save locally or save durably. It learns what saves and recoveries cost and how often the job is interrupted, and it accounts for all of the elapsed time.

Add it with `stet add PATH_TO_THIS_FOLDER me/checkpoint`.

```stet
import me/checkpoint { Adviser, Settings }

fn main() {
  // Never have much more than 30 minutes of work at risk.
  var adviser = Adviser.new(Settings { ceiling: 30m })

  for _ in 0..120 {
    // Do some work here, and report how long it really took.
    adviser.report(:worked(1m))

    if adviser.advise() is :save(level) {
      // Save here. If that fails, report :save_unfinished(level, took) instead.
      took = if level == :local { 2s } else { 40s }
      adviser.report(:saved(level, took))
    }
  }

  adviser.report(:interrupted(:crash))
  Console.print("restart from the {adviser.ledger.restart_point()}")
  adviser.report(:recovered(15s))

  ledger = adviser.ledger
  Console.print("{ledger.useful()} useful, {ledger.lost} lost, {ledger.saving} saving")
  Console.print("{ledger.recovery} recovering, {ledger.elapsed} in all")
}
```

It prints:

```text
restart from the local_save
7080s useful, 120s lost, 226s saving
15s recovering, 7441s in all
```

Three programs use the package:
- demo/main.stet is a real job to start from, with a clock and files. Build it with `stet build demo/main.stet -o tmp/demo`, run `tmp/demo tmp/local tmp/durable`, kill it, and run it again. Each save has a checksum. If the local save that it needs is missing or damaged, it goes back to its durable one. If that one is, it reports a total loss and starts from the beginning. A third argument is a time limit for that run, in whole seconds above zero. If there's still work to do as that nears, the demo saves, says so and exits with status 3, and the next run carries on. Once it has written its result, the next run starts afresh. If it can't write it, it fails, and the next run resumes from the last save.
- simulation/main.stet compares the advice with fixed schedules on four kinds of machine. Build it with `stet build simulation/main.stet -o tmp/simulation`, and run `tmp/simulation`.
- simulation/contest.stet searches for the best fixed schedules, and prints the table under "How good the advice is". Run it with `test/contest.sh`.

## What to report
Each time is the time since the previous report. The adviser reads no clock, so the elapsed time is the sum of what you report.

| `adviser.report(…)` | When |
|-|-|
| `:worked(took)` | The job has made progress. Report the part of a step before an interruption too. |
| `:saved(level, took)` | A `:local` or `:durable` save has finished, whether or not it was advised. |
| `:save_unfinished(level, took)` | A save failed, or was cut short. Keep the previous save until a new one is whole. |
| `:interrupted(:crash)` | The job stopped, and its local saves survived. |
| `:interrupted(:machine_loss)` | The job stopped, and only its durable saves survived. Use this for a local save that can't be read, too. |
| `:interrupted(:total_loss)` | No save survived, as when the durable save is gone or can't be decoded. Report it while running or during a recovery, which then goes on. All useful work becomes lost, and **no ceiling limits that.** For the estimates and the rule against stalls it counts as a machine loss, and only once if it follows one. |
| `:recovered(took)` | The job is ready to work again. Include the time that it was down. |
| `:recovery_unfinished(took)` | Time was spent recovering, and the job isn't ready yet. |

**A recovery isn't a safe point.** After an interruption, report `:recovered` before you follow any advice. `advise()` still answers during a recovery, but a save that's reported then is refused.

A report fails if its time is negative, if it's work or a save during a recovery, if it's a recovery with no interruption, or if the total would pass a Duration's 36,000 years.

## When you know that the end is coming
If a batch queue gives you a time limit, or the cloud gives you a warning, pass it on. The adviser then gets one durable save in just before the end, and tells you when to stop.

```stet
import me/checkpoint { Adviser, Settings }

fn main() {
  var adviser = Adviser.new(Settings { ceiling: 24h })

  // Do this at the start of each run, once any recovery has been reported.
  adviser.give_notice(4h, margin: 2m)

  while not adviser.should_stop() {
    // Do a step of work here, and leave the loop if the job is done.
    adviser.report(:worked(1m))

    if adviser.advise() is :save(level) {
      // Save here.
      took = if level == :local { 5s } else { 3m }
      adviser.report(:saved(level, took))
    }
  }

  // Write the snapshot here, and exit. The next run restores it, and reports what happened.
  adviser.report(:interrupted(:machine_loss))
  adviser.report(:recovered(10m))
  Console.print("{adviser.ledger.useful()} useful, {adviser.ledger.lost} lost")
}
```

It prints:

```text
13380s useful, 0s lost
```

| | |
|-|-|
| `give_notice(time_left, margin)` | Takes no time, and replaces any earlier notice, so you can renew it as often as you like. The time left counts from your latest report. It fails during a recovery, or if either time is negative. |
| `withdraw_notice()` | Ends the notice, at any time. |
| `time_left()` | None if no notice stands. Every reported time counts it down, and the notice lapses once more is reported than was left. It outlives an ordinary crash, and is in the snapshot. A machine loss, a total loss or a planned stop ends it. |
| `should_stop()` | True when the end is near, all useful work is saved durably, and some save has finished since the job last started or recovered. |

**The end is near** while the time left is less than the margin plus the estimate of a durable save. Any work with no durable save then gets one, even if it seems too long to fit or one has just failed, unless you're [racing the end](#when-youre-nearly-done). A durable save also takes the place of a local one after which the end would be near. The one exception is that with unsaved work at `ceiling`, a local save gets its turn after a failed durable one. A notice changes no other advice, except that it can put off a [trial of local saves](#trials-of-local-saves).

**A planned stop** is an interruption that comes while `should_stop()` is true. The ledger books it and the recovery is measured, but the rates of failure and the rule against stalls ignore it, and any further interruption in its recovery. Any other interruption counts as usual. So once you've stopped, make the interruption your next report, and count the time that the machine had left as recovery.

A job that overruns its notice isn't told to stop, and runs on until its machine goes. To stop late instead, renew the notice after each report with the time left or 0s, as the demo does.

These are simulated with 1m steps, a 1m margin, a 5s local save, a 24h ceiling, the default guesses and no crashes. Each save takes exactly its time, and a recovery takes the time that the machine had left and 10m more.

| Useful time | With no notice | With notice |
|-|-:|-:|
| 4h limit, 3m durable save, 30 days | 79% | 94%, with no work lost |
| 1h limit, 30m durable save, 10 days | 36% | 42% |
| Lost at random every 2h, 3m durable save, 30 days, with warnings of 5m | 73% | 89% |
| The same, with warnings of 2m, which are too short to save in | 73% | 73% |

### Choosing the margin
Take your longest step, and add the most that a save may outlast its estimate. The estimate is a mean, so if your saves vary, about half of them will. Until a save has been measured it's the guess, so set `Settings.guesses` too, or the first runs may lose work. For a warning, the time left also has to cover the wait for your next safe point.

Too large a margin only leaves that much of each run unused. **With too small a one, the last save is cut short.** You lose all the work since the durable save before it, and the end counts as a failure. That can be far worse than giving no notice, since the runs that do stop as planned make the machine seem reliable, and keep the rule against stalls from helping.

| Useful time with 1m steps, by margin | 0s | 30s | 1m | 2m |
|-|-:|-:|-:|-:|
| 4h limit, 3m durable save | 77% | 88% | 94% | 94% |
| 1h limit, 30m durable save | 4% | 7% | 42% | 41% |

## When you're nearly done
With 20 minutes of work to go, finishing is quicker than a 30-minute save. Say how much work is left, and the adviser spares you that save.

```stet
import me/checkpoint { Adviser, Estimates, Settings }

fn main() {
  guesses = Estimates { local_save: 5s, durable_save: 30m }
  var adviser = Adviser.new(Settings { ceiling: 24h, guesses })
  adviser.set_work_left(330m)

  for _ in 0..330 {
    // Do a step of work here.
    adviser.report(:worked(1m))

    if adviser.advise() is :save(level) {
      // Save here.
      took = if level == :local { 5s } else { 30m }
      adviser.report(:saved(level, took))
    }
  }

  // Write the results here, somewhere durable. With no figure, this job takes 30m longer.
  Console.print("{adviser.ledger.elapsed} in all")
}
```

It prints:

```text
20100s in all
```

| | |
|-|-|
| `set_work_left(work_left)` | Gives a *figure*: the work still to do, counted from your latest report, so report an interruption first. It takes no time, replaces any earlier figure, and is accepted during a recovery too. It fails if it's negative. |
| `withdraw_work_left()` | Ends the figure, at any time. |
| `work_left()` | None if no figure stands. Reported work counts it down, and lost work is added back. Saving and recovering leave it alone. It stands at 0s, and lapses for good once you report more work than was left. It's in the snapshot. |

**A save is worth making** only if its estimate is no more than the work left. If the one that's due isn't, the advice is to keep working. In place of a durable one you get a local one, if that's worth making and you've worked the plan's `interval` since your last save, finished or not, or your last interruption. A [trial of local saves](#trials-of-local-saves) waits until it's worth making. The estimates, the plan and `should_stop()` take no account of a figure.

A figure can be wrong, so three saves are never spared:
- **The save at a ceiling.** If you've only reached `ceiling`, and not `durable_ceiling`, a quicker local save takes the place of a durable one that isn't worth making, unless a local one has just failed.
- **The save at a run's deadline,** which the rule against stalls sets. No local save takes its place either. So under a fixed time limit, with no crashes and a store that works, a figure can't keep a job stalled. A job that has stalled gets this save even if its work would now fit in a run.
- **A last save whose estimate fits in the time left,** even if your work would fit too. It still replaces any local save after which the end would be near. If you'd rather skip it, withdraw the notice.

**Racing the end.** If the work left is no more than the time left, and the estimate of a durable save is more, the advice is to keep working, with no save of either kind. At a ceiling or a run's deadline, it's instead what it would be with no notice. If neither the work nor the save fits, you're still sent to the save.

### What a wrong figure can cost
**Too large** a figure only costs you saves that you'd have made with none. The job above makes its 30m save after all if it says 340m.

**Too small** a figure spares saves that you need. An interruption then costs all the work that they would have protected, which can be far more than the figure is out by. If the job above says 320m, the durable save that's due after 310m waits until the figure lapses at 321m. A machine loss in between costs over five hours, and the job pays for the save in the end anyway. A true figure takes the same risk until you finish, but there it saves you the 30m.

A figure only spares a save whose estimate is longer than the figure, so if you leave it alone and lose no work, it lapses within that much more work. **One that you keep renewing too low never lapses.** Then only the ceilings, a notice and the rule against stalls protect you, and that rule waits until several runs in a row have kept nothing. If in doubt, say more, or withdraw the figure.

## The rest
| | |
|-|-|
| `Settings.ceiling` | The work that may go unsaved. By default only a durable save counts. |
| `Settings.durable_ceiling` | A separate limit on work with no durable save. Set it higher to let local saves meet `ceiling`. |
| `Settings.guesses` | `Estimates` to use until each thing has been measured. |
| `advise()` | `:keep_working`, `:save(:local)` or `:save(:durable)`. |
| `ledger` | `useful()`, `lost`, `saving`, `recovery` and `elapsed`, and also `at_risk(interruption)` and `restart_point()`. |
| `estimates()` | The mean time of each kind of save and recovery, between crashes, and between machine losses. |
| `plan` | The current `interval` between saves, the `durable_interval`, and the `useful_share` that they should give. |
| `snapshot()`, `Adviser.restore(settings, bytes)` | Carry the adviser across the death of its process, in under a kilobyte. |

If the adviser lives in the process that may die, write its snapshot somewhere durable, apart from the job's saves, as the demo does. Do that after every save and recovery at least. Work since the last snapshot is unknown to the adviser unless you report it, so it's missing from the totals, and interruptions seem closer together than they are.

Such a job has to keep its previous save until it has written the snapshot that knows of the new one. Otherwise a kill between the two leaves it a file that the ledger doesn't describe. The demo names each save for `ledger.useful()`, which after an interruption is also the name of the one to load.

The plan is the schedule with the least expected waste, to within about 1% of that waste, if interruptions come at random and the job waits for its saves. Reporting work and asking for advice take 15 to 30 ns together, or about 55 ns with a notice and `should_stop()`. Any other report plans again, which takes less than 0.1 ms for ordinary estimates.

## How good the advice is
On long runs with random interruptions, five or more of them machine losses, it wastes on average up to about a tenth more time than the best fixed schedule. Outside those limits it can waste many times more.

These are simulated, with a 5s local save, a 3m durable one, a 24h ceiling, the default guesses and no notices or figures. Each number is the mean of eight seeds, and a single run can be further off. The fixed schedule is the best of a grid, chosen in hindsight.

| Time wasted | Advised | Best fixed |
|-|-:|-:|
| Cluster, 50 days | 8.0% | 7.6% |
| Spot market, 20 days | 32.9% | 32.5% |
| Flaky driver, 10 days | 17.2% | 17.0% |
| Quiet server, 5 years | 1.5% | 1.5% |
| **Machine taken away after exactly 4 hours of running,** 30 days | 17.7% | 6.6% |
| **Never interrupted, 2 days** | 3.0% | 0.2% |
| **Quiet server, 30 days** | 1.5% | 0.8% |
| **Cluster that crashes but never loses its machine,** 25 days | 4.3% | 3.5% |
| **Machine taken away after exactly 1 hour, with a 30m durable save,** 10 days | 72.2% | 68.0% |

- **Interruptions that come on a timetable.** The adviser learns how often they come, and not when, so it saves all along the way where one save just before the end would do. If you know your time limit, give notice of it.
- **A time limit that a durable save or a step takes much of.** The planned save starts too late to finish, so the first few runs keep nothing. The next section says what happens then.
- **A job that meets few interruptions of one kind.** The default guesses are a crash every hour and a machine loss every day, and quiet time relaxes them only slowly. If you know that your machine is reliable, say so in `Settings.guesses`.

### Trials of local saves
If local saves seem too slow, the plan leaves them out, and a wrong guess would never be corrected. So the next safe point gets a local save, as a *trial*, once both of these have happened since the last one:
- There have been 30 durable saves or crashes.
- You've wasted 30 times what a trial could cost. That's the estimate of a local save, or the last one's time if that's longer, plus the most unsaved work that you had between your last two interruptions. Waste is all the time that isn't useful work.

The trial's time replaces the old estimate. **How long it takes** depends on how much you're wasting. On the flaky driver, a guess of 5m is put right in about eight hours. A guess of 1h takes a job that wastes 5% of its time at least 25 days. Where local saves are as slow as you guessed, trials add at most a tenth to your waste, and usually two or three hundredths.

A trial waits while a durable save is needed for a ceiling or a deadline, and while a figure or a notice leaves no room for its estimate. So **don't guess a local save that's too long to fit in your notice,** or it will never be tried. If two interruptions come before a trial that's due, the wait starts again. Report a trial that's cut short as `:save_unfinished`, or it can cost more than that tenth.

One slow save is often got over sooner, since after 20 durable saves in a row the estimate goes back to the guess.

### The rule against stalls
A run lasts from one machine loss to the next, not counting planned stops. After four in a row with no durable save finished, the first durable save of each run is advised sooner, by a quarter for each further such run, until work is kept. It then stays that early, unless two runs show that there's room to spare. This needs no setting, and is in the snapshot. NOTES.md has the exact rule.

| Useful time, with the machine lost after every hour, in ten days | Runs that keep nothing | Share |
|-|-:|-:|
| 1m steps, 20m durable save | 5 | 47% |
| 1m steps, 30m durable save | 6 | 36% |
| 1m steps, 45m durable save | 10 | 15% |
| 25m steps, 15m durable save | 7 | 35% |

A run that's much shorter than a recent one doesn't count, so jobs with random losses seldom meet the rule. In simulations it costs them under a tenth of a point, or up to half a point if a durable save takes longer than the mean run.

Where it stops helping:
- **No step and durable save can fit in a run,** or the durable store is down. Nothing is kept then. If that mends, the job may go on with as little as two fifths of the work that would fit.
- **Crashes cut the saves short.** Only machine losses count, so report a time limit as one if it takes the machine. A run gets just one early try, so a crash or a failure during that save can cost the run.
- **Some runs are much longer than the limit.** The ten runs after a long one don't count, and two long ones close together raise the deadline. If they keep coming, only they may keep any work.
- **The snapshot misses reports.** A run is only as long as was reported, and a try that a crash cut short is advised again unless it's reported as `:save_unfinished`.
- **You want the best schedule.** The rule doesn't look for it. If you know your limit, give notice of it.

## What's proved
**The accounts**
- Useful work, lost work, saving and recovery add up exactly to the elapsed time, and each report's time goes to the right one.
- An unfinished save protects nothing. A crash loses exactly the work with no finished save, a machine loss exactly the work with no finished durable save, and a total loss all of the useful work.
- A report, a notice or a figure is refused only for the reasons above, and then changes nothing.
- Giving or withdrawing a notice or a figure changes nothing else, so no total.
- A notice is counted down and ended as described above.
- While a figure stands, it plus the useful work stays what it was, if that sum is within a Duration's 36,000 years. It lapses just when described.
- A snapshot is accepted by `restore`, with any good settings. It brings back the whole ledger, with its totals and its work at risk, the notice, the figure, and all that had been learned.

**The advice**
- At either ceiling the advice is to save, whatever has been learned, and with any notice or figure. At the durable ceiling the save is durable, unless the latest save was a durable one that failed.
- If unsaved work is at `ceiling` and the latest save failed, with no interruption since, the advice is for the other kind.
- No save is advised that would protect nothing new.
- At a run's deadline the advice is to save, with any notice or figure. The save is durable, unless the latest save was a durable one that failed. When the deadline comes is only tested.
- Below the ceilings, away from a deadline and with no notice, no save is advised whose estimate is more than the work left.
- While the job is racing the end, only a ceiling or a run's deadline brings a save. That it's the one you'd get with no notice is only tested.
- Otherwise a notice brings the last save when described, and `should_stop()` is true just when described.
- Of the saves that fall due, a figure spares or replaces just those described. Which saves fall due below the ceilings is only tested.

**A job that calls the adviser**
- After an interruption, whatever was reported before it, the restart point is a save that finished and survived, or the beginning. It holds exactly the work that the ledger calls useful, and no surviving save holds more.
- If a job follows the advice and stops when told, the announced end never catches it in a step or a save, whatever figures it gives. The end then costs it no work, unless it's a total loss. All of these have to hold:
  - The notice left time for the longest step and a durable save, and no step outlasts the margin.
  - No save fails or outlasts its estimate, and the latest save before the notice wasn't a failed durable one.
  - The job makes no save of its own. Even a quick local one can use up the time for the last save.
  - Nothing else interrupts it.
- If a job follows the advice, any one crash or machine loss costs it less than the table says, whatever notices and figures it gives. That holds even if its process is killed, and it carries on from a snapshot. A step is its longest stretch of work between safe points. A total loss has no limit.

| Saves that fail while the job runs on | A crash | A machine loss |
|-|-|-|
| None | `ceiling` and one step | `durable_ceiling` and one step |
| Only local ones | `ceiling` and two steps | `durable_ceiling` and one step |
| Durable ones, or both kinds but never at neighboring safe points | `ceiling` and two steps | No limit |
| Both kinds, one after the other | No limit | No limit |

### Where the proofs stop
No proof says that a job ever finishes, or keeps any work. The limits are on each loss, and a stalled job can lose that much again and again.

The last three rules are proved of model jobs, in proved.stet, that call the real adviser.
- Such a job reports truly, keeps each save until the next of its kind is whole, and loses saves only in the interruptions that it reports.
- For the announced end, it gives one true notice, and doesn't renew it or restore a snapshot before the end.
- It can always write its snapshot, even while the durable store is down. If a real job can't, and runs on, then a kill costs it everything since the last one. The demo keeps its snapshot in the durable store, and stops when it can't write it.
- It restores with the settings that it had, and writes a snapshot together with each finished save and each recovery. A real job can be killed between a save and its snapshot. If it has kept the previous save, as it should, that's the same as a kill during the save. That the demo does so is only tested.
- Interruptions during a recovery count together with the one that began it, as one of the worst kind among them.
- The snapshot's proof is about bytes that come back unchanged, to the same build.

## What's only tested
- The estimates, that a total loss counts in them as a machine loss, which reason a refusal gives, and that each negative guess is refused.
- That a notice or a figure changes no advice but what's described above.
- That `time_left()` reads the notice rightly, that the rates and the rule against stalls ignore a planned stop, and how much a notice gains.
- The count of work since the last save, which decides when a local save stands in for a durable one, and how much time a figure saves.
- That a damaged snapshot is refused, and that one from an earlier build reads back. An earlier build refuses this one's.
- That the plan is good. It's compared with Young's and Daly's formulas, with a search of a grid, and with each number of local saves up to 59 under drawn ceilings. The advice is simulated against a schedule planned from the true rates, and against the fixed schedules above.
- When saves other than the last are advised below the ceilings, and of which kind, including while one store is failing, and while the job makes saves of its own. Advice to save far too often would meet every proof.
- That a stalled job gets moving and stays so, under drawn limits, steps, saves, guesses and figures, and that jobs with random losses hardly pay for that.
- That local saves get measured again, under drawn guesses, slow saves and ceilings, and that trials add at most a tenth to the waste, on the cluster and under time limits with drawn steps and saves.
- The demo, including that it notices any one flipped bit in a save, and keeps a job whose result it couldn't write.
