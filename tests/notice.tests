// What a notice of the end does: first in small cases that can be worked out by hand, and then in
// whole jobs. What it does at a run's deadline is in stall.tests.
import checkpoint { Advice, Adviser, Estimates, Event, Interruption, Level, Settings }
import ./helpers/advisers { adviser_after }
import ./helpers/job { Job, Minutes, Notice, Thousandths, day, usual_settings }

const guesses = Estimates {
  local_save: 5s,
  durable_save: 3m,
  between_crashes: 10_000h,
  between_machine_losses: 10_000h,
}

const usual = Settings { ceiling: 24h, guesses }
const margin = 2m

test "a refused notice leaves the earlier one, and a machine loss ends it" {
  var adviser = adviser_after(usual, [], notice: (60m, margin))
  expect adviser.give_notice(-1s, margin) fails :negative_time
  expect adviser.give_notice(30m, -1us) fails :negative_time
  expect adviser.time_left() == 60m

  adviser.report(:worked(20m))
  adviser.report(:interrupted(each(:machine_loss, :total_loss)))
  expect adviser.ledger.lost == 20m and adviser.time_left() is none
  expect adviser.estimates().between_machine_losses == 20m
}

test "a notice replaces the earlier one, and takes no time" {
  time_left = each(0s, 10m, 2h)
  var adviser = adviser_after(usual, [:worked(1m)], notice: (60m, margin))
  adviser.give_notice(time_left, 0s)
  expect adviser.time_left() == time_left and adviser.ledger.elapsed == 1m
}

test "every reported time counts a notice down, until it's more than was left" {
  var adviser = adviser_after(
    usual,
    [
      :worked(1m),
      :saved(:local, 2m),
      :save_unfinished(:durable, 3m),
      :interrupted(:crash),
      :recovery_unfinished(4m),
      :recovered(5m),
    ],
    notice: (21m, margin),
  )

  expect adviser.report(:recovered(1m)) fails :not_interrupted
  expect adviser.time_left() == 6m
  adviser.report(:worked(6m))
  expect adviser.time_left() == 0s
  adviser.report(:worked(1us))
  expect adviser.time_left() is none
}

test "during a recovery, a notice can be withdrawn but not given" {
  var adviser = adviser_after(usual, [:interrupted(:crash)], notice: (60m, margin))
  expect adviser.give_notice(30m, margin) fails :still_recovering
  expect adviser.time_left() == 60m
  adviser.withdraw_notice()
  expect adviser.time_left() is none
}

test "a notice is in the snapshot" {
  snapshot = adviser_after(usual, [:worked(20m)], notice: (60m, margin)).snapshot()
  expect Adviser.restore(usual, snapshot).time_left() == 40m
}

test "the last save is due once less is left than the margin and a durable save" {
  (worked, advice) = each<(Duration, Advice)>(
    (55m, :keep_working),
    (55m + 1us, :save(:durable)),
    (60m, :save(:durable)),
    (60m + 1us, :keep_working),
  )

  expect adviser_after(usual, [:worked(worked)], notice: (60m, margin)).advise() == advice
}

test "the last save goes by the measured time of a durable save" {
  (worked, advice) = each<(Duration, Advice)>((38m, :keep_working), (39m, :save(:durable)))
  adviser = adviser_after(usual, [:saved(:durable, 10m), :worked(worked)], notice: (60m, margin))
  expect adviser.advise() == advice
}

test "after a crash the last save is still due, and it's tried again if it fails" {
  var adviser = adviser_after(
    usual,
    [:worked(30m), :saved(:local, 5s), :worked(10m), :interrupted(:crash)],
    notice: (60m, margin),
  )

  expect adviser.give_notice(60m, margin) fails :still_recovering
  adviser.report(:recovered(16m))
  expect adviser.time_left() == 3m + 55s and adviser.advise() == :save(:durable)
  expect adviser.estimates().between_crashes == 40m + 5s

  adviser.report(:save_unfinished(:durable, 10s))
  adviser.report(:worked(1m))
  expect adviser.time_left() == 2m + 45s and adviser.advise() == :save(:durable)
  adviser.report(:worked(3m))
  expect adviser.time_left() is none
}

const low_ceiling = Settings { ceiling: 10m, durable_ceiling: 24h, guesses }

test "a local save that would bring the end near gives way to the last save" {
  (time_left, worked, advice) = each<(Duration, Duration, Advice)>(
    (15m + 5s, 10m, :save(:local)),
    (15m + 4s, 10m, :save(:durable)),
    (14m + 4s, 9m, :keep_working),
  )

  adviser = adviser_after(low_ceiling, [:worked(worked)], notice: (time_left, margin))
  expect adviser.advise() == advice
}

test "so does a local save that would outlast the notice" {
  // Local saves are too slow to be planned, but one gets its turn when a durable save fails.
  settings = Settings { ceiling: 24h, guesses: Estimates { local_save: 1h, durable_save: 3m } }
  var adviser = adviser_after(settings, [:save_unfinished(:durable, 1s), :worked(2h)])
  expect adviser.advise() == :save(:local)
  adviser.give_notice(30m, margin)
  expect adviser.advise() == :save(:durable)
}

test "at the ceiling, a local save gets its turn after a failed durable one, however near the end" {
  story: List<Event> = [:worked(10m), :save_unfinished(:durable, 1s)]
  var adviser = adviser_after(low_ceiling, story, notice: (each(11m, 15m + 5s), margin))
  expect adviser.advise() == :save(:local)
  adviser.report(:saved(:local, 5s))
  expect adviser.advise() == :save(:durable)
}

test "the durable ceiling alone doesn't give a local save that turn" {
  story: List<Event> = [
    :worked(9m),
    :saved(:local, 5s),
    :worked(1m),
    :save_unfinished(:durable, 1s),
  ]

  settings = Settings { ceiling: 10m, guesses }
  expect adviser_after(settings, story, notice: (1h, margin)).advise() == :save(:local)
  expect adviser_after(settings, story, notice: (11m, margin)).advise() == :save(:durable)
}

test "the longest times that can be given don't confuse the last save" {
  forever = (1 << 60) * 1us
  var adviser = adviser_after(usual, [:worked(1m)], notice: (forever, margin))
  expect adviser.advise() == :keep_working
  adviser.give_notice(each(0s, forever), forever)
  expect adviser.advise() == :save(:durable)
}

test "a job that saves and stops when told loses nothing, and its machine seems no less reliable" {
  var adviser = adviser_after(usual, [:worked(55m)], notice: (60m, margin))
  expect adviser.advise() == :keep_working and adviser.time_left() == 5m
  adviser.report(:worked(1m))
  expect adviser.advise() == :save(:durable) and not adviser.should_stop()
  adviser.report(:saved(:durable, 3m))
  if each(false, true) { adviser = Adviser.restore(usual, adviser.snapshot()) }
  expect adviser.advise() == :keep_working and adviser.time_left() == 1m and adviser.should_stop()

  adviser.report(:interrupted(:machine_loss))
  adviser.report(:recovered(10m))
  ledger = adviser.ledger
  expect ledger.useful() == 56m and ledger.lost == 0s and ledger.elapsed == 69m
  expect adviser.time_left() is none
  expect adviser.estimates().between_machine_losses == 10_000h + 59m
  expect adviser.estimates().machine_recovery == 10m
}

test "a job isn't told to stop before its first save, or once the notice is withdrawn" {
  var adviser = adviser_after(usual, [], notice: (2m, margin))
  expect adviser.advise() == :keep_working and not adviser.should_stop()
  adviser.report(:worked(1m))
  expect adviser.advise() == :save(:durable)
  adviser.report(:saved(:durable, 30s))
  expect adviser.should_stop()

  adviser.withdraw_notice()
  expect not adviser.should_stop()
  adviser.report(:interrupted(:machine_loss))
  expect adviser.estimates().between_machine_losses == 1m + 30s
}

test "each run needs a save of its own before it's told to stop, even one from before the notice" {
  story: List<Event> = [:worked(1m), :saved(:durable, 3m), :interrupted(:crash), :recovered(1m)]
  var adviser = adviser_after(usual, story)
  adviser.give_notice(1m, margin)
  adviser.report(:save_unfinished(:durable, 1s))
  expect not adviser.should_stop()

  adviser.withdraw_notice()
  adviser.report(:saved(each(Level.all), 1s))
  adviser.give_notice(1m, margin)
  expect adviser.should_stop()
}

const last_save: List<Event> = [:worked(56m), :saved(:durable, 3m)]

test "no interruption in a planned stop counts toward a rate, but the next one does" {
  var adviser = adviser_after(usual, last_save, notice: (60m, margin))
  adviser.report(:interrupted(each(Interruption.all)))
  expect adviser.time_left() is none and not adviser.should_stop()

  adviser.report(:recovery_unfinished(1s))
  adviser = Adviser.restore(usual, adviser.snapshot())
  adviser.report(:interrupted(each(Interruption.all)))
  adviser.report(:recovered(1s))
  expect adviser.estimates().between_crashes == 10_000h + 59m
  expect adviser.estimates().between_machine_losses == 10_000h + 59m

  adviser.report(:worked(1m))
  adviser.report(:interrupted(:machine_loss))
  expect adviser.estimates().between_machine_losses == 60m
}

test "a total loss in a planned stop still costs all of the work" {
  stop: List<Event> = [:interrupted(:crash), :interrupted(:total_loss), :recovered(7m)]
  adviser = adviser_after(usual, last_save + stop, notice: (60m, margin))
  expect adviser.ledger.lost == 56m and adviser.estimates().machine_recovery == 7m
}

test "a warning that's too short to save in doesn't excuse the loss" {
  story: List<Event> = [:worked(1m), :save_unfinished(:durable, 1m), :interrupted(:machine_loss)]
  expect adviser_after(usual, story, notice: (2m, margin)).estimates().between_machine_losses == 2m
}

test "a job whose crash leaves nothing to save is told to stop if its recovery nears the end" {
  story: List<Event> = [:worked(20m), :saved(:durable, 3m), :worked(7m), :interrupted(:crash)]
  var adviser = adviser_after(usual, story, notice: (60m, margin))
  expect not adviser.should_stop()
  adviser.report(:recovery_unfinished(28m))
  expect adviser.should_stop()

  adviser.report(:interrupted(:machine_loss))
  expect adviser.estimates().between_crashes == 30m
  expect adviser.estimates().between_machine_losses == 10_000h + 30m
}

// Whole jobs, which are told of their time limits or warned of their losses.

test "with notice of a 4h limit, 93% of the time is useful and no work is lost" {
  var job = Job {
    step: 1m,
    durable_save: 3m,
    notice: :limit(margin: 1m),
    is_restored: each(false, true),
  }

  job.run_with_limit(4h, until: 30 * day)
  expect job.percent_useful() >= 93.0 and job.adviser.ledger.lost == 0s
}

test "with notice of a 1h limit and a 30m durable save, 40% of the time is useful" {
  var job = Job {
    step: 1m,
    durable_save: 30m,
    notice: :limit(margin: 1m),
    is_restored: each(false, true),
  }

  job.run_with_limit(1h, until: 10 * day)
  expect job.percent_useful() >= 40.0
}

// The machine goes every 2h on average, and a durable save takes 3m.
fn percent_useful_with(notice: Notice) -> F64 {
  var total = 0.0
  for seed in 0..4 {
    var job = Job { step: 1m, durable_save: 3m, notice }
    job.run_with_random_losses(2h, 30 * day, seed)
    total += job.percent_useful()
  }

  total / 4.0
}

test "with warnings of 5m, 86% of the time is useful" {
  set_time_limit(120s)
  expect percent_useful_with(:warning(ahead: 5m, margin: 1m)) >= 86.0
}

test "warnings that are too short to save in change the share by less than a point" {
  set_time_limit(120s)
  warned = percent_useful_with(:warning(ahead: 2m, margin: 1m))
  expect (warned - percent_useful_with(:untold)).abs() < 1.0
}

// Until a durable save has finished, its estimate is too low, and runs may lose work. Where it only
// just fits, the rule against stalls takes 21 runs to get one through.
test "with notice of any limit that a step and a save fit in, only the first runs lose work" (
  minutes: Minutes,
  step_part: Thousandths,
  save_part: Thousandths,
) {
  limit = minutes * 1m
  step = limit * step_part / 1000
  durable_save = (limit - step) * save_part / 1000

  // The margin has no slack, so a local save mustn't outlast its guess.
  adviser = Adviser.new(Settings { ..usual_settings, guesses: Estimates { local_save: 5s } })
  var job = Job { step, durable_save, notice: :limit(margin: step), adviser }
  for _ in 0..25 {
    if job.kept_in_run(limit) > 0s { break }
  }

  lost = job.adviser.ledger.lost
  for _ in 0..10 { expect job.kept_in_run(limit) >= step }
  expect job.adviser.ledger.lost == lost
}

// These are README.md's figures.
test "a margin that's too small costs far more than one that's too large" {
  (limit, durable_save, days, chosen, percent) = each(
    (4h, 3m, 30, 0s, 77.0),
    (4h, 3m, 30, 30s, 88.0),
    (4h, 3m, 30, 2m, 94.0),
    (1h, 30m, 10, 0s, 4.0),
    (1h, 30m, 10, 30s, 7.0),
    (1h, 30m, 10, 2m, 41.0),
  )

  var job = Job { step: 1m, durable_save, notice: :limit(margin: chosen) }
  job.run_with_limit(limit, until: days * day)
  expect job.percent_useful().round() == percent
}

test "a local save that outlasts its guess can cost a run, unless the margin has slack for it" {
  slack = each(0s, 4s)
  var job = Job { step: 297s, durable_save: 3s, notice: :limit(margin: 297s + slack) }
  job.run(10m)
  expect (job.kept_in_run(10m) > 0s) == (slack > 0s)
}
