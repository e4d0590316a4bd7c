// The rule against stalls: first in small cases that can be worked out by hand, and then in whole
// jobs under time limits. The arithmetic of the deadline is private, so it's in core/stall.tests.
import checkpoint { Adviser, Estimates, Event, Settings }
import random
import ./helpers/advisers { adviser_after, costly, repeated, report_all, slow_local_saves }
import ./helpers/job { Figure, Job, Minutes, Quarters, Thousandths, day, guessing }

const usual = Settings { ceiling: 24h, guesses: Estimates { local_save: 5s, durable_save: 3m } }

// Twenty runs of an hour keep nothing, so the next run's deadline is within a minute.
fn barren_hours() -> List<Event> {
  run: List<Event> = [:worked(40m), :save_unfinished(:durable, 20m), :interrupted(:machine_loss)]
  repeated(20, run + [:recovered(10m)])
}

// Five runs of a minute keep nothing, so the next run's deadline is 45s in.
fn barren_minutes() -> List<Event> {
  repeated(5, [:worked(1m), :interrupted(:machine_loss), :recovered(1m)])
}

fn keeps_working_for(minutes: Int, edit adviser: Adviser) -> Bool {
  for _ in 0..minutes {
    adviser.report(:worked(1m))
    if adviser.advise() != :keep_working { return false }
  }

  true
}

test "a stalled job isn't told to save until it has work to protect" {
  var adviser = adviser_after(costly, barren_hours())
  adviser.report(:save_unfinished(:local, 5m))
  expect adviser.advise() == :keep_working
  adviser.report(:worked(1s))
  expect adviser.advise() == :save(:durable)
}

test "however a stalled job's early save ends, the plan takes over" {
  var adviser = adviser_after(costly, barren_hours())
  adviser.report(:worked(1m))
  expect adviser.advise() == :save(:durable)

  ending = each<List<Event>>(
    [:saved(:durable, 20m)],
    [:save_unfinished(:durable, 1s)],
    [:save_unfinished(:durable, 1m), :interrupted(:crash), :recovered(1s)],
  )

  report_all(ending, edit adviser)
  expect keeps_working_for(3, edit adviser)
}

test "a planned stop neither ends a run nor moves its deadline" {
  var adviser = adviser_after(costly, barren_hours())
  adviser.report(:worked(1m))
  adviser.report(:saved(:durable, 20m))
  adviser.give_notice(1m, 1m)
  adviser.report(:interrupted(:machine_loss))
  adviser.report(:recovered(10m))
  expect keeps_working_for(3, edit adviser)
}

test "no figure spares the save at a run's deadline, or puts a local one in its place" {
  settings = each(usual, Settings { ..usual, ceiling: 45s, durable_ceiling: 24h })
  var adviser = adviser_after(settings, barren_minutes())
  adviser.report(:worked(45s))
  expect adviser.advise() == :save(:durable)
  adviser.set_work_left(each(4s, 1m))
  expect adviser.advise() == :save(:durable)
}

test "a failed durable save before the deadline doesn't let a figure put that save off" {
  var adviser = adviser_after(usual, barren_minutes())
  adviser.report(:save_unfinished(:durable, 1s))
  adviser.report(:worked(45s))
  adviser.set_work_left(4s)
  expect adviser.advise() == :save(:local)
  adviser.report(:saved(:local, 5s))
  expect adviser.advise() == :save(:durable)
}

test "a figure spares saves before a run's deadline, and once its try is spent" {
  var adviser = adviser_after(usual, barren_minutes())
  adviser.report(:worked(45s - 1us))
  adviser.set_work_left(4s)
  expect adviser.advise() == :keep_working

  adviser.report(:save_unfinished(:durable, 1s))
  adviser.report(:worked(1h))
  adviser.set_work_left(4s)
  expect adviser.advise() == :keep_working
}

test "a job that's racing the end still gets the save at a run's deadline" {
  var adviser = adviser_after(usual, barren_minutes())
  adviser.report(:worked(45s - 1us))
  adviser.set_work_left(10s)
  adviser.give_notice(15s, 1s)
  expect adviser.advise() == :keep_working
  adviser.report(:worked(1us))
  expect adviser.advise() == :save(:durable)
}

test "a run's deadline outranks a trial" {
  crashes = repeated(30, [:interrupted(:crash), :recovered(1h)])
  var adviser = adviser_after(slow_local_saves, barren_minutes() + crashes)
  adviser.report(:worked(44s))
  expect adviser.advise() == :save(:local)
  adviser.report(:worked(1s))
  expect adviser.advise() == :save(:durable)
}

// Whole jobs, on a machine that keeps being taken away.

test "a job whose machine goes every hour keeps its share of ten days" {
  (step, durable_save, least) =
    each((1m, 30m, 20.0), (1m, 45m, 10.0), (25m, 15m, 20.0), (1m, 20m, 40.0))

  var job = Job { step, durable_save, is_restored: each(false, true) }
  job.run_with_limit(1h, until: 10 * day)
  expect job.percent_useful() >= least
}

// The step takes any part of the limit, and the save any part of what's left.
test "under any limit that a step and a save fit in, work is kept, and goes on being kept" (
  minutes: Minutes,
  step_part: Thousandths,
  save_part: Thousandths,
  is_restored: Bool,
) {
  limit = minutes * 1m
  step = limit * step_part / 1000
  durable_save = (limit - step) * save_part / 1000
  var job = Job { step, durable_save, is_restored }
  for _ in 0..20 { job.run(limit) }

  // No run can keep more than it would with one save at its very end.
  most = step * ((limit - durable_save) / step)
  for _ in 0..4 {
    var kept = 0s
    for _ in 0..10 { kept += job.kept_in_run(limit) }
    expect kept >= most * 10 / 3
  }
}

test "a limit that varies doesn't stop the job" (seed: Int) {
  var job = Job { step: 1m, durable_save: 30m }, rng = random.new(seed)
  while job.adviser.ledger.elapsed < 10 * day { job.run(50m + rng.below(600) * 1s) }
  expect job.percent_useful() >= 15.0
}

test "one run with no limit doesn't bring the stall back" {
  var job = Job { step: 1m, durable_save: 30m }
  for _ in 0..20 { job.run(1h) }
  job.run(day)
  for _ in 0..20 { expect job.kept_in_run(1h) >= 20m }
}

test "a job that could keep nothing does well again once a save can fit" {
  var job = Job { step: 1m, durable_save: 2h }
  for _ in 0..50 { expect job.kept_in_run(1h) == 0s }
  job.durable_save = 30m
  for _ in 0..10 { job.run(1h) }
  for _ in 0..20 { expect job.kept_in_run(1h) >= 10m }
}

// `by_plan_alone` is the mean for these seeds with no rule against stalls.
test "a job whose machine goes at random, once an hour, keeps what the plan alone would" {
  set_time_limit(120s)
  (durable_save, by_plan_alone) = each((15m, 38.7), (30m, 25.7), (1h, 13.4))

  var total = 0.0
  for seed in 0..4 {
    var job = Job { step: 1m, durable_save }
    job.run_with_random_losses(1h, 40 * day, seed)
    total += job.percent_useful()
  }

  expect (total / 4.0 - by_plan_alone).abs() < 0.5
}

test "with no figure, a job that guessed far too long a durable save finishes in 7 runs" {
  var job = Job { work: 90m, adviser: guessing(5s, 2h) }
  expect job.finishes_within(7, limit: 1h) and job.runs == 7
  expect job.adviser.ledger.elapsed / 1m == 471
}

test "a true figure doesn't stall that job" {
  var job = Job { work: 90m, figure: :once(90m), adviser: guessing(5s, 2h) }
  expect job.finishes_within(8, limit: 1h)
}

test "a true figure doesn't stall a job whose durable save once hung" {
  var job = Job { work: 5h, figure: :once(5h), adviser: guessing(5s, 3m) }
  report_all([:worked(10m), :save_unfinished(:durable, 6h)], edit job.adviser)
  report_all([:interrupted(:machine_loss), :recovered(10m)], edit job.adviser)
  expect job.finishes_within(20, limit: 4h)
}

test "a true figure doesn't stall a job whose durable save only just fits" {
  var job = Job {
    work: 60m,
    figure: :once(60m),
    local_save: 5m,
    durable_save: 57m,
    adviser: guessing(5m, 57m),
  }

  expect job.finishes_within(40, limit: 1h)
}

test "a figure that's renewed too low doesn't stall a job" {
  var job = Job { work: 10h, figure: :renewed(1m), adviser: guessing(5s, 3m) }
  expect job.finishes_within(12, limit: 4h)
}

// The step takes any part of the limit, and a durable save any part of what's left.
test "under any limit that a step and a save fit in, work goes on being kept, whatever the figure" (
  minutes: Minutes,
  step_part: Thousandths,
  durable_part: Thousandths,
  local_part: Thousandths,
  guesses: (Quarters, Quarters),
  said: Quarters,
  margin: Quarters?,
) {
  limit = minutes * 1m
  step = limit * step_part / 1000
  var job = Job {
    work: 1000 * limit,
    figure: each(Figure.untold, Figure.once(limit * said / 4), Figure.renewed(limit * said / 4)),
    step,
    local_save: limit * local_part / 1000,
    durable_save: (limit - step) * durable_part / 1000,
    notice: if margin is some(quarters) { :limit(margin: step * quarters / 4) } else { :untold },
    adviser: guessing(limit * guesses.0 / 4, limit * guesses.1 / 4),
  }

  for _ in 0..3 {
    kept = job.adviser.ledger.saved_durably
    for _ in 0..40 {
      job.run(limit)
      if job.adviser.ledger.saved_durably > kept { break }
    }

    expect job.adviser.ledger.saved_durably > kept
  }
}
