// Jobs that follow the advice on a machine that keeps being taken away.
import checkpoint { Adviser, Estimates, Settings }
import random
import ./helpers/job { Job, Notice, usual_settings }

const day = 24h

test "a job whose machine goes every hour keeps its share of ten days" {
  (step, durable_save, least) =
    each((1m, 30m, 20.0), (1m, 45m, 10.0), (25m, 15m, 20.0), (1m, 20m, 40.0))

  var job = Job { step, durable_save, is_restored: each(false, true) }
  job.run_with_limit(1h, until: 10 * day)
  expect job.percent_useful() >= least
}

type Minutes = Int where 10 <= it <= 600
type Thousandths = Int where 10 <= it <= 1000

// The step takes any part of the limit, and the save any part of what's left.
test "under any limit that a step and a save fit in, work is kept, and goes on being kept" (
  minutes: Minutes,
  step_part: Thousandths,
  save_part: Thousandths,
  is_restored: Bool,
) {
  limit = minutes * 1m
  step = limit * step_part / 1000
  durable_save = (limit - step) * save_part / 1000
  var job = Job { step, durable_save, is_restored }
  for _ in 0..20 { job.run(limit) }

  // No run can keep more than it would with one save at its very end.
  most = step * ((limit - durable_save) / step)
  for _ in 0..4 {
    var kept = 0s
    for _ in 0..10 { kept += job.kept_in_run(limit) }
    expect kept >= most * 10 / 3
  }
}

test "a limit that varies doesn't stop the job" (seed: Int) {
  var job = Job { step: 1m, durable_save: 30m }, rng = random.new(seed)
  while job.adviser.ledger.elapsed < 10 * day { job.run(50m + rng.below(600) * 1s) }
  expect job.percent_useful() >= 15.0
}

test "one run with no limit doesn't bring the stall back" {
  var job = Job { step: 1m, durable_save: 30m }
  for _ in 0..20 { job.run(1h) }
  job.run(day)
  for _ in 0..20 { expect job.kept_in_run(1h) >= 20m }
}

test "a job that could keep nothing does well again once a save can fit" {
  var job = Job { step: 1m, durable_save: 2h }
  for _ in 0..50 { expect job.kept_in_run(1h) == 0s }
  job.durable_save = 30m
  for _ in 0..10 { job.run(1h) }
  for _ in 0..20 { expect job.kept_in_run(1h) >= 10m }
}

// `by_plan_alone` is the mean for these seeds with no rule against stalls.
test "a job whose machine goes at random, once an hour, keeps what the plan alone would" {
  set_time_limit(120s)
  (durable_save, by_plan_alone) = each((15m, 38.7), (30m, 25.7), (1h, 13.4))

  var total = 0.0
  for seed in 0..4 {
    var job = Job { step: 1m, durable_save }
    job.run_with_random_losses(1h, 40 * day, seed)
    total += job.percent_useful()
  }

  expect (total / 4.0 - by_plan_alone).abs() < 0.5
}

test "with notice of a 4h limit, 93% of the time is useful and no work is lost" {
  var job = Job {
    step: 1m,
    durable_save: 3m,
    notice: :limit(margin: 1m),
    is_restored: each(false, true),
  }

  job.run_with_limit(4h, until: 30 * day)
  expect job.percent_useful() >= 93.0 and job.adviser.ledger.lost == 0s
}

test "with notice of a 1h limit and a 30m durable save, 40% of the time is useful" {
  var job = Job {
    step: 1m,
    durable_save: 30m,
    notice: :limit(margin: 1m),
    is_restored: each(false, true),
  }

  job.run_with_limit(1h, until: 10 * day)
  expect job.percent_useful() >= 40.0
}

// The machine goes every 2h on average, and a durable save takes 3m.
fn percent_useful_with(notice: Notice) -> F64 {
  var total = 0.0
  for seed in 0..4 {
    var job = Job { step: 1m, durable_save: 3m, notice }
    job.run_with_random_losses(2h, 30 * day, seed)
    total += job.percent_useful()
  }

  total / 4.0
}

test "with warnings of 5m, 86% of the time is useful" {
  set_time_limit(120s)
  expect percent_useful_with(:warning(ahead: 5m, margin: 1m)) >= 86.0
}

test "warnings that are too short to save in change the share by less than a point" {
  set_time_limit(120s)
  warned = percent_useful_with(:warning(ahead: 2m, margin: 1m))
  expect (warned - percent_useful_with(:untold)).abs() < 1.0
}

// Until a durable save has finished, its estimate is too low, and runs may lose work. Where it only
// just fits, the rule against stalls takes 21 runs to get one through.
test "with notice of any limit that a step and a save fit in, only the first runs lose work" (
  minutes: Minutes,
  step_part: Thousandths,
  save_part: Thousandths,
) {
  limit = minutes * 1m
  step = limit * step_part / 1000
  durable_save = (limit - step) * save_part / 1000

  // The margin has no slack, so a local save mustn't outlast its guess.
  adviser = Adviser.new(Settings { ..usual_settings, guesses: Estimates { local_save: 5s } })
  var job = Job { step, durable_save, notice: :limit(margin: step), adviser }
  for _ in 0..25 {
    if job.kept_in_run(limit) > 0s { break }
  }

  lost = job.adviser.ledger.lost
  for _ in 0..10 { expect job.kept_in_run(limit) >= step }
  expect job.adviser.ledger.lost == lost
}

// These are README.md's figures.
test "a margin that's too small costs far more than one that's too large" {
  (limit, durable_save, days, margin, percent) = each(
    (4h, 3m, 30, 0s, 77.0),
    (4h, 3m, 30, 30s, 88.0),
    (4h, 3m, 30, 2m, 94.0),
    (1h, 30m, 10, 0s, 4.0),
    (1h, 30m, 10, 30s, 7.0),
    (1h, 30m, 10, 2m, 41.0),
  )

  var job = Job { step: 1m, durable_save, notice: :limit(margin) }
  job.run_with_limit(limit, until: days * day)
  expect job.percent_useful().round() == percent
}

test "a local save that outlasts its guess can cost a run, unless the margin has slack for it" {
  slack = each(0s, 4s)
  var job = Job { step: 297s, durable_save: 3s, notice: :limit(margin: 297s + slack) }
  job.run(10m)
  expect (job.kept_in_run(10m) > 0s) == (slack > 0s)
}
