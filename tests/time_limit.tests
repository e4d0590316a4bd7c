// Jobs that follow the advice on a machine that keeps being taken away. Unlike the simulation's,
// their saves take exactly the stated times.
import checkpoint { Adviser, Settings }
import random

const settings = Settings { ceiling: 24h }
const day = 24h

data Job {
  step: Duration,
  durable_save: Duration,
  // Whether each machine loss leaves only the adviser's snapshot.
  is_restored: Bool = false,
  adviser: Adviser = Adviser.new(settings) catch _ { panic("the settings are good") },
}

// Works and saves for this long, loses the machine, and recovers. Returns the work that was kept.
fn Job.run(edit self, length: Duration) -> Duration {
  before = @adviser.ledger.useful()
  @work_and_save(length)
  if @is_restored { @adviser = Adviser.restore(settings, @adviser.snapshot()) }
  @adviser.report(:interrupted(:machine_loss))
  @adviser.report(:recovered(10m))
  @adviser.ledger.useful() - before
}

fn Job.work_and_save(edit self, length: Duration) {
  var left = length
  while @step <= left {
    left -= @step
    @adviser.report(:worked(@step))

    :save(level) = @adviser.advise() else continue
    took = if level == :local { 5s } else { @durable_save }
    if took > left { return @adviser.report(:save_unfinished(level, left)) }
    left -= took
    @adviser.report(:saved(level, took))
  }

  @adviser.report(:worked(left))
}

fn Job.percent_useful(self) -> F64 {
  100.0 * @adviser.ledger.useful().float_seconds() / @adviser.ledger.elapsed.float_seconds()
}

test "a job whose machine goes every hour keeps its share of ten days" {
  (step, durable_save, least) =
    each((1m, 30m, 20.0), (1m, 45m, 10.0), (25m, 15m, 20.0), (1m, 20m, 40.0))

  var job = Job { step, durable_save, is_restored: each(false, true) }
  while job.adviser.ledger.elapsed < 10 * day { _ = job.run(1h) }
  expect job.percent_useful() >= least
}

type Minutes = Int where 10 <= it <= 600
type Thousandths = Int where 10 <= it <= 1000

// The step takes any part of the limit, and the save any part of what's left.
test "under any limit that a step and a save fit in, work is kept, and goes on being kept" (
  minutes: Minutes,
  step_part: Thousandths,
  save_part: Thousandths,
  is_restored: Bool,
) {
  limit = minutes * 1m
  step = limit * step_part / 1000
  durable_save = (limit - step) * save_part / 1000
  var job = Job { step, durable_save, is_restored }
  for _ in 0..20 { _ = job.run(limit) }

  // No run can keep more than it would with one save at its very end.
  most = step * ((limit - durable_save) / step)
  for _ in 0..4 {
    var kept = 0s
    for _ in 0..10 { kept += job.run(limit) }
    expect kept >= most * 10 / 3
  }
}

test "a limit that varies doesn't stop the job" (seed: Int) {
  var job = Job { step: 1m, durable_save: 30m }, rng = random.new(seed)
  while job.adviser.ledger.elapsed < 10 * day { _ = job.run(50m + rng.below(600) * 1s) }
  expect job.percent_useful() >= 15.0
}

test "one run with no limit doesn't bring the stall back" {
  var job = Job { step: 1m, durable_save: 30m }
  for _ in 0..20 { _ = job.run(1h) }
  _ = job.run(day)
  for _ in 0..20 { expect job.run(1h) >= 20m }
}

test "a job that could keep nothing does well again once a save can fit" {
  var job = Job { step: 1m, durable_save: 2h }
  for _ in 0..50 { expect job.run(1h) == 0s }
  job.durable_save = 30m
  for _ in 0..10 { _ = job.run(1h) }
  for _ in 0..20 { expect job.run(1h) >= 10m }
}

// `by_plan_alone` is the mean for these seeds with no rule against stalls.
test "a job whose machine goes at random, once an hour, keeps what the plan alone would" {
  set_time_limit(120s)
  (durable_save, by_plan_alone) = each((15m, 38.7), (30m, 25.7), (1h, 13.4))

  var total = 0.0
  for seed in 0..4 {
    var job = Job { step: 1m, durable_save }, rng = random.new(seed)
    while job.adviser.ledger.elapsed < 40 * day {
      seconds = -3600.0 * (1.0 - rng.float()).ln()
      _ = job.run(Duration.from_float_seconds(seconds) else panic("it's a day or two at most"))
    }

    total += job.percent_useful()
  }

  expect (total / 4.0 - by_plan_alone).abs() < 0.5
}
