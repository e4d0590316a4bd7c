import ./worlds

const day = 24h
const all_worlds = [worlds.cluster, worlds.spot_market, worlds.flaky_driver, worlds.quiet_server]

test "the ledger agrees with the job's own clock and progress" (seed: Int) {
  var job = Job.new(Settings { ceiling: 1h }, seed)
  for world in all_worlds {
    job.run(:follow_advice, world, 3h)
    ledger = job.adviser.ledger
    expect ledger.elapsed == job.clock and ledger.useful() == job.progress
    expect ledger.saved_durably == job.durable_progress
    expect ledger.at_risk(:crash) == job.progress - job.saved_progress
  }
}

// The rival's schedule comes from a planner that was told the truth. Each run is long enough for
// hundreds of interruptions.
test "learning from nothing wastes at most a tenth more than knowing the truth" {
  set_time_limit(120s)
  world = each(all_worlds)
  plan = Adviser.new(Settings { ceiling: day, guesses: world }).plan
  length = 200 * min(world.between_crashes * 4, world.between_machine_losses)

  var learner = Job.new(Settings { ceiling: day }, 1, plan.interval / 10 + 1us)
  var rival = copy learner
  learner.run(:follow_advice, world, length)
  rival.run(:fixed(plan.interval, plan.durable_interval), world, length)
  expect learner.wasted_share() < 1.1 * rival.wasted_share()

  // The planner's formula also has to describe what really happens.
  expect (rival.wasted_share() / (1.0 - plan.useful_share) - 1.0).abs() < 0.1
}

test "the advice follows a machine that turns bad, and then gets better" {
  var job = Job.new(Settings { ceiling: day }, 1)
  job.run(:follow_advice, worlds.quiet_server, 30 * day)
  expect job.adviser.plan.interval > 20m
  job.run(:follow_advice, worlds.flaky_driver, 6h)
  expect job.adviser.plan.interval < 3m
  job.run(:follow_advice, worlds.quiet_server, 30 * day)
  expect job.adviser.plan.interval > 10m
}

test "a job whose durable saves hardly ever finish still makes progress" {
  var job = Job.new(Settings { ceiling: 30 * day }, each(1..=5))
  job.run(:follow_advice, Estimates { ..worlds.flaky_driver, durable_save: 2h }, day)
  expect job.wasted_share() < 0.5
}

test "a fixed schedule does the same whether or not the adviser is told" (seed: Int) {
  var told = Job.new(Settings { ceiling: day }, seed, 10m)
  var untold = Job.new(Settings { ceiling: day }, seed, 10m, tells_adviser: false)
  told.run(:fixed(10m, 30m), worlds.spot_market, 6h)
  untold.run(:fixed(10m, 30m), worlds.spot_market, 6h)
  expect (untold.clock, untold.progress) == (told.clock, told.progress)
}

test "like clockwork, the machine goes after exactly its mean time" {
  var job = Job.new(Settings { ceiling: day }, 1, timing: :like_clockwork)
  job.run(:follow_advice, worlds.four_hour_queue, 9h)
  ledger = job.adviser.ledger

  // Two gaps have closed, and the estimate spreads all of the running time over them.
  expect job.adviser.estimates().between_machine_losses == (ledger.elapsed - ledger.recovery) / 2
  expect job.until_machine_loss == 12h - (ledger.elapsed - ledger.recovery)
}

test "a ceiling that leaves time to save gets a job through a tight time limit" {
  var job = Job.new(Settings { ceiling: 20m }, each(1..=5), timing: :like_clockwork)
  job.run(:follow_advice, worlds.one_hour_queue, 2 * day)
  expect job.adviser.ledger.saved_durably > 12h
}

// The mean of eight seeds.
fn percent_wasted(guesses: Estimates, world: Estimates, length: Duration) -> F64 {
  var total = 0.0
  for seed in 0..8 {
    var job = Job.new(Settings { ceiling: day, guesses }, seed)
    job.run(:follow_advice, world, length)
    total += job.wasted_share()
  }

  100.0 * total / 8.0
}

test "a cautious guess for a local save doesn't waste most of a flaky machine's time" {
  set_time_limit(120s)
  expect percent_wasted(Estimates { local_save: 5m }, worlds.flaky_driver, 10 * day) < 22.0
}

test "trying local saves that are as slow as was guessed adds at most a tenth to the waste" {
  set_time_limit(120s)
  with_no_tries = 20.08  // This is the mean for these seeds if no local save is ever advised.
  guesses = Estimates { local_save: 1h, durable_save: 3m }
  world = Estimates { ..worlds.cluster, local_save: 1h }
  expect percent_wasted(guesses, world, 50 * day) <= 1.1 * with_no_tries
}
