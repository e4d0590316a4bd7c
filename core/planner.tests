const year = 365 * 24h

const typical = Estimates {
  local_save: 2s,
  durable_save: 2m,
  between_crashes: 2h,
  between_machine_losses: 48h,
  local_recovery: 10s,
  durable_recovery: 10s,
  machine_recovery: 10m,
}

fn plan_for(estimates: Estimates) -> Plan { best_plan(estimates, year, year) }

fn is_within(percent: Int, time: Duration, expected: Duration) -> Bool {
  (time - expected).abs() * 100 <= expected * percent
}

test "with rare failures, each interval follows Young's rule, the root of 2 * cost * uptime" {
  plan = plan_for(Estimates {
    local_save: 2s,
    durable_save: 50s,
    between_crashes: 250_000s,
    between_machine_losses: 100_000_000s,
  })

  expect is_within(2, plan.interval, 1000s)
  expect is_within(15, plan.durable_interval, 100_000s)
}

test "with costly saves, the interval follows Daly's correction of that rule" {
  // Young's rule gives 1,000s, and Daly's multiplies it by (1 - 0.25 / 3)^2.
  plan = plan_for(Estimates {
    local_save: 250s,
    durable_save: 250s,
    local_recovery: 10s,
    between_crashes: 4000s,
    between_machine_losses: 4000s,
  })

  expect is_within(1, plan.interval, 840s) and plan.durable_interval == plan.interval
}

test "local saves are left out if it's only ever the machine that goes" {
  plan = plan_for(Estimates { ..typical, between_crashes: 100 * year })
  expect plan.durable_interval == plan.interval
}

test "a slow durable recovery makes local saves worthwhile" {
  slow_saves = Estimates { ..typical, local_save: 2m }
  quick = plan_for(slow_saves)
  slow = plan_for(Estimates { ..slow_saves, durable_recovery: 30m })
  expect quick.durable_interval == quick.interval and slow.durable_interval > slow.interval
}

test "a local recovery is never taken to be the slower one" {
  expect plan_for(Estimates { ..typical, local_recovery: 9h }) == plan_for(typical)
}

test "the stretches divide a ceiling evenly" {
  plan = best_plan(typical, 9m, 9m)
  expect plan.interval == 9m / 4 and plan.durable_interval == 9m
}

test "a reliable job with ceilings of 10m and 1h saves every 10m, and durably every hour" {
  calm = Estimates { ..typical, between_crashes: year, between_machine_losses: year }
  plan = best_plan(Estimates { ..calm, local_save: 20s }, 10m, 1h)
  expect plan.interval == 10m and plan.durable_interval == 1h
}

test "any estimates give a plan within the ceilings" (
  estimates: Estimates,
  ceiling: Interval,
  durable_ceiling: Interval,
) {
  plan = best_plan(estimates, ceiling, durable_ceiling)
  expect plan.interval <= ceiling and plan.interval <= plan.durable_interval <= durable_ceiling
  expect plan.fallback_interval <= min(ceiling, durable_ceiling)

  // If the best share were 0, then the search would have had nothing to choose by.
  expect 0.0 < plan.useful_share <= 1.0 + 1e-12
}

test "however slow durable saves get, the plan keeps its local ones" (extra: Interval) {
  estimates = Estimates { ..typical, between_crashes: each(1m, 2h) }
  usual = plan_for(estimates)
  slower = plan_for(Estimates { ..estimates, durable_save: estimates.durable_save + extra })
  expect slower.interval < usual.interval * 2 and slower.durable_interval > slower.interval
}

type Minutes = Int where 1 <= it <= 600

test "with any ceilings, no other count of stretches wastes 1% less time than the plan" (
  ceiling_minutes: Minutes,
  durable_minutes: Minutes,
) {
  estimates = Estimates {
    ..typical,
    local_save: each(1s, 20s),
    between_crashes: each(2h, year),
    between_machine_losses: each(48h, year),
  }

  (ceiling, durable_ceiling) = (ceiling_minutes * 1m, durable_minutes * 1m)
  waste = 1.0 - best_plan(estimates, ceiling, durable_ceiling).useful_share
  model = Model.new(estimates)
  for stretches in 1..=60 {
    rival = model.best_with(stretches, min(ceiling, durable_ceiling / stretches))
    expect 1.0 - rival.useful_share > 0.99 * waste
  }
}

// The plain version works out one stretch after another, in seconds.
fn plain_useful_share(estimates: Estimates, work: F64, stretches: Int) -> F64 {
  crash_rate = 1.0 / estimates.between_crashes.float_seconds()
  loss_rate = 1.0 / estimates.between_machine_losses.float_seconds()
  rate = crash_rate + loss_rate

  var time = 0.0
  for stretch in 1..=stretches {
    save = if stretch == stretches { estimates.durable_save } else { estimates.local_save }
    recovery = if stretch == 1 { estimates.durable_recovery } else { estimates.local_recovery }
    running = ((rate * (work + save.float_seconds())).exp() - 1.0) / rate
    time += running
      + running * crash_rate * recovery.float_seconds()
      + running * loss_rate * (estimates.machine_recovery.float_seconds() + time)
  }

  work * F64(stretches) / time
}

test "no schedule on a fine grid wastes 1% less time than the plan" {
  estimates = Estimates {
    ..typical,
    local_save: each(1s, 1m),
    durable_save: each(10s, 20m),
    between_crashes: each(10m, 100h),
    between_machine_losses: each(3h, 1000h),
    durable_recovery: each(10s, 10m),
  }

  (ceiling, durable_ceiling) = each((year, year), (30m, 30m), (5m, 4h))
  plan = best_plan(estimates, ceiling, durable_ceiling)
  planned = plan.durable_interval / plan.interval
  share = plain_useful_share(estimates, plan.interval.float_seconds(), planned)
  expect (share - plan.useful_share).abs() < 1e-9

  for stretches in [1, 2, 3, 4, 5, 6, 7, 8, 10, 13, 16, 22, 32, 45, 64, 90, 128, 256, 512] {
    var work = min(ceiling, durable_ceiling / stretches).float_seconds()
    while work > 1.0 {
      expect 1.0 - plain_useful_share(estimates, work, stretches) > 0.99 * (1.0 - share)
      work *= 0.9
    }
  }
}
