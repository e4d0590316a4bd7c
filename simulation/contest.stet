// Sets the advice against the best fixed schedule that a search can find, and fails if the advice
// does worse than README.md says. The search runs each schedule in the simulation, so it shares
// nothing with the planner.
import checkpoint { Estimates, Settings }
import cores
import unicode
import ./job { Job, Policy, Timing }
import ./worlds

// The default guesses, and a ceiling that's seldom in the way.
const settings = Settings { ceiling: 24h }
const seeds = [0, 1, 2, 3, 4, 5, 6, 7]

data Contest {
  name: Text,
  world: Estimates,
  length: Duration,
  timing: Timing = :at_random,
  // The most that the advice may waste, as a multiple of what the fixed schedule does.
  allowed: F64 = 1.1,
}

// Each run has about 200 interruptions or more, and about five of them or more are machine losses.
const long_runs: List<Contest> = [
  Contest { name: "Cluster, 50 days", world: worlds.cluster, length: 1200h },
  Contest { name: "Spot market, 20 days", world: worlds.spot_market, length: 480h },
  Contest { name: "Flaky driver, 10 days", world: worlds.flaky_driver, length: 240h },
  Contest { name: "Quiet server, 5 years", world: worlds.quiet_server, length: 5 * 365 * 24h },
]

// The advice is known to do badly in these. They're here so that it gets no worse unnoticed.
const known_limits: List<Contest> = [
  Contest {
    name: "Taken away every 4 hours, 30 days",
    world: worlds.four_hour_queue,
    length: 720h,
    timing: :like_clockwork,
    allowed: 2.8,
  },
  Contest {
    name: "Never interrupted, 2 days",
    world: worlds.untroubled,
    length: 48h,
    allowed: 17.5,
  },
  Contest { name: "Quiet server, 30 days", world: worlds.quiet_server, length: 720h, allowed: 2.1 },
  Contest {
    name: "Cluster that's never lost, 25 days",
    world: Estimates { ..worlds.cluster, between_machine_losses: worlds.hardly_ever },
    length: 600h,
    allowed: 1.25,
  },
  // The plan alone keeps next to no work here. This is the rule against stalls at work.
  Contest {
    name: "Taken away every hour, 10 days",
    world: worlds.one_hour_queue,
    length: 240h,
    timing: :like_clockwork,
    allowed: 1.1,
  },
]

// The mean share of the time that's wasted, over all the seeds.
fn Contest.waste(self, policy: Policy, step: Duration) -> F64 {
  shares = cores.map(seeds, seed => {
    var job = Job.new(settings, seed, step, @timing, tells_adviser: policy is :follow_advice)
    job.run(policy, @world, @length)
    job.wasted_share()
  })

  shares.sum() / F64(seeds.size)
}

// The least waste of any schedule on a grid that keeps to the ceiling, chosen in hindsight.
fn Contest.best_fixed_waste(self) -> F64 {
  var best = 1.0, interval = settings.ceiling

  // The search ends where local saves alone would waste more than the best schedule so far.
  local_save = @world.local_save.float_seconds()
  while local_save / (local_save + interval.float_seconds()) < best {
    for stretches in [1, 2, 3, 4, 6, 8, 12, 16, 24, 32, 48, 64, 96, 128] {
      if interval * stretches > settings.ceiling { break }
      best = min(best, @waste(:fixed(interval, interval * stretches), step: interval))
    }

    interval = interval * 9 / 10
  }

  best
}

fn percent(share: F64) -> Text { "{(100.0 * share).to_fixed(1)}%" }

fn main() -> u8 {
  var rows: List<List<Text>> = [["Time wasted", "advised", "best fixed", "ratio", "allowed"]]
  var is_as_promised = true
  for contest in long_runs + known_limits {
    advised = contest.waste(:follow_advice, step: 10s)
    fixed = contest.best_fixed_waste()
    is_as_promised = is_as_promised and advised <= contest.allowed * fixed

    ratio = (advised / fixed).to_fixed(2)
    rows.push([contest.name, percent(advised), percent(fixed), ratio, contest.allowed.to_fixed(2)])
  }

  Console.print(unicode.format_table(rows, [:left, :right, :right, :right, :right]).trim_end())
  if is_as_promised { 0 } else { 1 }
}
