// A pretend job on an unreliable machine, for trying the advice against fixed schedules.
import checkpoint { Advice, Adviser, Estimates, Event, Interruption, Level, Settings }
import random

pub type Policy = follow_advice | fixed(interval: Duration, durable_interval: Duration)

// Whether interruptions come at random, as the planner assumes, or exactly at their mean times.
pub type Timing = at_random | like_clockwork

// The job keeps its own clock and its own place, so that a test can check the ledger against them.
pub type Job {
  pub readonly adviser: Adviser,
  pub readonly clock: Duration = 0s,
  pub readonly progress: Duration = 0s,
  // The work between safe points.
  step: Duration,
  timing: Timing,
  // A fixed schedule runs far faster if the adviser isn't told, and so doesn't plan.
  tells_adviser: Bool,
  // The progress that the newest save of either kind holds, and that the newest durable one does.
  saved_progress: Duration = 0s,
  durable_progress: Duration = 0s,
  // The running time until the next of each. These have a generator to themselves, so every policy
  // meets the same trouble.
  until_crash: Duration = 0s,
  until_machine_loss: Duration = 0s,
  trouble: random.Rng,
  jitter: random.Rng,
}

pub fn Job.new(
  settings: Settings,
  seed: Int,
  step: Duration = 10s,
  timing: Timing = :at_random,
  tells_adviser: Bool = true,
) -> Job {
  Job {
    adviser: Adviser.new(settings),
    step,
    timing,
    tells_adviser,
    trouble: random.stream(seed, 0),
    jitter: random.stream(seed, 1),
  }
}

// Runs for about this long in a world whose true means are `world`, which the adviser isn't told.
pub fn Job.run(edit self, policy: Policy, world: Estimates, length: Duration) {
  @until_crash = @next_gap(world.between_crashes)
  @until_machine_loss = @next_gap(world.between_machine_losses)

  end = @clock + length
  while @clock < end {
    interruption = @work_and_save(policy, world) else continue
    @recover(interruption, world)
  }
}

pub fn Job.wasted_share(self) -> F64 { 1.0 - @progress.float_seconds() / @clock.float_seconds() }

fn Job.work_and_save(edit self, policy: Policy, world: Estimates) -> Interruption? {
  worked = @spend(@step)
  @progress += worked
  @report(:worked(worked))
  if worked < @step { return @next_interruption() }

  :save(level) = @decide(policy) else return none
  needed = @vary(if level == :local { world.local_save } else { world.durable_save })
  took = @spend(needed)
  if took < needed {
    @report(:save_unfinished(level, took))
    return @next_interruption()
  }

  @saved_progress = @progress
  if level == :durable { @durable_progress = @progress }
  @report(:saved(level, took))
  none
}

fn Job.report(edit self, event: Event) {
  if @tells_adviser { @adviser.report(event) }
}

fn Job.decide(self, policy: Policy) -> Advice {
  match policy {
    :follow_advice => @adviser.advise()
    :fixed(_, durable) if @progress - @durable_progress >= durable => :save(Level.durable)
    :fixed(interval, _) if @progress - @saved_progress >= interval => :save(Level.local)
    :fixed(_, _) => :keep_working
  }
}

fn Job.recover(edit self, interruption: Interruption, world: Estimates) {
  var usual = world.machine_recovery
  match interruption {
    :crash => {
      @until_crash = @next_gap(world.between_crashes)
      is_local = @saved_progress > @durable_progress
      usual = if is_local { world.local_recovery } else { world.durable_recovery }
    }
    :machine_loss => {
      @until_machine_loss = @next_gap(world.between_machine_losses)
      @saved_progress = @durable_progress
    }
    :total_loss => panic("a world has no rate for it")
  }

  @progress = @saved_progress
  took = @vary(usual)
  @clock += took
  @report(:interrupted(interruption))
  @report(:recovered(took))
}

// Runs for the time that's needed, or until an interruption, and returns how long that was.
fn Job.spend(edit self, needed: Duration) -> Duration {
  took = min(needed, min(@until_crash, @until_machine_loss))
  @clock += took
  @until_crash -= took
  @until_machine_loss -= took
  took
}

fn Job.next_interruption(self) -> Interruption {
  if @until_crash < @until_machine_loss { :crash } else { :machine_loss }
}

fn Job.next_gap(edit self, mean: Duration) -> Duration {
  match @timing {
    :at_random => scaled(mean, -(1.0 - @trouble.float()).ln())
    :like_clockwork => mean
  }
}

fn Job.vary(edit self, mean: Duration) -> Duration { scaled(mean, 0.75 + @jitter.float() / 2.0) }

fn scaled(time: Duration, factor: F64) -> Duration {
  Duration.from_float_seconds(time.float_seconds() * factor) else panic("a world's times are small")
}
