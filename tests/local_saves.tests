// Jobs whose local saves seem too slow to be worth making. Each save takes exactly its stated time.
import checkpoint { Adviser, Estimates, Event, Level, Settings }

data Job {
  adviser: Adviser,
  step: Duration,
  local_save: Duration,
  durable_save: Duration,
  local_saves: Int = 0,
  durable_saves: Int = 0,
}

// Follows the advice for this long, crashes and recovers.
fn Job.run(edit self, length: Duration) {
  @work_and_save(@adviser.ledger.elapsed + length)
  @adviser.report(:interrupted(:crash))
  @adviser.report(:recovered(1s))
}

fn Job.work_and_save(edit self, end: Duration) {
  loop {
    var left = end - @adviser.ledger.elapsed
    @adviser.report(:worked(min(@step, left)))
    if @step > left { return }
    left -= @step

    :save(level) = @adviser.advise() else continue
    took = if level == :local { @local_save } else { @durable_save }
    if took > left { return @adviser.report(:save_unfinished(level, left)) }
    @adviser.report(:saved(level, took))
    if level == :local { @local_saves += 1 } else { @durable_saves += 1 }
  }
}

test "one slow local save doesn't end them, even if a durable save beats the default guess" {
  set_time_limit(120s)
  var adviser = Adviser.new(Settings { ceiling: 24h })
  story: List<Event> = [:worked(1m), :saved(:local, 1m), :worked(1m), :saved(:durable, 500ms)]
  for event in story { adviser.report(event) }

  var job = Job { adviser, step: 1s, local_save: 20ms, durable_save: 500ms }
  for _ in 0..2 * 96 { job.run(15m) }
  (job.local_saves, job.durable_saves) = (0, 0)
  for _ in 0..96 { job.run(15m) }
  expect job.local_saves > job.durable_saves and job.adviser.estimates().local_save == 20ms
}

// Why a job's local saves seem slow.
type Doubt = guess | slow_save | hung_save | guess_and_slow_saves

fn Doubt.adviser(self, slow: Duration, settings: Settings) -> Adviser {
  var guesses = settings.guesses
  if self is :guess | :guess_and_slow_saves { guesses.local_save = slow }
  var adviser = Adviser.new(Settings { ..settings, guesses })
  match self {
    :guess => {}
    :slow_save => adviser.report(:saved(:local, slow))
    :hung_save => adviser.report(:save_unfinished(:local, slow))
    :guess_and_slow_saves => for _ in 0..10 { adviser.report(:saved(:local, slow)) }
  }

  adviser
}

fn Job.wasted(self) -> Duration { @adviser.ledger.elapsed - @adviser.ledger.useful() }

type Minutes = Int where 2 <= it <= 30

// A durable save may be quicker than the default guess for a local one, or never get to finish.
// With the low ceilings, every save that's planned is at a ceiling.
test "whatever made local saves seem slow, they get measured again" (
  doubt: Doubt,
  slow: Minutes,
  between_crashes: Minutes,
) {
  durable_save = each(500ms, 3m, 2h)
  (ceiling, durable_ceiling) = each((24h, 24h), (2m, 2m), (1m, 24h))
  settings = Settings { ceiling, durable_ceiling, guesses: Estimates { durable_save } }
  adviser = doubt.adviser(slow * 1m, settings)
  var job = Job { adviser, step: 1m, local_save: 20ms, durable_save }

  patience = job.wasted() + 50 * (slow + between_crashes) * 1m
  while job.adviser.estimates().local_save >= 1s {
    expect job.wasted() < patience
    job.run(between_crashes * 1m + 30s)
  }
}
