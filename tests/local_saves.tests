// Jobs whose local saves seem too slow to be worth making. Each save takes exactly its stated time.
import checkpoint { Adviser, Estimates, Event, Interruption, Settings }
import sim

data Job {
  adviser: Adviser = Adviser.new(Settings { ceiling: 24h }) catch _ {
    panic("it's a good ceiling")
  },
  step: Duration,
  local_save: Duration,
  durable_save: Duration,
  ending: Interruption = :crash,
  gives_notice: Bool = false,
  // If not, the time of a save that's cut short goes down as recovery, as it does in the demo.
  reports_cut_saves: Bool = true,
  // These count the saves that were advised.
  local_saves: Int = 0,
  durable_saves: Int = 0,
}

// Follows the advice for this long, is interrupted, and recovers.
fn Job.run(edit self, length: Duration) {
  end = @adviser.ledger.elapsed + length
  if @gives_notice { @adviser.give_notice(length, @step) }
  @work_and_save(end)
  @adviser.report(:interrupted(@ending))
  @adviser.report(:recovered(end - @adviser.ledger.elapsed + 1s))
}

fn Job.work_and_save(edit self, end: Duration) {
  while not @adviser.should_stop() {
    var left = end - @adviser.ledger.elapsed
    @adviser.report(:worked(min(@step, left)))
    if @step > left { return }
    left -= @step

    :save(level) = @adviser.advise() else continue
    if level == :local { @local_saves += 1 } else { @durable_saves += 1 }
    took = if level == :local { @local_save } else { @durable_save }
    if took > left {
      if @reports_cut_saves { @adviser.report(:save_unfinished(level, left)) }
      return
    }

    @adviser.report(:saved(level, took))
  }
}

test "one slow local save doesn't end them, even if a durable save beats the default guess" {
  set_time_limit(120s)
  var adviser = Adviser.new(Settings { ceiling: 24h })
  story: List<Event> = [:worked(1m), :saved(:local, 1m), :worked(1m), :saved(:durable, 500ms)]
  for event in story { adviser.report(event) }

  var job = Job { adviser, step: 1s, local_save: 20ms, durable_save: 500ms }
  for _ in 0..2 * 96 { job.run(15m) }
  (job.local_saves, job.durable_saves) = (0, 0)
  for _ in 0..96 { job.run(15m) }
  expect job.local_saves > job.durable_saves and job.adviser.estimates().local_save == 20ms
}

// Why a job's local saves seem slow.
type Doubt = guess | slow_save | hung_save | guess_and_slow_saves

fn Doubt.adviser(self, slow: Duration, settings: Settings) -> Adviser {
  var guesses = settings.guesses
  if self is :guess | :guess_and_slow_saves { guesses.local_save = slow }
  var adviser = Adviser.new(Settings { ..settings, guesses })
  match self {
    :guess => {}
    :slow_save => adviser.report(:saved(:local, slow))
    :hung_save => adviser.report(:save_unfinished(:local, slow))
    :guess_and_slow_saves => for _ in 0..10 { adviser.report(:saved(:local, slow)) }
  }

  adviser
}

fn Job.wasted(self) -> Duration { @adviser.ledger.elapsed - @adviser.ledger.useful() }

type Minutes = Int where 2 <= it <= 30

// A durable save may be quicker than the default guess for a local one, or never get to finish.
// With the low ceilings, every save that's planned is at a ceiling.
test "whatever made local saves seem slow, they get measured again" (
  doubt: Doubt,
  slow: Minutes,
  between_crashes: Minutes,
) {
  durable_save = sim.one_of([500ms, 3m, 2h])
  (ceiling, durable_ceiling) = sim.one_of([(24h, 24h), (2m, 2m), (1m, 24h)])
  settings = Settings { ceiling, durable_ceiling, guesses: Estimates { durable_save } }
  adviser = doubt.adviser(slow * 1m, settings)
  var job = Job { adviser, step: 1m, local_save: 20ms, durable_save }

  patience = job.wasted() + 50 * (slow + between_crashes) * 1m
  length = between_crashes * 1m + 30s
  while job.adviser.estimates().local_save >= 1s {
    // A job that can't get past its durable ceiling is only ever advised durable saves.
    if job.adviser.ledger.saved_locally + 1m >= durable_ceiling and durable_save + 1m > length {
      return
    }

    expect job.wasted() < patience
    job.run(length)
  }
}

// Returns the job after these runs of an hour, having checked its waste against one with no trials.
fn Job.after_cheap_trials(self, runs: Int) -> Job {
  // No job could waste enough for a trial of the second guess.
  jobs = [@local_save, 1_000_000h].map(guess => {
    guesses = Estimates { local_save: guess, durable_save: @durable_save }
    var job = Job { ..self, adviser: Adviser.new(Settings { ceiling: 24h, guesses }) }
    for _ in 0..runs { job.run(1h) }
    job
  })

  expect jobs[0].wasted() <= jobs[1].wasted() * 11 / 10
  jobs[0]
}

type Percent = Int where 2 <= it <= 100

// A local save takes from as long as a durable one to more than a whole run.
test "trying local saves that are as slow as was guessed adds at most a tenth to the waste" (
  step_part: Percent,
  durable_part: Percent,
  local_part: Percent,
  is_machine_lost: Bool,
  gives_notice: Bool,
) {
  step = 1h * step_part / 100
  durable_save = (1h - step) * durable_part / 100
  local_save = durable_save + 2h * (local_part - 2) / 100
  ending: Interruption = if is_machine_lost { :machine_loss } else { :crash }
  job = Job { step, local_save, durable_save, ending, gives_notice }.after_cheap_trials(300)
  if gives_notice { expect job.adviser.ledger.lost == 0s }
}

test "so does a short trial that pushes a run's last save past its limit" {
  job = Job {
    step: 108s,
    local_save: 211_680ms,
    durable_save: 139_680ms,
    ending: :machine_loss,
    reports_cut_saves: each(false, true),
  }

  expect job.after_cheap_trials(300).local_saves > 0
}

test "so does a trial that never finishes and is never reported" {
  ending = each(Interruption.crash, Interruption.machine_loss)
  job = Job { step: 1m, local_save: 2h, durable_save: 3m, ending, reports_cut_saves: false }
  expect job.after_cheap_trials(1000).local_saves > 0
}
