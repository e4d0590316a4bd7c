// Trials of local saves: first in small cases that can be worked out by hand, and then in whole
// jobs. That a run's deadline outranks a trial is in stall.tests.
import checkpoint { Adviser, Estimates, Event, Interruption, Settings }
import sim
import ./helpers/advisers { adviser_after, repeated, report_all, slow_local_saves }
import ./helpers/job { Job, Notice, guessing, usual_settings }

const usual = slow_local_saves

fn after_saves(count: Size, took: Duration, settings: Settings = usual) -> Adviser {
  adviser_after(settings, repeated(count, [:saved(:durable, took)]) + [:worked(1m)])
}

test "a trial takes 30 durable saves, and waste of 30 times a local save" {
  expect after_saves(30, 10m).advise() == :save(:local)
  expect after_saves(30, 10m - 1us).advise() == :keep_working
  expect after_saves(29, 1h).advise() == :keep_working
}

test "a crash counts as a durable save does, but a machine loss doesn't" {
  kind = each(Interruption.crash, Interruption.machine_loss)
  var adviser = after_saves(29, 1h)
  adviser.report(:interrupted(kind))
  adviser.report(:recovered(1m))
  adviser.report(:worked(1s))
  expect adviser.advise() == if kind == :crash { :save(:local) } else { :keep_working }
}

test "after an interruption, the waste has to cover the longest stretch of work before it too" {
  story: List<Event> = [:worked(2m), :worked(3m), :saved(:durable, 10m), :worked(1m)]
  var adviser = adviser_after(usual, story + [:interrupted(:machine_loss), :recovered(9m)])

  // That has wasted 20m of the 450m.
  for _ in 0..42 { adviser.report(:saved(:durable, 10m)) }
  adviser.report(:worked(1s))
  expect adviser.advise() != :save(:local)
  adviser.report(:saved(:durable, 10m))
  adviser.report(:worked(1s))
  expect adviser.advise() == :save(:local)
}

test "a trial is in the snapshot, and waits for work to protect" {
  var adviser = after_saves(30, 10m)
  adviser.report(:saved(:durable, 10m))
  adviser = Adviser.restore(usual, adviser.snapshot())
  expect adviser.advise() == :keep_working
  adviser.report(:worked(1s))
  expect adviser.advise() == :save(:local)
}

test "however a trial ends, the next waits, and for longer if this one was slow" {
  var adviser = after_saves(30, 10m)
  adviser.report(each(Event.saved(:local, 20m), Event.save_unfinished(:local, 20m)))
  for _ in 0..59 { adviser.report(:saved(:durable, 10m)) }
  adviser.report(:worked(1m))
  expect adviser.estimates().local_save == 10m and adviser.advise() == :keep_working

  adviser.report(:saved(:durable, 10m))
  adviser.report(:worked(1m))
  expect adviser.advise() == :save(:local)
}

test "a trial outlives one interruption, but not two" {
  var adviser = after_saves(30, 1h)
  for is_still_due in [true, false] {
    adviser.report(:interrupted(:crash))
    adviser.report(:interrupted(:machine_loss))
    adviser.report(:recovered(1m))
    adviser.report(:worked(1s))
    expect adviser.advise() == if is_still_due { :save(:local) } else { :keep_working }
  }
}

test "a trial may meet the lower ceiling, but never the durable one" {
  lower = Settings { ..usual, ceiling: 1m, durable_ceiling: 24h }
  expect after_saves(30, 10m, lower).advise() == :save(:local)
  expect after_saves(30, 10m, Settings { ..usual, ceiling: 1m }).advise() == :save(:durable)
}

test "a trial waits while it would bring the end near, and brings no last save" {
  var adviser = after_saves(30, 10m)
  adviser.give_notice(21m - 1us, 1m)
  expect adviser.advise() == :keep_working
  adviser.give_notice(21m, 1m)
  expect adviser.advise() == :save(:local)
}

test "a trial that isn't worth making doesn't shut out a durable save that is" {
  settings = Settings {
    ..usual,
    guesses: Estimates { ..usual.guesses, local_save: 20m, between_machine_losses: 1us },
  }

  var adviser = Adviser.new(settings)
  adviser.report(:interrupted(:machine_loss))
  adviser.report(:recovered(24h))
  for _ in 0..30 { adviser.report(:saved(:durable, 1ms)) }
  adviser.report(:worked(1m))
  expect adviser.advise() == :save(:local)
  adviser.set_work_left(19m)
  expect adviser.advise() == :save(:durable)
}

test "after 30 crashes, the next local save replaces the old times" {
  (crashes, estimate) = each((29, 5m + 1s), (30, 2s))
  var adviser = adviser_after(usual, [:saved(:local, 10m)])
  report_all(repeated(crashes, [:interrupted(:crash), :recovered(1s)]), edit adviser)
  adviser.report(:saved(:local, 2s))
  expect adviser.estimates().local_save == estimate
}

test "a crash in a recovery doesn't count toward a trial" {
  saves = repeated(29, [:saved(:durable, 1h)])
  loss: List<Event> = [:interrupted(:machine_loss), :interrupted(:crash), :recovered(1m)]
  var adviser = adviser_after(usual, saves + loss + [:worked(1s)])
  expect adviser.advise() == :keep_working

  adviser.report(:saved(:durable, 1h))
  adviser.report(:worked(1s))
  expect adviser.advise() == :save(:local)
}

// Whole jobs, whose local saves seem too slow to be worth making.

fn crashing() -> Job { Job { ending: :crash, recovery: 1s } }

test "one slow local save doesn't end them, even if a durable save beats the default guess" {
  set_time_limit(120s)
  story: List<Event> = [:worked(1m), :saved(:local, 1m), :worked(1m), :saved(:durable, 500ms)]
  adviser = adviser_after(usual_settings, story)
  var job = Job { ..crashing(), adviser, step: 1s, local_save: 20ms, durable_save: 500ms }
  for _ in 0..2 * 96 { job.run(15m) }
  (job.local_saves, job.durable_saves) = (0, 0)
  for _ in 0..96 { job.run(15m) }
  expect job.local_saves > job.durable_saves and job.adviser.estimates().local_save == 20ms
}

// Why a job's local saves seem slow.
type Doubt = guess | slow_save | hung_save | guess_and_slow_saves

fn Doubt.adviser(self, slow: Duration, settings: Settings) -> Adviser {
  var guesses = settings.guesses
  if self is :guess | :guess_and_slow_saves { guesses.local_save = slow }
  var adviser = Adviser.new(Settings { ..settings, guesses })
  match self {
    :guess => {}
    :slow_save => adviser.report(:saved(:local, slow))
    :hung_save => adviser.report(:save_unfinished(:local, slow))
    :guess_and_slow_saves => for _ in 0..10 { adviser.report(:saved(:local, slow)) }
  }

  adviser
}

type Minutes = Int where 2 <= it <= 30

// A durable save may be quicker than the default guess for a local one, or never get to finish.
// With the low ceilings, every save that's planned is at a ceiling.
test "whatever made local saves seem slow, they get measured again" (
  doubt: Doubt,
  slow: Minutes,
  between_crashes: Minutes,
) {
  durable_save = sim.one_of([500ms, 3m, 2h])
  (ceiling, durable_ceiling) = sim.one_of([(24h, 24h), (2m, 2m), (1m, 24h)])
  settings = Settings { ceiling, durable_ceiling, guesses: Estimates { durable_save } }
  adviser = doubt.adviser(slow * 1m, settings)
  var job = Job { ..crashing(), adviser, step: 1m, local_save: 20ms, durable_save }

  most_waste = job.wasted() + 50 * (slow + between_crashes) * 1m
  length = between_crashes * 1m + 30s
  while job.adviser.estimates().local_save >= 1s {
    // A job that can't get past its durable ceiling is only ever advised durable saves.
    if job.adviser.ledger.saved_locally + 1m >= durable_ceiling and durable_save + 1m > length {
      return
    }

    expect job.wasted() < most_waste
    job.run(length)
  }
}

// Returns the job after these runs of an hour, having checked its waste against one with no trials.
fn after_cheap_trials(job: Job, runs: Int) -> Job {
  // No job could waste enough for a trial of the second guess.
  jobs = [job.local_save, 1_000_000h].map(guess => {
    var twin = Job { ..job, adviser: guessing(guess, job.durable_save) }
    for _ in 0..runs { twin.run(1h) }
    twin
  })

  expect jobs[0].wasted() <= jobs[1].wasted() * 11 / 10
  jobs[0]
}

type Percent = Int where 2 <= it <= 100

// A local save takes from as long as a durable one to more than a whole run.
test "trying local saves that are as slow as was guessed adds at most a tenth to the waste" (
  step_part: Percent,
  durable_part: Percent,
  local_part: Percent,
  is_machine_lost: Bool,
  gives_notice: Bool,
) {
  step = 1h * step_part / 100
  durable_save = (1h - step) * durable_part / 100
  local_save = durable_save + 2h * (local_part - 2) / 100
  ending: Interruption = if is_machine_lost { :machine_loss } else { :crash }
  notice: Notice = if gives_notice { :limit(margin: step) } else { :untold }
  job = Job { step, local_save, durable_save, ending, recovery: 1s, notice }
  tried = after_cheap_trials(job, 300)
  if gives_notice { expect tried.adviser.ledger.lost == 0s }
}

test "a short trial also adds at most a tenth if it pushes a run's last save past its limit" {
  job = Job {
    step: 108s,
    local_save: 211_680ms,
    durable_save: 139_680ms,
    recovery: 1s,
    reports_cut_saves: each(false, true),
  }

  expect after_cheap_trials(job, 300).local_saves > 0
}

test "a trial also adds at most a tenth if it never finishes and is never reported" {
  ending = each(Interruption.crash, Interruption.machine_loss)
  job = Job { local_save: 2h, durable_save: 3m, ending, recovery: 1s, reports_cut_saves: false }
  expect after_cheap_trials(job, 1000).local_saves > 0
}
