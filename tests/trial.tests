// When a trial of local saves is advised, in small cases that can be worked out by hand.
import checkpoint { Adviser, Estimates, Event, Interruption, Settings }
import ./helpers/advisers { adviser_after, repeated, report_all }

// Only a ceiling or a trial gives this job a reason to save.
const guesses = Estimates {
  local_save: 10m,
  durable_save: 3m,
  between_crashes: 1_000_000h,
  between_machine_losses: 1_000_000h,
}

const usual = Settings { ceiling: 24h, guesses }

fn after_saves(count: Size, took: Duration, settings: Settings = usual) -> Adviser {
  adviser_after(settings, repeated(count, [:saved(:durable, took)]) + [:worked(1m)])
}

test "a trial takes 30 durable saves, and waste of 30 times a local save" {
  expect after_saves(30, 10m).advise() == :save(:local)
  expect after_saves(30, 10m - 1us).advise() == :keep_working
  expect after_saves(29, 1h).advise() == :keep_working
}

test "a crash counts as a durable save does, but a machine loss doesn't" {
  kind = each(Interruption.crash, Interruption.machine_loss)
  var adviser = after_saves(29, 1h)
  adviser.report(:interrupted(kind))
  adviser.report(:recovered(1m))
  adviser.report(:worked(1s))
  expect adviser.advise() == if kind == :crash { :save(:local) } else { :keep_working }
}

test "after an interruption, the waste has to cover the longest stretch of work before it too" {
  story: List<Event> = [:worked(2m), :worked(3m), :saved(:durable, 10m), :worked(1m)]
  var adviser = adviser_after(usual, story + [:interrupted(:machine_loss), :recovered(9m)])

  // That has wasted 20m of the 450m.
  for _ in 0..42 { adviser.report(:saved(:durable, 10m)) }
  adviser.report(:worked(1s))
  expect adviser.advise() != :save(:local)
  adviser.report(:saved(:durable, 10m))
  adviser.report(:worked(1s))
  expect adviser.advise() == :save(:local)
}

test "a trial is in the snapshot, and waits for work to protect" {
  var adviser = after_saves(30, 10m)
  adviser.report(:saved(:durable, 10m))
  adviser = Adviser.restore(usual, adviser.snapshot())
  expect adviser.advise() == :keep_working
  adviser.report(:worked(1s))
  expect adviser.advise() == :save(:local)
}

test "however a trial ends, the next waits, and for longer if this one was slow" {
  var adviser = after_saves(30, 10m)
  adviser.report(each(Event.saved(:local, 20m), Event.save_unfinished(:local, 20m)))
  for _ in 0..59 { adviser.report(:saved(:durable, 10m)) }
  adviser.report(:worked(1m))
  expect adviser.estimates().local_save == 10m and adviser.advise() == :keep_working

  adviser.report(:saved(:durable, 10m))
  adviser.report(:worked(1m))
  expect adviser.advise() == :save(:local)
}

test "a trial outlives one interruption, but not two" {
  var adviser = after_saves(30, 1h)
  for is_still_due in [true, false] {
    adviser.report(:interrupted(:crash))
    adviser.report(:interrupted(:machine_loss))
    adviser.report(:recovered(1m))
    adviser.report(:worked(1s))
    expect adviser.advise() == if is_still_due { :save(:local) } else { :keep_working }
  }
}

test "a trial may meet the lower ceiling, but never the durable one" {
  lower = Settings { ceiling: 1m, durable_ceiling: 24h, guesses }
  expect after_saves(30, 10m, lower).advise() == :save(:local)
  expect after_saves(30, 10m, Settings { ceiling: 1m, guesses }).advise() == :save(:durable)
}

test "a trial waits while it would bring the end near, and brings no last save" {
  var adviser = after_saves(30, 10m)
  adviser.give_notice(21m - 1us, 1m)
  expect adviser.advise() == :keep_working
  adviser.give_notice(21m, 1m)
  expect adviser.advise() == :save(:local)
}

test "a trial that isn't worth making doesn't shut out a durable save that is" {
  settings = Settings {
    ..usual,
    guesses: Estimates { ..guesses, local_save: 20m, between_machine_losses: 1us },
  }

  var adviser = Adviser.new(settings)
  adviser.report(:interrupted(:machine_loss))
  adviser.report(:recovered(24h))
  for _ in 0..30 { adviser.report(:saved(:durable, 1ms)) }
  adviser.report(:worked(1m))
  expect adviser.advise() == :save(:local)
  adviser.set_work_left(19m)
  expect adviser.advise() == :save(:durable)
}

test "a run's deadline outranks a trial" {
  barren_runs = repeated(5, [:worked(1m), :interrupted(:machine_loss), :recovered(1m)])
  crashes = repeated(30, [:interrupted(:crash), :recovered(1h)])
  var adviser = adviser_after(usual, barren_runs + crashes)
  adviser.report(:worked(44s))
  expect adviser.advise() == :save(:local)
  adviser.report(:worked(1s))
  expect adviser.advise() == :save(:durable)
}

test "after 30 crashes, the next local save replaces the old times" {
  (crashes, estimate) = each((29, 5m + 1s), (30, 2s))
  var adviser = adviser_after(usual, [:saved(:local, 10m)])
  report_all(repeated(crashes, [:interrupted(:crash), :recovered(1s)]), edit adviser)
  adviser.report(:saved(:local, 2s))
  expect adviser.estimates().local_save == estimate
}

test "a crash in a recovery doesn't count toward a trial" {
  saves = repeated(29, [:saved(:durable, 1h)])
  loss: List<Event> = [:interrupted(:machine_loss), :interrupted(:crash), :recovered(1m)]
  var adviser = adviser_after(usual, saves + loss + [:worked(1s)])
  expect adviser.advise() == :keep_working

  adviser.report(:saved(:durable, 1h))
  adviser.report(:worked(1s))
  expect adviser.advise() == :save(:local)
}
