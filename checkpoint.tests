import ./tests/helpers/advisers { adviser_after, costly, report_all }

// Follows the advice, with a safe point every minute and saves that cost what was guessed. Returns
// each save that was tried and the minute that it came after. Those at the `broken` level all fail.
fn saves_in(minutes: Int, edit adviser: Adviser, broken: Level? = none) -> List<(Int, Level)> {
  var saves = List<(Int, Level)>()
  for minute in 1..=minutes {
    adviser.report(:worked(1m))
    :save(level) = adviser.advise() else continue
    saves.push((minute, level))
    took = if level == :local { adviser.guesses.local_save } else { adviser.guesses.durable_save }
    adviser.report(
      if broken == level { :save_unfinished(level, took) } else { :saved(level, took) }
    )
  }

  saves
}

// Nothing but a ceiling gives this job a reason to save.
const reliable = Estimates { between_crashes: 1_000_000h, between_machine_losses: 1_000_000h }
const one_ceiling = Settings { ceiling: 10m, guesses: reliable }
const two_ceilings = Settings { ceiling: 10m, durable_ceiling: 30m, guesses: reliable }

test "a ceiling has to be positive" {
  expect Adviser.new(Settings { ceiling: each(0s, -1s) }) fails :ceiling_not_positive
  expect Adviser.new(Settings { ceiling: 1h, durable_ceiling: 0s }) fails :ceiling_not_positive
}

test "a guess can't be negative" {
  guesses = each(
    Estimates { local_save: -1us },
    Estimates { durable_save: -1us },
    Estimates { between_crashes: -1us },
    Estimates { between_machine_losses: -1us },
    Estimates { local_recovery: -1us },
    Estimates { durable_recovery: -1us },
    Estimates { machine_recovery: -1us },
    Estimates { machine_recovery: -1s },
  )

  expect Adviser.new(Settings { ceiling: 1h, guesses }) fails :negative_guess
}

test "a guess can be 0s" {
  expect Adviser.new(Settings { ceiling: 1h, guesses: Estimates { local_save: 0s } }) succeeds
}

test "the caller's guesses give way to what it reports" {
  settings = Settings { ceiling: 1h, guesses: Estimates { local_save: 7s, durable_save: 9m } }
  estimates = adviser_after(settings, [:saved(:durable, 2m)]).estimates()
  expect estimates.local_save == 7s and estimates.durable_save == 2m
}

test "reaching the only ceiling gets a durable save" {
  expect adviser_after(one_ceiling, [:worked(10m - 1us)]).advise() == :keep_working
  expect adviser_after(one_ceiling, [:worked(10m)]).advise() == :save(:durable)
  story: List<Event> = [:worked(9m), :saved(:local, 1s), :worked(1m)]
  expect adviser_after(one_ceiling, story).advise() == :save(:durable)
}

test "a higher durable ceiling lets local saves meet the other" {
  var adviser = Adviser.new(two_ceilings)
  expect saves_in(40, edit adviser) == [(10, :local), (20, :local), (30, :durable), (40, :local)]
}

test "a durable ceiling between two local saves isn't left for the later one" {
  settings = Settings { ..two_ceilings, durable_ceiling: 25m }
  story: List<Event> = [:worked(10m), :saved(:local, 1s), :worked(14m), :saved(:local, 1s)]
  expect adviser_after(settings, story + [:worked(1m)]).advise() == :save(:durable)
}

test "a century without trouble doesn't move the ceiling" {
  story: List<Event> = [:worked(100 * 365 * 24h), :saved(:durable, 5h), :worked(10m)]
  expect adviser_after(two_ceilings, story).advise() is :save(_)
}

test "the ceiling keeps asking until a save finishes" {
  var adviser = adviser_after(one_ceiling, [:worked(10m), :save_unfinished(:durable, 5s)])
  expect adviser.advise() is :save(_)
  adviser.report(:saved(:durable, 5s))
  expect adviser.advise() == :keep_working
}

test "crashes bring local saves, and machine losses bring durable ones" {
  kind = each(Interruption.all)
  var adviser = Adviser.new(Settings { ceiling: 10h, guesses: reliable })
  expect saves_in(60, edit adviser).is_empty()
  adviser.report(:interrupted(kind))
  adviser.report(:recovered(10s))

  // An hour's uptime calls for a 1s save every 85s, or a 10s save every 262s.
  first = saves_in(10, edit adviser).first()
  expect first == if kind == :crash { (2, :local) } else { (5, :durable) }
}

test "a job that finds its durable save gone starts again, and its later saves count" {
  var adviser = adviser_after(Settings { ceiling: 24h }, [
    :worked(10m),
    :saved(:durable, 1m),
    :worked(5m),
    :saved(:local, 10s),
    :worked(2m),
    :interrupted(:machine_loss),
    :recovery_unfinished(3m),
    :interrupted(:total_loss),
    :recovered(1m),
  ])

  ledger = adviser.ledger
  expect ledger.useful() == 0s and ledger.lost == 17m and ledger.restart_point() == :beginning
  expect ledger.saving == 70s and ledger.recovery == 4m and ledger.elapsed == 22m + 10s
  expect adviser.estimates().between_machine_losses == 18m + 10s
  expect adviser.estimates().machine_recovery == 4m

  adviser.report(:worked(3m))
  adviser.report(:saved(:durable, 1m))
  adviser.report(:interrupted(:machine_loss))
  expect adviser.ledger.restart_point() == :durable_save
  expect adviser.ledger.useful() == 3m and adviser.ledger.lost == 17m
}

test "saves thin out as they get slower" {
  settings = Settings { ceiling: 100h }
  quick = adviser_after(settings, [:saved(:local, 1s), :saved(:durable, 1m)]).plan
  slow = adviser_after(settings, [:saved(:local, 9s), :saved(:durable, 9m)]).plan
  expect slow.interval > quick.interval * 2 and slow.durable_interval > quick.durable_interval * 2
}

test "a crash before any work doesn't leave the job saving at every step" {
  var adviser = adviser_after(Settings { ceiling: 10h }, [:interrupted(:crash), :recovered(0s)])
  _ = saves_in(600, edit adviser)
  expect saves_in(60, edit adviser).size < 20
}

test "a crash just after the start doesn't bring an hour's durable save for a second's work" {
  settings = Settings { ceiling: 24h, guesses: Estimates { local_save: 10ms, durable_save: 1h } }
  story: List<Event> = [:worked(each(6s, 2s)), :interrupted(:crash), :recovered(1s), :worked(1s)]
  expect adviser_after(settings, story).advise() == :save(:local)
}

test "a failed save is tried again after an interval, and not at every safe point" {
  var adviser = adviser_after(costly, [:worked(10m), :save_unfinished(:local, 1s)])
  adviser.report(:worked(adviser.plan.interval - 1us))
  expect adviser.advise() == :keep_working
  adviser.report(:worked(1us))
  expect adviser.advise() == :save(:local)
}

test "while the durable store is down, local saves go on, and it's still tried" {
  var adviser = Adviser.new(one_ceiling)
  expect saves_in(13, edit adviser, broken: :durable)
    == [(10, :durable), (11, :local), (12, :durable), (13, :local)]

  expect saves_in(2, edit adviser) == [(1, :durable)]
}

test "while the local disk is full, durable saves take over at their own best pace" {
  var adviser = Adviser.new(costly)
  saves = saves_in(60, edit adviser, broken: :local)
  expect saves.count(((_, level)) => level == :durable) == 1
  expect adviser.ledger.saved_durably > 30m
}

test "a job's own saves don't put off the save that it needs" {
  (own, needed, within_minutes) = each<(Event, Level, Int)>(
    (:saved(:local, 10s), :durable, 150),
    (:save_unfinished(:local, 10s), :durable, 50),
    (:save_unfinished(:durable, 10s), :local, 20),
  )

  var adviser = Adviser.new(costly)
  for _ in 0..within_minutes {
    adviser.report(:worked(1m))
    adviser.report(own)
  }

  expect adviser.advise() == :save(needed)
}

test "a store that's overdue and down isn't tried at every safe point" {
  own = each(Event.saved(:local, 10s), Event.save_unfinished(:local, 10s))
  var adviser = Adviser.new(costly), tries = 0
  for _ in 0..300 {
    adviser.report(:worked(1m))
    adviser.report(own)
    if adviser.advise() == :save(:durable) {
      adviser.report(:save_unfinished(:durable, 1s))
      tries += 1
    }
  }

  expect tries == if own is :saved(_, _) { 2 } else { 5 }
}

// What a job may do unasked, after a minute's work.
type Habit = nothing | save_locally | fail_to_save(Level) | crash

fn Habit.events(self) -> List<Event> {
  match self {
    :nothing => []
    :save_locally => [:saved(:local, 10s)]
    :fail_to_save(level) => [:save_unfinished(level, 10s)]
    :crash => [:interrupted(:crash), :recovered(10s)]
  }
}

// The job ignores the advice, and keeps its own count of the work that each store wasn't offered.
test "whatever else a job does, neither store is left out for long" (habits: List<Habit>) {
  if habits.is_empty() { return }

  var adviser = Adviser.new(Settings { ceiling: 100h })
  var progress = 0s, saved = 0s, offered_locally = 0s, offered_durably = 0s
  for minute in 0..60 {
    progress += 1m
    adviser.report(:worked(1m))

    habit = habits[minute % habits.size]
    report_all(habit.events(), edit adviser)
    match habit {
      :nothing => {}
      :save_locally => (saved, offered_locally) = (progress, progress)
      :fail_to_save(:local) => offered_locally = progress
      :fail_to_save(:durable) => offered_durably = progress
      :crash => {
        progress = saved
        offered_locally = saved
        offered_durably = min(offered_durably, saved)
      }
    }

    if adviser.advise() == :keep_working {
      plan = adviser.plan
      expect progress - offered_locally < plan.interval * 2
      expect progress - offered_durably < plan.durable_interval + plan.interval
    }
  }
}

test "a durable save that a crash cut short isn't taken for a broken store" {
  adviser = adviser_after(one_ceiling, [
    :worked(9m),
    :saved(:local, 1s),
    :worked(1m),
    :save_unfinished(:durable, 5s),
    :interrupted(:crash),
    :recovered(1s),
    :worked(1m),
  ])

  expect adviser.advise() == :save(:durable)
}

test "one very slow local save doesn't end local saves for good" {
  slow_save = each(Event.saved(:local, 1h), Event.save_unfinished(:local, 1h))
  var adviser = adviser_after(costly, [:worked(1m), slow_save, :saved(:durable, 5m)])
  levels = saves_in(48 * 60, edit adviser).map(((_, level)) => level)
  expect levels.find(:local) == 19
  expect adviser.estimates().local_save == 10s
}
