fn adviser_after(settings: Settings, story: [Event]) -> Adviser {
  var adviser = Adviser.new(settings)
  for event in story { adviser.report(event) }
  adviser
}

const one_ceiling = Settings { ceiling: 10m }
const two_ceilings = Settings { ceiling: 10m, durable_ceiling: 25m }

test "a ceiling has to be positive" {
  expect Adviser.new(Settings { ceiling: each(0s, -1s) }) fails :ceiling_not_positive
  expect Adviser.new(Settings { ceiling: 1h, durable_ceiling: 0s }) fails :ceiling_not_positive
}

test "a guess can't be negative" {
  guesses = Estimates { machine_recovery: -1s }
  expect Adviser.new(Settings { ceiling: 1h, guesses }) fails :negative_guess
}

test "the caller's guesses give way to what it reports" {
  settings = Settings { ceiling: 1h, guesses: Estimates { local_save: 7s, durable_save: 9m } }
  estimates = adviser_after(settings, [:saved(:durable, 2m)]).estimates()
  expect estimates.local_save == 7s and estimates.durable_save == 2m
}

test "reaching the only ceiling gets a durable save" {
  expect adviser_after(one_ceiling, [:worked(10m - 1us)]).advise() == :keep_working
  expect adviser_after(one_ceiling, [:worked(10m)]).advise() == :save(:durable)
  story: List<Event> = [:worked(9m), :saved(:local, 1s), :worked(1m)]
  expect adviser_after(one_ceiling, story).advise() == :save(:durable)
}

test "a higher durable ceiling lets local saves meet the other" {
  var adviser = Adviser.new(two_ceilings), saves = List<(Int, Level)>()
  for minute in 1..=35 {
    adviser.report(:worked(1m))
    if adviser.advise() is :save(level) {
      saves.push((minute, level))
      adviser.report(:saved(level, 1s))
    }
  }

  expect saves == [(10, :local), (20, :local), (25, :durable), (35, :local)]
}

test "the ceiling keeps asking until a save finishes" {
  var adviser = adviser_after(one_ceiling, [:worked(10m), :save_unfinished(:durable, 5s)])
  expect adviser.advise() is :save(_)
  adviser.report(:saved(:durable, 5s))
  expect adviser.advise() == :keep_working
}
