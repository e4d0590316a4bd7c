// What a figure for the work left does: first in small cases that can be worked out by hand, and
// then in whole jobs. That it can't keep a job stalled is in stall.tests.
import checkpoint { Advice, Adviser, Estimates, Event, Interruption, NegativeWorkLeft, Settings }
import ./helpers/advisers { adviser_after }
import ./helpers/job { Job, Minutes, Quarters, Thousandths, guessing }

const guesses = Estimates { local_save: 5s, durable_save: 3m }
const usual = Settings { ceiling: 24h, guesses }

test "work counts a figure down, lost work is added back, and other time leaves it alone" {
  var adviser = adviser_after(
    usual,
    [:worked(10m), :saved(:durable, 3m), :worked(10m), :saved(:local, 5s), :worked(10m)],
    figure: 60m,
  )

  expect adviser.work_left() == 30m
  adviser.report(:interrupted(:crash))
  expect adviser.work_left() == 40m
  adviser.report(:interrupted(:machine_loss))
  expect adviser.work_left() == 50m
  adviser.report(:interrupted(:total_loss))
  expect adviser.work_left() == 60m

  adviser.report(:recovered(10m))
  if each(false, true) { adviser = Adviser.restore(usual, adviser.snapshot()) }
  expect adviser.work_left() == 60m and adviser.ledger.elapsed == 43m + 5s
}

test "a negative figure is refused, and another is accepted during a recovery" {
  var adviser = adviser_after(usual, [], figure: 60m)
  expect adviser.set_work_left(each(-1s, -1us)) fails NegativeWorkLeft {}
  expect adviser.work_left() == 60m

  adviser.report(:worked(10m))
  adviser.report(:interrupted(:crash))
  adviser.set_work_left(5m)
  adviser.report(:recovered(1m))
  expect adviser.work_left() == 5m and adviser.ledger.elapsed == 11m
}

test "a figure stands at 0s, and once it has lapsed, lost work doesn't bring it back" {
  var adviser = adviser_after(usual, [:worked(10m)], figure: 10m)
  expect adviser.work_left() == 0s
  adviser.report(:worked(1us))
  expect adviser.work_left() is none
  adviser.report(:interrupted(each(Interruption.all)))
  expect adviser.work_left() is none
}

test "a figure can be withdrawn, even during a recovery" {
  var adviser = adviser_after(
    usual,
    [:worked(10m), each(Event.worked(1m), Event.interrupted(:crash))],
    figure: 60m,
  )
  adviser.withdraw_work_left()
  expect adviser.work_left() is none
}

test "work from before a figure is added to it when it's lost, however large the figure" {
  forever = (1 << 60) * 1us
  (given, after_loss) = each((5m, 15m), (forever, forever))
  var adviser = Adviser.new(usual)
  adviser.report(:worked(10m))
  adviser.set_work_left(given)
  adviser.report(:interrupted(:crash))
  expect adviser.work_left() == after_loss

  adviser.report(:recovered(1m))
  adviser.report(:worked(11m))
  expect adviser.work_left() == given - 1m
}

test "a local save stands in for a durable one, once an interval, whether or not it finishes" {
  var adviser = adviser_after(usual, [:worked(2h)], figure: 2h + 2m)
  expect adviser.work_left() == 2m and adviser.advise() == :save(:local)

  adviser.report(each(Event.saved(:local, 5s), Event.save_unfinished(:local, 5s)))
  expect adviser.work_left() == 2m and adviser.advise() == :keep_working
  adviser.report(:worked(1m))
  expect adviser.advise() == :keep_working

  adviser.set_work_left(adviser.plan.interval + 1m)
  adviser.report(:worked(adviser.plan.interval - 1m - 1us))
  expect adviser.advise() == :keep_working
  adviser.report(:worked(1us))
  expect adviser.advise() == :save(:local)
}

test "a save is worth making just when its estimate is no more than the work left" {
  var adviser = Adviser.new(usual)
  adviser.report(:worked(2h))
  expect adviser.advise() == :save(:durable)

  figures: List<(Duration, Advice)> = [
    (3m, :save(:durable)),
    (2m + 59s, :save(:local)),
    (5s, :save(:local)),
    (4s, :keep_working),
  ]

  for (work_left, advice) in figures {
    adviser.set_work_left(work_left)
    expect adviser.advise() == advice
  }

  adviser.withdraw_work_left()
  expect adviser.work_left() is none and adviser.advise() == :save(:durable)
}

test "a save goes by its measured time" {
  story: List<Event> = [:saved(:durable, 5m), :worked(24h - 1m)]
  expect adviser_after(usual, story, figure: 24h + 5m).advise() == :save(:durable)
  expect adviser_after(usual, story, figure: 24h + 3m).advise() == :save(:local)
}

test "a save that was spared is due again once the figure lapses" {
  var adviser = adviser_after(usual, [:worked(10m)], figure: 10m)
  expect adviser.work_left() == 0s and adviser.advise() == :keep_working
  adviser.report(:worked(1s))
  expect adviser.work_left() is none and adviser.advise() == :save(:local)
}

test "no figure spares the durable save at the durable ceiling" {
  settings = each(
    Settings { ceiling: 10m, guesses },
    Settings { ceiling: 1h, durable_ceiling: 10m, guesses },
  )

  story: List<Event> = [:worked(9m), :saved(:local, 5s), :worked(1m)]
  expect adviser_after(settings, story, figure: 10m + each(0s, 2m)).advise() == :save(:durable)
}

const two_ceilings = Settings { ceiling: 10m, durable_ceiling: 23h, guesses }

// A durable save is due, and only the lower ceiling has been reached.
const at_lower_ceiling: List<Event> = [:worked(20h), :saved(:local, 5s), :worked(10m)]

test "a local save meets the lower ceiling, even if it isn't worth making, unless it fails" {
  expect adviser_after(two_ceilings, at_lower_ceiling, figure: 24h).advise() == :save(:durable)
  var adviser = adviser_after(two_ceilings, at_lower_ceiling, figure: 20h + 10m + each(0s, 2m))
  expect adviser.advise() == :save(:local)
  adviser.report(:save_unfinished(:local, 5s))
  expect adviser.advise() == :save(:durable)
  adviser.report(:save_unfinished(:durable, 5s))
  expect adviser.advise() == :save(:local)
}

test "a local save that's no quicker doesn't stand in at a ceiling" {
  story: List<Event> = [:worked(20h), :saved(:local, 3m), :worked(10m)]
  expect adviser_after(two_ceilings, story, figure: 20h + 10m).advise() == :save(:durable)
}

test "no figure spares the last save if it fits, or if the work doesn't" {
  (work_left, time_left) = each((0s, 4m), (1m, 4m), (2m + 1us, 2m))
  var adviser = adviser_after(usual, [:worked(1m)], figure: 1m + work_left)
  adviser.give_notice(time_left, 2m)
  expect adviser.advise() == :save(:durable)
  adviser.withdraw_notice()
  expect adviser.advise() == :keep_working
}

test "a local save that stands in for a durable one can't use up the time for the last save" {
  var adviser = adviser_after(usual, [:worked(2h)], figure: 2h + 2m)
  adviser.give_notice(5m + 5s, 2m)
  expect adviser.advise() == :save(:local)
  adviser.give_notice(5m + 4s, 2m)
  expect adviser.advise() == :save(:durable)

  // With the local save spared too, the last one can wait until the end is near.
  adviser.set_work_left(4s)
  expect adviser.advise() == :keep_working
}

test "a last save that's worth making still replaces a local one that isn't" {
  settings = Settings { ..usual, guesses: Estimates { ..guesses, local_save: 1h } }
  var adviser =
    adviser_after(settings, [:save_unfinished(:durable, 1s), :worked(2h)], figure: 2h + 10m)
  expect adviser.advise() == :keep_working
  adviser.give_notice(30m, 2m)
  expect adviser.advise() == :save(:durable)
}

test "a job continues just while its work fits in the time left and a durable save doesn't" {
  var adviser = adviser_after(usual, [:worked(30m)], figure: 31m)
  notices: List<(Duration, Advice)> = [
    (3m, :save(:durable)),
    (2m + 59s, :keep_working),
    (1m, :keep_working),
    (59s, :save(:durable)),
    (2m, :keep_working),
  ]

  for (time_left, advice) in notices {
    adviser.give_notice(time_left, 30s)
    expect adviser.advise() == advice
  }

  adviser.withdraw_work_left()
  expect adviser.advise() == :save(:durable)
}

test "at a ceiling, a job whose work fits in the time left is advised as with no notice" {
  (settings, advice) = each<(Settings, Advice)>(
    (Settings { ceiling: 30m, guesses }, :save(:durable)),
    (Settings { ceiling: 30m, durable_ceiling: 24h, guesses }, :save(:local)),
  )

  var adviser = adviser_after(settings, [:worked(30m)], figure: 31m)
  adviser.give_notice(2m + 59s, 30s)
  expect adviser.advise() == advice
}

const reliable = Settings {
  ceiling: 24h,
  guesses: Estimates { ..guesses, between_crashes: 1_000_000h, between_machine_losses: 1_000_000h },
}

test "a job that races the end is told to stop as usual, and saves once its figure lapses" {
  var adviser = adviser_after(reliable, [:worked(10m), :saved(:durable, 3m)])
  adviser.set_work_left(1m)
  adviser.give_notice(2m, 30s)
  expect adviser.advise() == :keep_working and adviser.should_stop()

  adviser.report(:worked(30s))
  expect adviser.advise() == :keep_working and not adviser.should_stop()
  adviser.report(:worked(31s))
  expect adviser.work_left() is none and adviser.advise() == :save(:durable)
}

test "a snapshot in a recovery keeps the figure, the notice and the recovery so far" {
  story: List<Event> = [:worked(20m), :saved(:local, 5s), :worked(10m), :interrupted(:crash)]
  var adviser = adviser_after(reliable, story, notice: (2h, 1m), figure: 1h)
  adviser.report(:recovery_unfinished(2m))

  adviser = Adviser.restore(reliable, adviser.snapshot())
  adviser.report(:recovered(1m))
  ledger = adviser.ledger
  expect ledger.useful() == 20m and ledger.lost == 10m and ledger.elapsed == 33m + 5s
  expect adviser.work_left() == 40m and adviser.time_left() == 86m + 55s
  expect adviser.estimates().local_recovery == 3m
}

// Whole jobs, with a set amount of work.

// Returns the steps that got a durable save, and the time that a job of 330 steps took.
fn run_job(work_left: Duration?) -> (List<Int>, Duration) {
  var adviser =
    Adviser.new(Settings { ..usual, guesses: Estimates { ..guesses, durable_save: 30m } })
  if work_left is some(figure) { adviser.set_work_left(figure) }

  var durable_saves = List<Int>()
  for step in 1..=330 {
    adviser.report(:worked(1m))
    :save(level) = adviser.advise() else continue
    adviser.report(:saved(level, if level == :local { 5s } else { 30m }))
    if level == :durable { durable_saves.push(step) }
  }

  (durable_saves, adviser.ledger.elapsed)
}

test "a job with 20m to go finishes, and isn't sent to a 30m save" {
  expect run_job(none) == ([310], 364m + 55s)
  (durable_saves, elapsed) = run_job(330m)
  expect durable_saves.is_empty() and elapsed < 336m
}

// These are README.md's figures.
test "a figure that's too small puts a save off until it lapses, and one too large spares none" {
  expect run_job(320m).0 == [321]
  expect run_job(339m).0 == List<Int>()
  expect run_job(340m) == run_job(none)
}

test "a job whose work fits in its notice finishes, though a durable save wouldn't fit" {
  var job = Job {
    work: 15m,
    figure: :once(15m),
    durable_save: 30m,
    notice: :limit(margin: 1m),
    adviser: guessing(5s, 30m),
  }

  expect job.finishes_within(1, limit: 20m)
  expect job.adviser.ledger.saving == 0s and job.adviser.ledger.elapsed == 15m
}

test "a last save that fits is still made, though the work would have fitted too" {
  var job = Job {
    work: 50m,
    figure: :once(50m),
    durable_save: 30m,
    notice: :limit(margin: 1m),
    adviser: guessing(5s, 30m),
  }

  job.work_and_save(end: 1h)
  expect job.adviser.ledger.saved_durably == 29m and job.adviser.should_stop()
}

test "with a true figure and notice, work that fits where no durable save does takes just one run" (
  minutes: Minutes,
  work_part: Thousandths,
  steps: Minutes,
  local_part: Thousandths,
  excess: Quarters,
  margin: Quarters,
) {
  limit = minutes * 1m
  step = limit * work_part / 1000 / steps
  local_save = limit * local_part / 1000
  durable_save = limit + limit * excess / 4 + 1us
  var job = Job {
    work: step * steps,
    figure: :once(step * steps),
    step,
    local_save,
    durable_save,
    notice: :limit(margin: step * margin / 4),
    adviser: guessing(local_save, durable_save),
  }

  expect job.finishes_within(1, limit)
}
