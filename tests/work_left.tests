// What a figure for the work left does, in small cases that can be worked out by hand.
import checkpoint { Adviser, Estimates, Event, Interruption, NegativeWorkLeft, Settings }

const usual = Settings { ceiling: 24h, guesses: Estimates { local_save: 5s, durable_save: 3m } }

fn after_figure(work_left: Duration, story: [Event], settings: Settings = usual) -> Adviser {
  var adviser = Adviser.new(settings)
  adviser.set_work_left(work_left)
  for event in story { adviser.report(event) }
  adviser
}

test "work counts a figure down, lost work is added back, and other time leaves it alone" {
  var adviser = after_figure(60m, [
    :worked(10m),
    :saved(:durable, 3m),
    :worked(10m),
    :saved(:local, 5s),
    :worked(10m),
  ])

  expect adviser.work_left() == 30m
  adviser.report(:interrupted(:crash))
  expect adviser.work_left() == 40m
  adviser.report(:interrupted(:machine_loss))
  expect adviser.work_left() == 50m
  adviser.report(:interrupted(:total_loss))
  expect adviser.work_left() == 60m

  adviser.report(:recovered(10m))
  if each(false, true) { adviser = Adviser.restore(usual, adviser.snapshot()) }
  expect adviser.work_left() == 60m and adviser.ledger.elapsed == 43m + 5s
}

test "a negative figure is refused, and another is accepted during a recovery" {
  var adviser = after_figure(60m, [])
  expect adviser.set_work_left(each(-1s, -1us)) fails NegativeWorkLeft {}
  expect adviser.work_left() == 60m

  adviser.report(:worked(10m))
  adviser.report(:interrupted(:crash))
  adviser.set_work_left(5m)
  adviser.report(:recovered(1m))
  expect adviser.work_left() == 5m and adviser.ledger.elapsed == 11m
}

test "a figure stands at 0s, and once it has lapsed, lost work doesn't bring it back" {
  var adviser = after_figure(10m, [:worked(10m)])
  expect adviser.work_left() == 0s
  adviser.report(:worked(1us))
  expect adviser.work_left() is none
  adviser.report(:interrupted(each(Interruption.all)))
  expect adviser.work_left() is none
}

test "a figure can be withdrawn, even during a recovery" {
  var adviser = after_figure(60m, [:worked(10m), each(Event.worked(1m), Event.interrupted(:crash))])
  adviser.withdraw_work_left()
  expect adviser.work_left() is none
}

test "work from before a figure is added to it when it's lost, however large the figure" {
  forever = (1 << 60) * 1us
  (given, after_loss) = each((5m, 15m), (forever, forever))
  var adviser = Adviser.new(usual)
  adviser.report(:worked(10m))
  adviser.set_work_left(given)
  adviser.report(:interrupted(:crash))
  expect adviser.work_left() == after_loss

  adviser.report(:recovered(1m))
  adviser.report(:worked(11m))
  expect adviser.work_left() == given - 1m
}
