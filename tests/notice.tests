// What a notice of the end does, in small cases that can be worked out by hand.
import checkpoint { Adviser, Estimates, Event, Settings }

const guesses = Estimates {
  local_save: 5s,
  durable_save: 3m,
  between_crashes: 10_000h,
  between_machine_losses: 10_000h,
}

const usual = Settings { ceiling: 24h, guesses }
const margin = 2m

fn after_notice(time_left: Duration, story: [Event], settings: Settings = usual) -> Adviser {
  var adviser = Adviser.new(settings)
  adviser.give_notice(time_left, margin)
  for event in story { adviser.report(event) }
  adviser
}

test "a refused notice leaves the earlier one, and a machine loss ends it" {
  var adviser = after_notice(60m, [])
  expect adviser.give_notice(-1s, margin) fails :negative_time
  expect adviser.give_notice(30m, -1us) fails :negative_time
  expect adviser.time_left() == 60m

  adviser.report(:worked(20m))
  adviser.report(:interrupted(each(:machine_loss, :total_loss)))
  expect adviser.ledger.lost == 20m and adviser.time_left() is none
  expect adviser.estimates().between_machine_losses == 20m
}

test "a notice replaces the earlier one, and takes no time" {
  time_left = each(0s, 10m, 2h)
  var adviser = after_notice(60m, [:worked(1m)])
  adviser.give_notice(time_left, 0s)
  expect adviser.time_left() == time_left and adviser.ledger.elapsed == 1m
}

test "every reported time counts a notice down, until it's more than was left" {
  var adviser = after_notice(21m, [
    :worked(1m),
    :saved(:local, 2m),
    :save_unfinished(:durable, 3m),
    :interrupted(:crash),
    :recovery_unfinished(4m),
    :recovered(5m),
  ])

  expect adviser.report(:recovered(1m)) fails :not_interrupted
  expect adviser.time_left() == 6m
  adviser.report(:worked(6m))
  expect adviser.time_left() == 0s
  adviser.report(:worked(1us))
  expect adviser.time_left() is none
}

test "during a recovery, a notice can be withdrawn but not given" {
  var adviser = after_notice(60m, [:interrupted(:crash)])
  expect adviser.give_notice(30m, margin) fails :still_recovering
  expect adviser.time_left() == 60m
  adviser.withdraw_notice()
  expect adviser.time_left() is none
}

test "a notice is in the snapshot" {
  snapshot = after_notice(60m, [:worked(20m)]).snapshot()
  expect Adviser.restore(usual, snapshot).time_left() == 40m
}
