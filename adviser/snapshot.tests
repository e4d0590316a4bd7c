import codec
import ../tests/helpers/advisers { adviser_after, costly, repeated, report_all, slow_local_saves }

test "a restored adviser knows all that the first one did" (story: List<Event>) {
  var adviser = Adviser.new(costly)
  for event in story {
    adviser.report(event) catch _ {}
  }

  restored = Adviser.restore(costly, adviser.snapshot())
  adviser.replan()
  expect restored == adviser
}

test "a restored adviser obeys the settings that it's given now" {
  guesses = Estimates { between_crashes: 1_000_000h, between_machine_losses: 1_000_000h }
  adviser = adviser_after(Settings { ceiling: 1h, guesses }, [:worked(20m)])
  expect adviser.advise() == :keep_working
  restored = Adviser.restore(Settings { ceiling: 10m, guesses }, adviser.snapshot())
  expect restored.advise() == :save(:durable)
}

test "a snapshot that's cut short or has a changed byte is refused" {
  whole = adviser_after(costly, [:worked(1h), :saved(:local, 3s), :worked(1m)]).snapshot()
  for at in 0..whole.size {
    var changed = copy whole
    changed[at] ^= 1
    expect Adviser.restore(costly, changed) fails DamagedSnapshot {}
    expect Adviser.restore(costly, whole[..at]) fails DamagedSnapshot {}
  }
}

test "a snapshot stays under a kilobyte, however much has happened" {
  age = 50 * 365 * 24h
  round: List<Event> = [
    :worked(age),
    :saved(:durable, age),
    :interrupted(:crash),
    :recovered(age),
    :worked(age),
    :saved(:local, age),
    :interrupted(:crash),
    :recovered(age),
    :interrupted(:machine_loss),
    :recovered(age),
  ]

  var adviser = adviser_after(costly, repeated(50, round))
  adviser.give_notice(age, age)
  adviser.set_work_left(age)
  expect adviser.snapshot().size < 1000
}

// The proof of the round trip is about one build, but a killed job may come back on a later one. So
// old_snapshots/ has snapshots that earlier builds wrote, named for their commits. Never edit one.
//
// When you add a field to the snapshot:
// 1. Have `as_kept_by` leave it out for all the builds so far, and commit your change.
// 2. Add a row to `Build` for that commit, and give `Build.adviser` a story that uses the field.
// 3. Put `codec.hex` of that adviser's snapshot in old_snapshots/COMMIT.hex.
const old_snapshots = embed "old_snapshots/"

// These are oldest first, and each is named for the newest thing that its snapshots hold.
table Build          | commit: Str {
  first              | "c30653d"
  with_tried_durably | "6da24d7"
  with_notices       | "ae14e33"
  with_figures       | "18a7aed"
  with_trials        | "92e95f2"
}

// Has this build live through the story that the old one did before it wrote its snapshot.
fn Build.adviser(self) -> Adviser {
  match self {
    :first => adviser_after(costly, [
      :worked(60m),
      :saved(:durable, 2m),
      :worked(9m),
      :interrupted(:crash),
      :recovered(30s),
      :worked(20m),
      :saved(:local, 5s),
      :worked(7m),
      :save_unfinished(:durable, 1s),
      :worked(1m),
    ])
    :with_tried_durably => adviser_after(costly, [
      :worked(20m),
      :saved(:durable, 30m),
      :worked(10m),
      :interrupted(:machine_loss),
      :recovered(10m),
      :worked(40m),
      :save_unfinished(:durable, 20m),
      :interrupted(:machine_loss),
      :recovery_unfinished(1m),
    ])
    :with_notices => {
      story: List<Event> = [:worked(20m), :saved(:local, 5s), :worked(36m), :saved(:durable, 3m)]
      var adviser = adviser_after(costly, story)
      adviser.give_notice(55s, 2m)
      adviser
    }
    :with_figures => {
      story: List<Event> = [:worked(20m), :saved(:local, 1m), :worked(9m), :saved(:durable, 3m)]
      var adviser = adviser_after(costly, story)
      adviser.give_notice(1h, 2m)
      adviser.set_work_left(50m)
      adviser
    }
    :with_trials => adviser_after(costly, repeated(29, [:saved(:durable, 1h)]) + [:worked(1m)])
  }
}

// Leaves out what the old build didn't keep, which a restore starts afresh.
fn as_kept_by(build: Build, take adviser: Adviser) -> Adviser {
  var kept = adviser
  if build.is_up_to(:first) { kept.ledger = ledger.without_tried_durably(kept.ledger) }
  if build.is_up_to(:with_tried_durably) {
    kept.experience = experience.without_stall(kept.experience)
    kept.countdown = Countdown {}
  }

  if build.is_up_to(:with_figures) { kept.experience = experience.without_trial(kept.experience) }
  kept
}

fn Build.is_up_to(self, last: Build) -> Bool { Int(self) <= Int(last) }

fn Build.snapshot(self) -> List<u8> {
  (_, hex) = old_snapshots.first_where(((name, _)) => name == "{@commit}.hex")
    else panic("each build has a snapshot")

  codec.from_hex(hex.replace("\n", "")) else panic("it's in hex")
}

test "a snapshot that an earlier build wrote brings back everything that it holds" {
  build = each(Build.all)
  var expected = as_kept_by(build, build.adviser())
  expected.replan()
  expect Adviser.restore(costly, build.snapshot()) == expected
}

test "the wait for a trial carries on from an earlier build's snapshot" {
  var adviser = Adviser.restore(slow_local_saves, Build.with_trials.snapshot())
  expect adviser.advise() == :keep_working
  report_all([:saved(:durable, 1h), :worked(1m)], edit adviser)
  expect adviser.advise() == :save(:local)
}
