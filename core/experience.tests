fn estimates_after(story: [Event]) -> Estimates {
  var experience = Experience.new(), ledger = Ledger.new()
  for event in story {
    experience.learn(event, ledger, Estimates {})
    ledger.record(event)
  }

  experience.estimates(Estimates {})
}

fn crash_after(work: Duration) -> List<Event> {
  [:worked(work), :interrupted(:crash), :recovered(1m)]
}

test "the guesses stand until something is measured" { expect estimates_after([]) == Estimates {} }

test "each kind of save has its own mean" {
  estimates = estimates_after([:saved(:local, 2s), :saved(:durable, 3m), :saved(:local, 4s)])
  expect estimates.local_save == 3s and estimates.durable_save == 3m
}

test "an unfinished save can only raise the cost, until one finishes" {
  var story: List<Event> = [:saved(:durable, 1m), :save_unfinished(:durable, 1s)]
  expect estimates_after(story).durable_save == 1m
  story.push(:save_unfinished(:durable, 5m))
  expect estimates_after(story).durable_save == 5m
  story.push(:saved(:durable, 2m))
  expect estimates_after(story).durable_save == 90s
}

test "local times expire only after twenty durable saves with no local one" {
  local: List<Event> = [:saved(:local, 9s)]
  durables = List.filled(19, Event.saved(:durable, 1m))
  expect estimates_after(local + durables + local + durables).local_save == 9s
  expect estimates_after(local + durables + [:saved(:durable, 1m)]).local_save == 1s
}

test "each kind of interruption has its own rate, and quiet time lowers both" {
  estimates = estimates_after(crash_after(10m) + crash_after(20m) + [:worked(6m)])
  expect estimates.between_crashes == 18m
  expect estimates.between_machine_losses == 24h + 36m
}

test "saving counts as running time, and recovery doesn't" {
  estimates = estimates_after([
    :worked(10m),
    :saved(:local, 1m),
    :save_unfinished(:durable, 2m),
    :interrupted(:machine_loss),
    :recovered(8h),
  ])

  expect estimates.between_machine_losses == 13m and estimates.between_crashes == 73m
}

test "ten crashes are enough to forget a calm year" {
  var story = crash_after(365 * 24h)
  for _ in 0..10 { story += crash_after(5m) }
  expect estimates_after(story).between_crashes == 5m
}

test "a recovery is learned by what it had to restore" {
  estimates = estimates_after([
    :worked(1m),
    :saved(:durable, 1s),
    :interrupted(:crash),
    :recovered(40s),
    :worked(1m),
    :saved(:local, 1s),
    :interrupted(:crash),
    :recovered(3s),
    :interrupted(:machine_loss),
    :recovered(1h),
  ])

  expect estimates.durable_recovery == 40s and estimates.local_recovery == 3s
  expect estimates.machine_recovery == 1h
}

test "more trouble during a recovery makes it longer, and counts only if it's worse" {
  estimates = estimates_after([
    :worked(30m),
    :interrupted(:crash),
    :recovery_unfinished(1m),
    :interrupted(:crash),
    :interrupted(:machine_loss),
    :recovery_unfinished(2m),
    :interrupted(:machine_loss),
    :recovered(4m),
  ])

  expect estimates.between_crashes == 30m and estimates.between_machine_losses == 30m
  expect estimates.machine_recovery == 7m
}

test "a total loss teaches just what a machine loss would" (story: List<Event>) {
  var experience = Experience.new(), ledger = Ledger.new()
  var other_experience = Experience.new(), other_ledger = Ledger.new()
  for event in story {
    if ledger.refusal(event) is not none { continue }
    experience.learn(event, ledger, Estimates {})
    ledger.record(event)

    other_event: Event = if event == :interrupted(:total_loss) {
      :interrupted(:machine_loss)
    } else {
      event
    }

    other_experience.learn(other_event, other_ledger, Estimates {})
    other_ledger.record(other_event)
    expect experience == other_experience
  }
}
