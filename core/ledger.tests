import ./events { Level }

fn ledger_of(story: [Event]) -> Ledger {
  var ledger = Ledger.new()
  for event in story { ledger.record(event) }
  ledger
}

const three_layers: List<Event> = [
  :worked(60m),
  :saved(:durable, 2m),
  :worked(20m),
  :saved(:local, 5s),
  :worked(7m),
]

test "a crash loses only the unsaved work" {
  ledger = ledger_of(three_layers + [:interrupted(:crash), :recovered(30s)])
  expect ledger.useful() == 80m and ledger.lost == 7m
  expect ledger.saving == 125s and ledger.recovery == 30s and ledger.elapsed == 89m + 35s
  expect ledger.restart_point() == :local_save
}

test "a machine loss takes the local saves too" {
  ledger = ledger_of(three_layers + [:interrupted(:machine_loss)])
  expect ledger.useful() == 60m and ledger.lost == 27m
  expect ledger.restart_point() == :durable_save
}

test "a durable save protects against a crash" {
  ledger = ledger_of(three_layers + [:saved(:durable, 2m), :interrupted(:crash)])
  expect ledger.lost == 0s and ledger.restart_point() == :durable_save
}

test "an unfinished save takes time and protects nothing" {
  ledger = ledger_of([:worked(9m), :save_unfinished(each(Level.all), 1m), :interrupted(:crash)])
  expect ledger.lost == 9m and ledger.saving == 1m and ledger.restart_point() == :beginning
}

test "a machine loss during recovery takes what the crash left" {
  ledger = ledger_of(
    three_layers + [
      :interrupted(:crash),
      :recovery_unfinished(10s),
      :interrupted(:machine_loss),
      :interrupted(:crash),
    ]
  )

  expect ledger.lost == 27m and ledger.recovery == 10s
  expect ledger.recovering_from == :machine_loss
}

test "a total loss takes everything, and nothing later in its recovery brings any back" {
  expect ledger_of(three_layers).at_risk(:total_loss) == 87m

  trouble = each<List<Event>>([], [:interrupted(each(Interruption.all))])
  ledger = ledger_of(three_layers + trouble + [:interrupted(:total_loss)] + trouble)
  expect ledger.useful() == 0s and ledger.lost == 87m
  expect ledger.restart_point() == :beginning and ledger.recovering_from == :total_loss
}

test "a report that can't be true is refused" {
  expect ledger_of([:worked(-1us)]) fails :negative_time
  expect ledger_of([:recovered(1s)]) fails :not_interrupted
  expect ledger_of([:recovery_unfinished(1s)]) fails :not_interrupted
  expect ledger_of([:interrupted(:crash), :worked(1s)]) fails :still_recovering
  expect ledger_of([:interrupted(:crash), :saved(:local, 1s)]) fails :still_recovering
  expect ledger_of([:worked(longest - 1us), :saved(:local, 1us)]).elapsed == longest
  expect ledger_of([:worked(longest), :saved(:local, 1us)]) fails :too_much_time
}

// The model keeps no totals. It judges each piece of work by reading what happened after it.
fn is_destroyed(later: [Event]) -> Bool {
  if later.has(:interrupted(:total_loss)) { return true }

  var has_local_save = false
  for event in later {
    match event {
      :saved(:durable, _) => return false
      :saved(:local, _) => has_local_save = true
      :interrupted(:machine_loss) => return true
      :interrupted(:crash) if not has_local_save => return true
      else => {}
    }
  }

  false
}

fn destroyed_work(story: [Event]) -> Duration {
  var total = 0s
  for at, event in story {
    if event is :worked(took) and is_destroyed(story[at + 1..]) { total += took }
  }

  total
}

test "the losses agree with a model that rereads the whole story" (offered: List<Event>) {
  var ledger = Ledger.new(), story = List<Event>()
  for event in offered {
    before = ledger
    ledger.record(event) catch _ {
      expect ledger == before
      continue
    }

    story.push(event)
    expect ledger.lost == destroyed_work(story)
    for kind in Interruption.all {
      expect ledger.lost + ledger.at_risk(kind) == destroyed_work(story + [:interrupted(kind)])
    }
  }
}
