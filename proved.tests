import ./checkpoint { Estimates }

const guesses = Estimates { between_crashes: 1_000_000h, between_machine_losses: 1_000_000h }
const two_ceilings = Settings { ceiling: 10m, durable_ceiling: 30m, guesses }
const quiet = Step { work: 1m, trouble: :nothing, save_time: 1s, recovery_time: 1s }

test "a job can come close to the proved limits on its losses" {
  steps = List.filled(9, quiet)
    + [Step { ..quiet, trouble: :while_saving(:crash) }]
    + List.filled(29, quiet)
    + [Step { ..quiet, trouble: :while_saving(:machine_loss) }]

  expect follow_advice(two_ceilings, steps, 1m) == WorstLoss { crash: 10m, machine_loss: 30m }
}

test "a killed job loses the work that its last snapshot never heard of too" {
  usual = Step { ..quiet, kills_adviser: true, ends_with_snapshot: each(false, true) }
  before = List.filled(26, usual)
  crash = before + [Step { ..usual, trouble: :while_working(:crash) }]
  loss = before + [Step { ..usual, trouble: :while_working(:machine_loss) }]
  expect follow_advice(two_ceilings, crash, 1m) == WorstLoss { crash: 7m }
  expect follow_advice(two_ceilings, loss, 1m) == WorstLoss { machine_loss: 27m }
}

test "an interrupted recovery costs what the worst of its interruptions would" {
  before = List.filled(26, quiet)
  crash = Step { ..quiet, trouble: :while_working(:crash), setbacks: [:crash, :crash] }
  loss = Step { ..crash, setbacks: [:machine_loss, :crash] }
  expect follow_advice(two_ceilings, before + [crash], 1m) == WorstLoss { crash: 7m }
  expect follow_advice(two_ceilings, before + [loss], 1m) == WorstLoss { machine_loss: 27m }
}

test "no ceiling limits what a total loss costs" {
  setbacks: List<Interruption> = [:total_loss, :machine_loss, :crash]
  steps = List.filled(599, quiet) + [Step { ..quiet, trouble: :while_working(:crash), setbacks }]
  expect follow_advice(two_ceilings, steps, 1m) == WorstLoss { total_loss: 10h }
}

test "a store that's down can add one step to a crash's cost" {
  (settings, down) =
    each<(Settings, Level)>((Settings { ceiling: 10m, guesses }, :durable), (two_ceilings, :local))

  usual = Step { ..quiet, down }
  steps = [Step { ..usual, work: 1m - 1us }]
    + List.filled(10, usual)
    + [Step { ..usual, trouble: :while_saving(:crash) }]

  expect follow_advice(settings, steps, 1m).crash == 12m - 1us
}

test "while the durable store is down, only a machine loss can cost more than that" {
  usual = Step { ..quiet, down: :durable }
  outage = List.filled(599, usual)
  crash = outage + [Step { ..usual, trouble: :while_saving(:crash) }]
  loss = outage + [Step { ..usual, trouble: :while_saving(:machine_loss) }]
  expect follow_advice(two_ceilings, crash, 1m) == WorstLoss { crash: 1m }
  expect follow_advice(two_ceilings, loss, 1m) == WorstLoss { machine_loss: 10h }
}

test "a job restarts from the save that holds its useful work" {
  settings = Settings { ceiling: 1h }
  story: List<Event> = [
    :worked(5m),
    :saved(:local, 1s),
    :worked(5m),
    :saved(:durable, 1s),
    :worked(3m),
    :saved(:local, 1s),
    :worked(1m),
    :save_unfinished(:durable, 1s),
  ]

  (told, interruption, point, progress) = each<(Int, Interruption, RestartPoint, Duration)>(
    (1, :crash, :beginning, 0s),
    (3, :crash, :local_save, 5m),
    (3, :machine_loss, :beginning, 0s),
    (5, :crash, :durable_save, 10m),
    (8, :crash, :local_save, 13m),
    (8, :machine_loss, :durable_save, 10m),
    (8, :total_loss, :beginning, 0s),
  )

  (job, ledger) = restart_after(settings, story[..told], interruption)
  expect ledger.restart_point() == point and job.progress == progress
}

test "a job can use all of the time that its notice leaves" {
  settings = Settings { ceiling: 24h, guesses: Estimates { ..guesses, durable_save: 3m } }
  var adviser = Adviser.new(settings)
  steps = List.filled(100, (1m, 3m, each(Outlook.nothing, Outlook.work_left(0s))))
  expect work_to_announced_end(edit adviser, 60m, 1m, steps, 1m, :machine_loss) == :stopped
  expect adviser.ledger.useful() == 57m and adviser.ledger.elapsed == 60m
}

test "an end that's always near doesn't keep local saves from a job whose durable store is down" {
  usual = Step { ..quiet, down: :durable, news: :notice(time_left: 1m, margin: 1m) }
  steps = List.filled(599, usual) + [Step { ..usual, trouble: :while_saving(:crash) }]
  expect follow_advice(two_ceilings, steps, 1m) == WorstLoss { crash: 10m }
}

test "a job that always says that it's done loses up to its ceilings, and no more" {
  usual = Step { ..quiet, outlook: :work_left(0s) }
  steps = List.filled(9, usual)
    + [Step { ..usual, trouble: :while_saving(:crash) }]
    + List.filled(29, usual)
    + [Step { ..usual, trouble: :while_saving(:machine_loss) }]

  // With no figure, these rates bring saves long before the ceilings.
  settings = Settings { ..two_ceilings, guesses: Estimates { between_machine_losses: 1h } }
  expect follow_advice(settings, steps, 1m) == WorstLoss { crash: 10m, machine_loss: 30m }
}
