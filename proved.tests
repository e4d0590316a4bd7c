import ./checkpoint { Estimates }

test "a job can come close to the proved limits on its losses" {
  guesses = Estimates { between_crashes: 1_000_000h, between_machine_losses: 1_000_000h }
  settings = Settings { ceiling: 10m, durable_ceiling: 30m, guesses }
  quiet = Step { work: 1m, trouble: :nothing, save_time: 1s, recovery_time: 1s }
  steps = List.filled(9, quiet)
    + [Step { ..quiet, trouble: :while_saving(:crash) }]
    + List.filled(29, quiet)
    + [Step { ..quiet, trouble: :while_saving(:machine_loss) }]

  expect follow_advice(settings, steps, 1m) == WorstLoss { crash: 10m, machine_loss: 30m }
}

test "a job restarts from the save that holds its useful work" {
  settings = Settings { ceiling: 1h }
  story: List<Event> = [
    :worked(5m),
    :saved(:local, 1s),
    :worked(5m),
    :saved(:durable, 1s),
    :worked(3m),
    :saved(:local, 1s),
    :worked(1m),
    :save_unfinished(:durable, 1s),
  ]

  (told, interruption, point, progress) = each<(Int, Interruption, RestartPoint, Duration)>(
    (1, :crash, :beginning, 0s),
    (3, :crash, :local_save, 5m),
    (3, :machine_loss, :beginning, 0s),
    (5, :crash, :durable_save, 10m),
    (8, :crash, :local_save, 13m),
    (8, :machine_loss, :durable_save, 10m),
  )

  (job, ledger) = restart_after(settings, story[..told], interruption)
  expect ledger.restart_point() == point and job.progress == progress
}
