import ./checkpoint { Estimates }

test "a job can come close to the proved limits on its losses" {
  guesses = Estimates { between_crashes: 1_000_000h, between_machine_losses: 1_000_000h }
  settings = Settings { ceiling: 10m, durable_ceiling: 30m, guesses }
  quiet = Step { work: 1m, trouble: :nothing, save_time: 1s, recovery_time: 1s }
  steps = List.filled(9, quiet)
    + [Step { ..quiet, trouble: :while_saving(:crash) }]
    + List.filled(29, quiet)
    + [Step { ..quiet, trouble: :while_saving(:machine_loss) }]

  expect follow_advice(settings, steps, 1m) == WorstLoss { crash: 10m, machine_loss: 30m }
}
