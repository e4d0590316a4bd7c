// Some places that a job might run, each described by its true mean times.
import checkpoint { Estimates }

pub const cluster = Estimates {
  local_save: 5s,
  durable_save: 3m,
  between_crashes: 3h,
  between_machine_losses: 48h,
  local_recovery: 20s,
  durable_recovery: 4m,
  machine_recovery: 20m,
}

pub const spot_market = Estimates { ..cluster, between_crashes: 24h, between_machine_losses: 2h }
pub const flaky_driver = Estimates { ..cluster, between_crashes: 15m }

pub const quiet_server = Estimates {
  ..cluster,
  between_crashes: 200h,
  between_machine_losses: 900h,
}
