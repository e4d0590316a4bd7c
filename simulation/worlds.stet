// Some places that a job might run, each described by its true mean times.
import checkpoint { Estimates }

pub const cluster = Estimates {
  local_save: 5s,
  durable_save: 3m,
  between_crashes: 3h,
  between_machine_losses: 48h,
  local_recovery: 20s,
  durable_recovery: 4m,
  machine_recovery: 20m,
}

pub const spot_market = Estimates { ..cluster, between_crashes: 24h, between_machine_losses: 2h }
pub const flaky_driver = Estimates { ..cluster, between_crashes: 15m }

pub const quiet_server = Estimates {
  ..cluster,
  between_crashes: 200h,
  between_machine_losses: 900h,
}

pub const hardly_ever = 1_000_000h

pub const untroubled = Estimates {
  ..cluster,
  between_crashes: hardly_ever,
  between_machine_losses: hardly_ever,
}

// A batch queue with a time limit, when its interruptions are run like clockwork.
pub const four_hour_queue = Estimates {
  ..untroubled,
  between_machine_losses: 4h,
  machine_recovery: 10m,
}

// The same, with a time limit that a durable save takes half of.
pub const one_hour_queue = Estimates {
  ..four_hour_queue,
  between_machine_losses: 1h,
  durable_save: 30m,
}
