// Finds the schedule of saves that gets work done in the least expected time.
//
// A schedule repeats a cycle of equal stretches of work. The last stretch ends with a durable save,
// and each of the others with a local one. If interruptions come at random, the expected time of a
// cycle has an exact formula, which the planner searches. The usual square-root rule is that
// formula's answer for one kind of save, rare failures and no ceiling.
import ./experience { Estimates }

pub type Interval = Duration where it > 0s

pub data Plan {
  // The work between one save and the next, of either kind.
  interval: Interval,
  // The work between durable saves. It equals `interval` if local saves aren't worth making.
  durable_interval: Interval,
  // The work between durable saves while local ones are failing.
  fallback_interval: Interval,
  // The share of the elapsed time that's expected to be useful work, from 0 to 1.
  useful_share: F64,
}

// The estimates in the form that the formula needs. All of this file's floats count microseconds.
data Model {
  local_save: F64,
  durable_save: F64,
  // The mean running time between interruptions of either kind.
  uptime: F64,
  // The chance that an interruption is a machine loss.
  loss_chance: F64,
  // The mean time from one interruption to the next, recovery included, while the newest save is
  // local, and while it's durable.
  life_after_local: F64,
  life_after_durable: F64,
}

// A time that was measured as 0 took less than a Duration can show. It isn't free or instant.
fn micros(time: Duration) -> F64 { F64(max(time, 1us).micros()) }

fn Model.new(estimates: Estimates) -> Model {
  loss_rate = 1.0 / micros(estimates.between_machine_losses)
  uptime = 1.0 / (loss_rate + 1.0 / micros(estimates.between_crashes))
  loss_chance = loss_rate * uptime
  life = uptime + loss_chance * micros(estimates.machine_recovery)

  // A local recovery that seems the slower one is put down to luck, such as a long queue. If it
  // were believed, local saves could stop, and then nothing would ever correct it.
  local_recovery = min(estimates.local_recovery, estimates.durable_recovery)

  // A longer save than this multiplies every cycle's time alike, so it can't change which is best.
  // But it could make them all too large for a float.
  durable_save = min(micros(estimates.durable_save), 100.0 * uptime)

  Model {
    local_save: micros(estimates.local_save),
    durable_save,
    uptime,
    loss_chance,
    life_after_local: life + (1.0 - loss_chance) * micros(local_recovery),
    life_after_durable: life + (1.0 - loss_chance) * micros(estimates.durable_recovery),
  }
}

// How many tries are expected to be interrupted before one runs for this long.
fn Model.setbacks(self, length: F64) -> F64 { (length / @uptime).expm1() }

// The expected time for a cycle of `stretches` stretches, each with this much work. Each setback
// adds one life, and if it's a machine loss, the time to redo the cycle's earlier stretches too.
fn Model.cycle_time(self, work: F64, stretches: Int) -> F64 {
  require stretches >= 1

  last_setbacks = @setbacks(work + @durable_save)
  if stretches == 1 { return last_setbacks * @life_after_durable }

  setbacks = @setbacks(work + @local_save)
  var time = setbacks * @life_after_durable

  // Each stretch but the first and last adds setbacks * (life_after_local + loss_chance * time),
  // which is a geometric series.
  growth = (F64(stretches - 2) * (@loss_chance * setbacks).log1p()).expm1()
  time += growth * (time + @life_after_local / @loss_chance)

  time + last_setbacks * (@life_after_local + @loss_chance * time)
}

// This is 0 for a cycle that's hopeless, whose time is too large for a float.
fn Model.useful_share(self, work: F64, stretches: Int) -> F64 {
  require stretches >= 1

  time = @cycle_time(work, stretches)
  if time.is_finite() { work * F64(stretches) / time } else { 0.0 }
}

data Cycle { stretches: Int, interval: Interval, useful_share: F64 } where stretches >= 1

// The best cycle with this many stretches, none of them longer than `limit`. The useful share has a
// single peak, so a third of the range can be ruled out at each step.
fn Model.best_with(self, stretches: Int, limit: Interval) -> Cycle {
  require stretches >= 1

  var low = 1.0, high = micros(limit)
  for _ in 0..24 {  // That narrows the widest range to a quarter of a percent.
    third = (high / low).cbrt()
    if @useful_share(high / third, stretches) > @useful_share(low * third, stretches) {
      low *= third
    } else {
      high /= third
    }
  }

  // The clamp is for rounding, since a float can't hold every Duration exactly.
  interval = high.to_int_clamped(1, limit.micros()) * 1us
  Cycle { stretches, interval, useful_share: @useful_share(micros(interval), stretches) }
}

// The ceilings are part of the search, so that stretches divide them evenly.
pub fn best_plan(estimates: Estimates, ceiling: Interval, durable_ceiling: Interval) -> Plan {
  // While local saves fail, this is what gets a durable one at the ceiling.
  claim result.fallback_interval <= ceiling

  model = Model.new(estimates)
  durable_only = model.best_with(1, min(ceiling, durable_ceiling))
  var best = durable_only, stretches = 2

  // The share has a single peak here too, and it's so flat that the count can grow in large steps.
  while stretches <= durable_ceiling.micros() {
    decreases durable_ceiling.micros() - stretches

    cycle = model.best_with(stretches, min(ceiling, durable_ceiling / stretches))
    if cycle.useful_share <= best.useful_share { break }
    best = cycle
    stretches += stretches.ceil_div(4)
  }

  // The peak can be sharp where both ceilings are met at once, so those counts aren't left to luck.
  fitting = durable_ceiling / ceiling
  for count in [fitting, fitting + 1] {
    if not 2 <= count <= durable_ceiling.micros() { continue }
    cycle = model.best_with(count, min(ceiling, durable_ceiling / count))
    if cycle.useful_share > best.useful_share { best = cycle }
  }

  Plan {
    interval: best.interval,
    durable_interval: best.interval * best.stretches,
    fallback_interval: durable_only.interval,
    useful_share: best.useful_share,
  }
}
