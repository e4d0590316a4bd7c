// Learns how long saves and recoveries take, and how often each kind of interruption comes.
part local_times

import bytes { Bytes }
import ./events { Event, Interruption, Level }
import ./ledger { Ledger }
import ./stall { Stall }
import ./trial { Trial }

// Mean times. The defaults are the guesses for a job that knows nothing yet. They expect cheap
// saves and frequent trouble, since that mistake is soon found out and loses no work.
pub data Estimates {
  local_save: Duration = 1s,
  durable_save: Duration = 10s,
  // These two count only time spent working or saving. A night in a queue says nothing about how
  // long the job can run.
  between_crashes: Duration = 1h,
  between_machine_losses: Duration = 24h,
  // From a crash until the job runs again, for each kind of save that it may restart from.
  local_recovery: Duration = 1s,
  durable_recovery: Duration = 10s,
  // From a machine loss until the job runs again, including any wait for another machine.
  machine_recovery: Duration = 1m,
}

pub fn Estimates.has_negative(self) -> Bool {
  [
    @local_save,
    @durable_save,
    @between_crashes,
    @between_machine_losses,
    @local_recovery,
    @durable_recovery,
    @machine_recovery,
  ].any(time => time < 0s)
}

// Ten samples put an interval within about a sixth of the best one, which wastes only about 1% more
// than the best. More would be slower to notice that things have changed.
const samples_kept = 10

// The latest measurements of one thing, oldest first.
data Recent { samples: List<Duration> = [] }

fn Recent.add(edit self, sample: Duration) {
  if @samples.size >= samples_kept { _ = @samples.remove(0) }
  @samples.push(sample)
}

// The guess is dropped at the first sample. If it were averaged in, a guess of a month between
// crashes would outweigh many crashes that came minutes apart.
fn Recent.mean(self, guess: Duration, extra: Duration = 0s) -> Duration {
  if @samples.is_empty() { return guess + extra }
  var total = extra
  for sample in @samples { total += sample }
  total / @samples.size
}

// The running time between interruptions of one kind.
data Gaps { closed: Recent = Recent {}, open: Duration = 0s }

fn Gaps.close(edit self) { @closed.add(replace(edit @open, 0s)) }

// The open gap adds time but no interruption, so a quiet spell raises the estimate.
fn Gaps.mean(self, guess: Duration) -> Duration { @closed.mean(guess, extra: @open) }

// The times that saves of one kind have taken.
data SaveTimes { finished: Recent = Recent {}, longest_unfinished: Duration = 0s }

fn SaveTimes.add_finished(edit self, took: Duration) {
  @finished.add(took)
  @longest_unfinished = 0s
}

// A save that was cut short isn't a sample, or it would make saves look cheap. But it does show
// that one takes at least that long, which is all that's known if they never get to finish.
fn SaveTimes.add_unfinished(edit self, took: Duration) {
  @longest_unfinished = max(@longest_unfinished, took)
}

fn SaveTimes.mean(self, guess: Duration) -> Duration {
  max(@finished.mean(guess), @longest_unfinished)
}

pub type Experience {
  local_saves: SaveTimes = SaveTimes {},
  durable_saves: SaveTimes = SaveTimes {},
  // This and `trial` are kept by local_times.stet.
  durable_saves_in_a_row: Int where 0 <= it < local_times_expire_after = 0,
  crashes: Gaps = Gaps {},
  machine_losses: Gaps = Gaps {},
  local_recoveries: Recent = Recent {},
  durable_recoveries: Recent = Recent {},
  machine_recoveries: Recent = Recent {},
  recovery_so_far: Duration = 0s,
  stall: Stall = Stall.new(),
  // From a planned stop until the job has recovered, no interruption counts as a failure.
  is_in_planned_stop: Bool = false,
  trial: Trial = Trial.new(),
}

pub Experience is Bytes

pub fn Experience.new() -> Experience { Experience {} }

// `before` is the ledger as it stood when the event was reported.
pub fn Experience.learn(
  edit self,
  event: Event,
  before: Ledger,
  guesses: Estimates,
  is_planned_stop: Bool = false,
) {
  if is_planned_stop { @is_in_planned_stop = true }
  if event is :recovered(_) { @is_in_planned_stop = false }

  if before.recovering_from is none {
    @crashes.open += event.duration()
    @machine_losses.open += event.duration()
  }

  // This comes before the event's own time is added, so that a new local time is kept.
  @drop_stale_local_times(event, before, guesses)

  match event {
    :worked(_) => {}
    :saved(:local, took) => @local_saves.add_finished(took)
    :saved(:durable, took) => {
      @durable_saves.add_finished(took)
      @stall.count_durable_save()
    }
    :save_unfinished(:local, took) => @local_saves.add_unfinished(took)
    :save_unfinished(:durable, took) => {
      @durable_saves.add_unfinished(took)
      @stall.count_unfinished_durable_save(@machine_losses.open)
    }
    :interrupted(_) if @is_in_planned_stop => {}
    :interrupted(kind) => @count_interruption(kind, before.recovering_from)
    :recovery_unfinished(took) => @recovery_so_far += took
    :recovered(took) => @count_recovery(replace(edit @recovery_so_far, 0s) + took, before)
  }
}

// An interruption during recovery counts only if it's worse than the one being recovered from.
// Otherwise it just makes that recovery longer.
fn Experience.count_interruption(edit self, kind: Interruption, recovering_from: Interruption?) {
  match kind {
    :crash => if recovering_from is none { @crashes.close() }
    :machine_loss | :total_loss => if not is_machine_loss(recovering_from) { @count_machine_loss() }
  }
}

// A total loss has no rate of its own, and is learned from just as a machine loss is.
fn is_machine_loss(interruption: Interruption?) -> Bool {
  interruption is some(:machine_loss | :total_loss)
}

fn Experience.count_machine_loss(edit self) {
  @stall.end_run(@machine_losses.open, @machine_losses.closed.samples, @durable_saves.mean(0s))
  @machine_losses.close()
}

fn Experience.count_recovery(edit self, took: Duration, before: Ledger) {
  if is_machine_loss(before.recovering_from) {
    @machine_recoveries.add(took)
  } else if before.restart_point() == :local_save {
    @local_recoveries.add(took)
  } else {
    @durable_recoveries.add(took)
  }
}

// Whether earlier runs have shown that this one's first durable save can wait no longer.
pub fn Experience.is_at_deadline(self) -> Bool { @stall.is_at_deadline(@machine_losses.open) }

pub fn Experience.save_time(self, level: Level, guesses: Estimates) -> Duration {
  match level {
    :local => @local_saves.mean(guesses.local_save)
    :durable => @durable_saves.mean(guesses.durable_save)
  }
}

pub fn Experience.estimates(self, guesses: Estimates) -> Estimates {
  Estimates {
    local_save: @save_time(:local, guesses),
    durable_save: @save_time(:durable, guesses),
    between_crashes: @crashes.mean(guesses.between_crashes),
    between_machine_losses: @machine_losses.mean(guesses.between_machine_losses),
    local_recovery: @local_recoveries.mean(guesses.local_recovery),
    durable_recovery: @durable_recoveries.mean(guesses.durable_recovery),
    machine_recovery: @machine_recoveries.mean(guesses.machine_recovery),
  }
}
