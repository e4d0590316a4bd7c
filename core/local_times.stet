// Keeps a stale estimate from ruling out local saves for good.
//
// If local saves seem too slow then the plan leaves them out, and nothing would measure them again.
// There are two remedies, since neither is enough alone.
//
// - Forgetting drops the measured times after 20 durable saves in a row, so that the guess applies
//   again. It doesn't wait for any waste, so one stall of the disk is soon got over. But it's no
//   help if the guess is too slow as well, or if durable saves never finish.
// - A trial is a local save that's advised just to measure one, after 30 durable saves or crashes.
//   That corrects any estimate. But the save may really be slow, so it also waits until the job has
//   wasted far more than it could cost, which can take weeks. trial.stet keeps that count.
part of experience

const local_times_expire_after = 20

// Applies both remedies. `before` is the ledger as it stood when the event was reported.
fn Experience.drop_stale_local_times(edit self, event: Event, before: Ledger, guesses: Estimates) {
  if event is :saved(:local, _) | :save_unfinished(:local, _) { @durable_saves_in_a_row = 0 }
  if event is :saved(:durable, _) {
    @durable_saves_in_a_row = (@durable_saves_in_a_row + 1) % local_times_expire_after
    if @durable_saves_in_a_row == 0 { @local_saves = SaveTimes {} }
  }

  // Averaged with the old times, a trial would hardly move the estimate.
  if event is :saved(:local, _) and @trial.is_stale() { @local_saves = SaveTimes {} }

  // The trial hears of the event last, since both questions are about how things stood before it.
  interrupts_trial = event is :interrupted(_) and @is_trial_due(guesses)
  @trial.record(event, before, interrupts_trial)
}

pub fn Experience.is_trial_due(self, guesses: Estimates) -> Bool {
  @trial.is_stale() and @trial.is_paid_for(@save_time(:local, guesses))
}
