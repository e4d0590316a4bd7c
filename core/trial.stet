// Decides when to try a local save that the plan leaves out, just to measure it.
//
// Local saves that seem too slow are never planned, so nothing else would correct a cautious guess.
// They may really be slow, so a trial waits until it's a small part of what the job wastes anyway.
import bytes { Bytes }
import ./events { Event }
import ./ledger { Ledger }

// A trial that goes unreported is advised twice, so it can cost two parts in this many.
const patience = 30

pub type Trial {
  wait: Wait = Wait {},
  // The time of the last local save, finished or not, which the estimate may have forgotten.
  last_save: Duration = 0s,
  // The most unsaved work since the latest interruption, and between that and the one before.
  stretch: Duration = 0s,
  earlier_stretch: Duration = 0s,
}

// What has happened since the last local save.
data Wait {
  // Durable saves and crashes, which are the costs that local saves can cut.
  occasions: Int where 0 <= it <= patience = 0,
  wasted: Duration = 0s,
  // Whether the job has been interrupted while the trial was due.
  was_missed: Bool = false,
}

pub Trial is Bytes

pub fn Trial.new() -> Trial { Trial {} }

// Whether local saves have been left out for so long that their times may be out of date.
pub fn Trial.is_stale(self) -> Bool { @wait.occasions == patience }

// A trial costs its own time. It also delays the saves after it, and under a time limit that can
// cost the run its last stretch of work.
pub fn Trial.is_paid_for(self, estimate: Duration) -> Bool {
  @wait.wasted >= (max(estimate, @last_save) + @earlier_stretch) * patience
}

// `before` is the ledger as it stood when the event was reported.
pub fn Trial.record(edit self, event: Event, before: Ledger) {
  match event {
    :worked(took) => @stretch = max(@stretch, before.unsaved + took)
    :saved(:local, took) | :save_unfinished(:local, took) => (@wait, @last_save) = (Wait {}, took)
    :interrupted(:crash) => @wait.wasted += before.at_risk(:crash)
    :interrupted(:machine_loss | :total_loss) => @wait.wasted += before.at_risk(:machine_loss)
    :saved(:durable, _) | :save_unfinished(:durable, _) | :recovered(_) | :recovery_unfinished(_) =>
      @wait.wasted += event.duration()
  }

  if before.recovering_from is not none { return }
  if event is :interrupted(_) { @earlier_stretch = replace(edit @stretch, 0s) }
  if event is :saved(:durable, _) | :interrupted(:crash) {
    @wait.occasions = min(@wait.occasions + 1, patience)
  }
}

// A job that's killed during a trial may never report it, and mustn't be sent back to it for ever.
// The first interruption is let off, since it may have come before any safe point.
pub fn Trial.count_miss(edit self) {
  if @wait.was_missed { @wait = Wait {} } else { @wait.was_missed = true }
}
