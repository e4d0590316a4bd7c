// Keeps count of the wait for a trial, which is a local save that's advised just to measure one.
// local_times.stet says why there are trials, and how they fit with forgetting old times.
import bytes { Bytes }
import ./events { Event }
import ./ledger { Ledger }

// A trial waits for this many occasions on which a local save might have helped.
const occasions_before_trial = 30

// It also waits until the job has wasted this many times what the trial could cost. One that goes
// unreported is advised twice, so trials can add two parts in this many to the waste.
const waste_per_trial_cost = 30

pub type Trial {
  wait: Wait = Wait {},
  // The time of the last local save, finished or not, which the estimate may have forgotten.
  last_save: Duration = 0s,
  // The most unsaved work since the latest interruption, and between that and the one before.
  stretch: Duration = 0s,
  earlier_stretch: Duration = 0s,
}

// What has happened since the last local save.
data Wait {
  // Durable saves and crashes, which are the costs that local saves can cut.
  occasions: Int where 0 <= it <= occasions_before_trial = 0,
  wasted: Duration = 0s,
  // Whether the job has been interrupted while the trial was due.
  was_missed: Bool = false,
}

pub Trial is Bytes

pub fn Trial.new() -> Trial { Trial {} }

// Whether local saves have been left out for so long that their times may be out of date.
pub fn Trial.is_stale(self) -> Bool { @wait.occasions == occasions_before_trial }

// A trial costs its own time. It also delays the saves after it, and under a time limit that can
// cost the run its last stretch of work.
pub fn Trial.is_paid_for(self, estimate: Duration) -> Bool {
  @wait.wasted >= (max(estimate, @last_save) + @earlier_stretch) * waste_per_trial_cost
}

// `before` is the ledger as it stood when the event was reported, and `interrupts_trial` says
// whether the event is an interruption that came while the trial was due.
pub fn Trial.record(edit self, event: Event, before: Ledger, interrupts_trial: Bool) {
  match event {
    :worked(took) => @stretch = max(@stretch, before.unsaved + took)
    :saved(:local, took) | :save_unfinished(:local, took) => (@wait, @last_save) = (Wait {}, took)
    :saved(:durable, took) => {
      @wait.count_occasion()
      @wait.wasted += took
    }
    :save_unfinished(:durable, took) | :recovered(took) | :recovery_unfinished(took) =>
      @wait.wasted += took
    :interrupted(kind) => {
      if before.recovering_from is none {
        // A miss can start the wait again, and this interruption then counts toward the new one.
        // So the miss comes first.
        if interrupts_trial { @wait.count_miss() }
        if kind == :crash { @wait.count_occasion() }
        @earlier_stretch = replace(edit @stretch, 0s)
      }

      @wait.wasted += before.at_risk(if kind == :crash { :crash } else { :machine_loss })
    }
  }
}

fn Wait.count_occasion(edit self) { @occasions = min(@occasions + 1, occasions_before_trial) }

// A job that's killed during a trial may never report it, and mustn't be sent back to it for ever.
// The first interruption is let off, since it may have come before any safe point.
fn Wait.count_miss(edit self) {
  if @was_missed { self = Wait {} } else { @was_missed = true }
}
