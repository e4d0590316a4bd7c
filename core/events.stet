// What a job can report about itself.

// A local save is cheap, and is lost with its machine. A durable one outlives the machine.
pub type Level = local | durable

// Every save survives a crash, only durable ones survive a machine loss, and none survives a total
// loss.
pub type Interruption = crash | machine_loss | total_loss

// Each Duration is the time since the previous event, so the events of a job cover all of its time.
pub type Event =
  | worked(Duration)
  | saved(Level, Duration)
  | save_unfinished(Level, Duration)
  | interrupted(Interruption)
  | recovered(Duration)
  | recovery_unfinished(Duration)

pub fn Event.duration(self) -> Duration {
  match self {
    :worked(took) | :recovered(took) | :recovery_unfinished(took) => took
    :saved(_, took) | :save_unfinished(_, took) => took
    :interrupted(_) => 0s
  }
}

// Why a report can't be true.
pub type Refusal = negative_time | too_much_time | still_recovering | not_interrupted

pub Refusal is Shown {
  fn text(self) -> Text {
    match self {
      :negative_time => "a reported time can't be negative"
      :too_much_time => "the elapsed time would be more than a Duration can hold"
      :still_recovering => "the job can't work or save until its recovery has been reported"
      :not_interrupted => "the job can't recover, since no interruption has been reported"
    }
  }
}
