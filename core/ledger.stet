// Accounts for all of a job's time, and knows which of its work each kind of save protects.
import bytes { Bytes }
import ./events { Event, Interruption, Level, Refusal }

// The most that a Duration holds, which is about 36,000 years. A sum beyond it would be clamped.
const longest = (1 << 60) * 1us

// Work starts as `unsaved`. A finished save moves it to `saved_locally` or `saved_durably`, and an
// interruption moves whatever it destroys to `lost`.
pub type Ledger {
  pub readonly elapsed: Duration = 0s,
  pub readonly unsaved: Duration = 0s,
  pub readonly saved_locally: Duration = 0s,
  pub readonly saved_durably: Duration = 0s,
  pub readonly lost: Duration = 0s,
  pub readonly saving: Duration = 0s,
  pub readonly recovery: Duration = 0s,
  // The worst interruption since the job last ran, or none while it's running.
  pub readonly recovering_from: Interruption? = none,
  // The latest save, if it didn't finish and the job has run on since without being interrupted.
  pub readonly failed_save: Level? = none,
  // The part of `unsaved` that no save has yet been tried for.
  pub readonly untried: Duration = 0s,
  // The part of the work with no durable save that one has been tried for, and didn't finish.
  pub readonly tried_durably: Duration = 0s,
}
  claim @unsaved >= 0s and @saved_locally >= 0s and @saved_durably >= 0s
  claim @lost >= 0s and @saving >= 0s and @recovery >= 0s

  // This is in microseconds because a sum of Durations could agree by being clamped.
  claim @elapsed.micros()
    == @unsaved.micros()
      + @saved_locally.micros()
      + @saved_durably.micros()
      + @lost.micros()
      + @saving.micros()
      + @recovery.micros()

  claim 0s <= @untried <= @unsaved
  claim 0s <= @tried_durably <= @unsaved + @saved_locally
  claim if @recovering_from is not none { @unsaved == 0s }
  claim if @recovering_from is some(:machine_loss) { @saved_locally == 0s }
  claim if @recovering_from is some(:total_loss) { @saved_locally == 0s and @saved_durably == 0s }

pub Ledger is Bytes

pub fn Ledger.new() -> Ledger { Ledger {} }

// All the work that hasn't been lost, whether or not it's saved yet.
pub fn Ledger.useful(self) -> Duration {
  claim result.micros() + @lost.micros() + @saving.micros() + @recovery.micros()
    == @elapsed.micros()

  @unsaved + @saved_locally + @saved_durably
}

// The work that this interruption would destroy if it came now.
pub fn Ledger.at_risk(self, interruption: Interruption) -> Duration {
  match interruption {
    :crash => @unsaved
    :machine_loss => @unsaved + @saved_locally
    :total_loss => @useful()
  }
}

pub fn Ledger.refusal(self, event: Event) -> Refusal? {
  if event.duration() < 0s { return :negative_time }
  if event.duration() > longest - @elapsed { return :too_much_time }

  is_recovering = @recovering_from is not none
  match event {
    :worked(_) | :saved(_, _) | :save_unfinished(_, _) if is_recovering => :still_recovering
    :recovered(_) | :recovery_unfinished(_) if not is_recovering => :not_interrupted
    else => none
  }
}

pub fn Ledger.record(edit self, event: Event) fails Refusal {
  if @refusal(event) is some(reason) { fail reason }

  @elapsed += event.duration()
  match event {
    :worked(took) => @unsaved += took
    :saved(:local, took) => {
      @saving += took
      @saved_locally += replace(edit @unsaved, 0s)
    }
    :saved(:durable, took) => {
      @saving += took
      @saved_durably += replace(edit @unsaved, 0s) + replace(edit @saved_locally, 0s)
    }
    :save_unfinished(_, took) => @saving += took
    :interrupted(:crash) => {
      @lost += replace(edit @unsaved, 0s)
      if @recovering_from is none { @recovering_from = :crash }
    }
    :interrupted(:machine_loss) => {
      @lost += replace(edit @unsaved, 0s) + replace(edit @saved_locally, 0s)
      if @recovering_from != :total_loss { @recovering_from = :machine_loss }
    }
    :interrupted(:total_loss) => {
      @lost += replace(edit @unsaved, 0s) + replace(edit @saved_locally, 0s)
      @lost += replace(edit @saved_durably, 0s)
      @recovering_from = :total_loss
    }
    :recovered(took) => {
      @recovery += took
      @recovering_from = none
    }
    :recovery_unfinished(took) => @recovery += took
  }

  if event is :worked(took) {
    @untried += took
  } else {
    @untried = 0s
    @failed_save = if event is :save_unfinished(level, _) { level } else { none }
  }

  not_durable = @unsaved + @saved_locally
  @tried_durably = if event is :save_unfinished(:durable, _) {
    not_durable
  } else {
    min(@tried_durably, not_durable)
  }
}

// The surviving save that holds the most work, which is where a job has to start again. A save that
// added no work is passed over.
pub type RestartPoint = local_save | durable_save | beginning

pub fn Ledger.restart_point(self) -> RestartPoint {
  // proved.stet ties these totals to the saves that a job really has.
  claim match result {
    :local_save => @saved_locally > 0s
    :durable_save => @saved_locally == 0s and @saved_durably > 0s
    :beginning => @saved_locally == 0s and @saved_durably == 0s
  }

  if @saved_locally > 0s { return :local_save }
  if @saved_durably > 0s { :durable_save } else { :beginning }
}
