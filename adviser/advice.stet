// Tells a job whether to save, and when to stop.
part of checkpoint

// Says whether to stop now, with all work safe, and wait for the announced end. An interruption
// that comes while this is true is a planned stop, and isn't learned from as a failure.
pub fn Adviser.should_stop(self) -> Bool {
  claim result
    == (@is_near_after(0s) and @ledger.saved_durably == @ledger.useful() and @countdown.has_saved)

  // Without the need for a save, one bad estimate could stop every run before it began.
  @is_end_near() and @ledger.at_risk(:machine_loss) == 0s and @countdown.has_saved
}

// Says what to do at this safe point. Asking changes nothing, and the job may save when it likes.
pub fn Adviser.advise(self) -> Advice {
  spec not_durable = @ledger.unsaved + @ledger.saved_locally
  spec must_save =
    @ledger.unsaved >= @ceiling or not_durable >= @durable_ceiling or @is_at_deadline()

  claim if @ledger.unsaved >= @ceiling { result is :save(_) }
  claim if not_durable >= @durable_ceiling { result is :save(_) }
  claim if not_durable >= @durable_ceiling and @ledger.failed_save != :durable {
    result == :save(:durable)
  }

  // At the ceiling, a store that has just failed isn't asked again before the other one.
  claim if @ledger.unsaved >= @ceiling and @ledger.failed_save is some(level) {
    result != :save(level)
  }

  // A stalled job has no other way to get moving, so nothing that it says can put this save off.
  claim if @is_at_deadline() {
    result == :save(:durable) or (result == :save(:local) and @ledger.failed_save == :durable)
  }

  claim if result == :save(:local) { @ledger.unsaved > 0s }
  claim if result == :save(:durable) { not_durable > 0s }

  // Only a ceiling, a deadline or a notice can bring a save that would outlast the work left.
  claim if result is :save(level) and not @is_worth(level) { must_save or @time_left() is not none }

  // If the work fits in the time left and a durable save doesn't, no save gets in the work's way.
  claim if @fits_only_work() and result is :save(_) { must_save }

  // Apart from that, a notice changes the save that's due only by bringing the last one.
  spec otherwise = @spare(@planned_advice())
  spec replaced = if @is_worth(:durable) { @planned_advice() } else { otherwise }
  spec is_locals_turn = @ledger.unsaved >= @ceiling and @ledger.failed_save == :durable
  spec is_last_save = (@is_near_after(0s) and not_durable > 0s)
    or (replaced == :save(:local) and @is_near_after(@estimates().local_save))

  claim if @fits_only_work() {
    result == if must_save { otherwise } else { :keep_working }
  } else {
    result == if is_last_save and not is_locals_turn { :save(:durable) } else { otherwise }
  }

  planned = @planned_advice()
  advice = @spare(planned)

  // It's too late for the last save, so the job's best hope is to finish.
  if @is_racing_the_end() {
    return if @is_at_a_ceiling() or @is_running_out_of_time() { advice } else { :keep_working }
  }

  // A figure may be wrong, so it doesn't spare a last save that fits. But it can spare the local
  // save that the last one would have replaced, and then there's no need for either yet.
  instead_of = if advice == planned or @is_worth_making(:durable) { planned } else { advice }
  if @is_last_save_due(instead_of) { :save(:durable) } else { advice }
}

// Returns the advice, or what to do instead if it's for a save that would outlast the work left.
fn Adviser.spare(self, advice: Advice) -> Advice {
  spec is_spared = advice is :save(due) and not @is_worth(due)
  spec is_durable_needed = @ledger.unsaved + @ledger.saved_locally >= @durable_ceiling
  spec is_local_quicker = @estimates().local_save < @estimates().durable_save
  spec is_local_wanted = if @ledger.unsaved >= @ceiling {
    is_local_quicker and @ledger.failed_save != :local
  } else {
    advice == :save(:durable) and @is_worth(:local) and @ledger.untried >= @plan.interval
  }

  claim if not is_spared or is_durable_needed or @is_at_deadline() {
    result == advice
  } else if is_local_wanted {
    result == :save(:local)
  } else {
    result == if @ledger.unsaved >= @ceiling { advice } else { :keep_working }
  }

  :save(level) = advice else return advice
  if @is_worth_making(level) { return advice }

  // The runs so far have neither finished the job nor kept any of it, whatever the figure says.
  if @is_running_out_of_time() { return advice }

  // A figure may be wrong, so it doesn't lift a ceiling.
  if @is_at_a_ceiling() {
    return if @is_local_better_at_ceiling() { :save(:local) } else { advice }
  }

  // The durable save stays due, so without the interval every safe point would get a local one.
  is_local_due = @is_worth_making(:local) and @ledger.untried >= @plan.interval
  if is_local_due { :save(:local) } else { :keep_working }
}

fn Adviser.is_worth_making(self, level: Level) -> Bool {
  work_left = @work_left() else return true
  @experience.save_time(level, @guesses) <= work_left
}

fn Adviser.is_local_better_at_ceiling(self) -> Bool {
  @ledger.at_risk(:machine_loss) < @durable_ceiling
    and @ledger.failed_save != :local
    and @experience.save_time(:local, @guesses) < @experience.save_time(:durable, @guesses)
}

fn Adviser.is_racing_the_end(self) -> Bool {
  time_left = @time_left() else return false
  work_left = @work_left() else return false
  work_left <= time_left < @experience.save_time(:durable, @guesses)
}

fn Adviser.is_last_save_due(self, instead_of: Advice) -> Bool {
  if @countdown.notice is none or @ledger.at_risk(:machine_loss) == 0s { return false }

  // The durable store may be down, and then only a local save can meet the ceiling.
  if @ledger.unsaved >= @ceiling and @ledger.failed_save == :durable { return false }

  @is_end_near()
    or (instead_of == :save(:local)
      and @is_end_near(after: @experience.save_time(:local, @guesses)))
}

// Whether one more step could leave too little time for a durable save.
fn Adviser.is_end_near(self, after: Duration = 0s) -> Bool {
  notice = @countdown.notice else return false
  durable_save = @experience.save_time(:durable, @guesses)

  // This is in microseconds because a sum of Durations could be clamped.
  notice.time_left.micros() - after.micros() < notice.margin.micros() + durable_save.micros()
}

// The save that's due, before a figure spares it or a notice brings the last one.
fn Adviser.planned_advice(self) -> Advice {
  is_time_to_save = @is_at_a_ceiling()
    or @ledger.untried >= @plan.interval
    or @is_a_store_overdue()
    or @is_running_out_of_time()
    or @is_time_for_trial()

  if is_time_to_save { :save(@next_level()) } else { :keep_working }
}

// This looks at no estimate, so no run of good luck can put it off.
fn Adviser.is_at_a_ceiling(self) -> Bool {
  @ledger.at_risk(:crash) >= @ceiling or @ledger.at_risk(:machine_loss) >= @durable_ceiling
}

// Any save restarts the interval. So if the job keeps making its own in one store, whether or not
// they finish, only this gets the other store its turn.
fn Adviser.is_a_store_overdue(self) -> Bool {
  untried_durably = @ledger.at_risk(:machine_loss) - @ledger.tried_durably
  if untried_durably >= @plan.durable_interval + @plan.interval / 2 { return true }

  match @ledger.failed_save {
    none => false
    some(:local) => min(@ledger.unsaved, untried_durably) >= @plan.fallback_interval
    some(:durable) => @ledger.unsaved >= @plan.interval * 2
  }
}

fn Adviser.is_running_out_of_time(self) -> Bool {
  @experience.is_past_deadline() and @ledger.at_risk(:machine_loss) > 0s
}

// A trial stays due until it's made, so it waits while a figure would spare it or the last save
// would replace it. Otherwise it would shut out durable saves, or bring one at every safe point.
fn Adviser.is_time_for_trial(self) -> Bool {
  @experience.is_trial_due(@guesses)
    and @ledger.unsaved > 0s
    and @ledger.at_risk(:machine_loss) < @durable_ceiling
    and @is_worth_making(:local)
    and not @is_end_near(after: @experience.save_time(:local, @guesses))
}

fn Adviser.next_level(self) -> Level {
  // One broken store mustn't leave the job with no saves at all, so the other gets a turn.
  if @ledger.failed_save == :durable and @ledger.unsaved > 0s { return :local }
  if @ledger.failed_save == :local and @ledger.unsaved >= @plan.fallback_interval {
    return :durable
  }

  if @is_running_out_of_time() { return :durable }
  if @is_time_for_trial() { return :local }

  // The durable save takes the place of whichever save is nearest to its planned time.
  due = min(@plan.durable_interval - @plan.interval / 2, @durable_ceiling)
  if @ledger.at_risk(:machine_loss) >= due { :durable } else { :local }
}
