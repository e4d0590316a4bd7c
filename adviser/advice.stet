// Tells a job whether to save, and when to stop. `advise` ranks the rules, and the functions below
// it give the details of each, in the same order.
part of checkpoint

// Says what to do at this safe point. Asking changes nothing, and the job may save when it likes.
pub fn Adviser.advise(self) -> Advice {
  spec not_durable = @ledger.unsaved + @ledger.saved_locally
  spec must_save =
    @ledger.unsaved >= @ceiling or not_durable >= @durable_ceiling or @needs_deadline_save()

  claim if @ledger.unsaved >= @ceiling { result is :save(_) }
  claim if not_durable >= @durable_ceiling { result is :save(_) }
  claim if not_durable >= @durable_ceiling and @ledger.failed_save != :durable {
    result == :save(:durable)
  }

  // At the ceiling, a store that has just failed isn't asked again before the other one.
  claim if @ledger.unsaved >= @ceiling and @ledger.failed_save is some(level) {
    result != :save(level)
  }

  claim if @needs_deadline_save() {
    result == :save(:durable) or (result == :save(:local) and @ledger.failed_save == :durable)
  }

  claim if result == :save(:local) { @ledger.unsaved > 0s }
  claim if result == :save(:durable) { not_durable > 0s }

  // Only a ceiling, a deadline or a notice can bring a save that would outlast the work left.
  claim if result is :save(level) and not @is_worth(level) { must_save or @time_left() is not none }

  // This is exactly what a figure and a notice do to the save that's due.
  claim if @fits_only_work() {
    result == if must_save { @advice_after_sparing() } else { :keep_working }
  } else {
    result == if @gets_last_save() { :save(:durable) } else { @advice_after_sparing() }
  }

  // The first rule that applies decides.

  // 1. A run's deadline. A stalled job has no other way to get moving, so nothing can put this off.
  if @is_at_deadline() { return @required_save(@level_at_deadline()) }

  // 2. A ceiling. Nothing can put this off either, but a trial or a figure may make it local.
  if @is_at_a_ceiling() { return @required_save(@level_at_ceiling()) }

  // 3. Racing the end. It's too late for the last save, so the job's best hope is to finish.
  if @is_racing_the_end() { return :keep_working }

  // 4. The last save before an announced end. A figure may be wrong, so it doesn't spare this.
  if @is_last_save_due() { return :save(:durable) }

  // 5. A trial of local saves, if the figure and the notice leave room for it.
  if @is_time_for_trial() { return :save(:local) }

  // 6. The plan, whose save a figure may spare.
  if @is_planned_save_due() { @planned_save() } else { :keep_working }
}

// Says whether to stop now, with all work safe, and wait for the announced end. An interruption
// that comes while this is true is a planned stop, and isn't learned from as a failure.
pub fn Adviser.should_stop(self) -> Bool {
  claim result
    == (@is_near_after(0s) and @ledger.saved_durably == @ledger.useful() and @countdown.has_saved)

  // Without the need for a save, one bad estimate could stop every run before it began.
  @is_end_near() and @ledger.at_risk(:machine_loss) == 0s and @countdown.has_saved
}

fn Adviser.is_at_deadline(self) -> Bool {
  @experience.is_at_deadline() and @ledger.at_risk(:machine_loss) > 0s
}

fn Adviser.level_at_deadline(self) -> Level {
  if @is_local_stores_turn() { :local } else { :durable }
}

// This looks at no estimate, so no run of good luck can put it off.
fn Adviser.is_at_a_ceiling(self) -> Bool {
  @ledger.at_risk(:crash) >= @ceiling or @ledger.at_risk(:machine_loss) >= @durable_ceiling
}

fn Adviser.level_at_ceiling(self) -> Level {
  can_local_meet_it =
    @ledger.at_risk(:machine_loss) < @durable_ceiling and @ledger.failed_save != :local

  if can_local_meet_it and (@is_time_for_trial() or @does_figure_favor_local()) { return :local }
  @planned_level()
}

fn Adviser.does_figure_favor_local(self) -> Bool {
  not @is_worth_making(:durable) and @save_time(:local) < @save_time(:durable)
}

// The save for a deadline or a ceiling, which is of this level unless the last save replaces it.
fn Adviser.required_save(self, level: Level) -> Advice {
  // There's no time for a last save, so the notice is ignored.
  if @is_racing_the_end() { return :save(level) }

  // The durable store may be down, and then only a local save can meet the ceiling.
  if @ledger.unsaved >= @ceiling and @ledger.failed_save == :durable { return :save(level) }

  :save(if @is_last_save_due() { :durable } else { @level_that_fits_notice(level) })
}

fn Adviser.is_racing_the_end(self) -> Bool {
  time_left = @time_left() else return false
  work_left = @work_left() else return false
  work_left <= time_left < @save_time(:durable)
}

fn Adviser.is_last_save_due(self) -> Bool { @is_end_near() and @ledger.at_risk(:machine_loss) > 0s }

// A local save after which the end would be near gives way to the last save.
fn Adviser.level_that_fits_notice(self, level: Level) -> Level {
  if level == :local and @has_time_for_local_save() { :local } else { :durable }
}

fn Adviser.has_time_for_local_save(self) -> Bool {
  @countdown.notice is none or not @is_end_near(after: @save_time(:local))
}

// Whether one more step could leave too little time for a durable save.
fn Adviser.is_end_near(self, after: Duration = 0s) -> Bool {
  notice = @countdown.notice else return false

  // This is in microseconds because a sum of Durations could be clamped.
  notice.time_left.micros() - after.micros()
    < notice.margin.micros() + @save_time(:durable).micros()
}

// A trial stays due until it's made, so it waits while a figure would spare it or the last save
// would replace it. Otherwise it would shut out durable saves, or bring one at every safe point.
fn Adviser.is_time_for_trial(self) -> Bool {
  @experience.is_trial_due(@guesses)
    and @ledger.unsaved > 0s
    and @is_worth_making(:local)
    and @has_time_for_local_save()
}

fn Adviser.is_planned_save_due(self) -> Bool {
  @ledger.untried >= @plan.interval or @is_a_store_overdue()
}

// Any save restarts the interval. So if the job keeps making its own in one store, whether or not
// they finish, only this gets the other store its turn.
fn Adviser.is_a_store_overdue(self) -> Bool {
  untried_durably = @ledger.at_risk(:machine_loss) - @ledger.tried_durably
  if untried_durably >= @plan.durable_interval + @plan.interval / 2 { return true }

  match @ledger.failed_save {
    none => false
    some(:local) => min(@ledger.unsaved, untried_durably) >= @plan.fallback_interval
    some(:durable) => @ledger.unsaved >= @plan.interval * 2
  }
}

// The save that the plan has made due, or what to do instead if it would outlast the work left.
fn Adviser.planned_save(self) -> Advice {
  planned = @planned_level()

  // If the last save replaces a local one, it's enough that either of them is worth making.
  level = @level_that_fits_notice(planned)
  if @is_worth_making(planned) or (level != planned and @is_worth_making(level)) {
    return :save(level)
  }

  // A local save stands in for a durable one that's spared. That one stays due, so without the
  // interval every safe point would get a local one.
  is_local_due = @ledger.untried >= @plan.interval and @is_worth_making(:local)
  if is_local_due { :save(@level_that_fits_notice(:local)) } else { :keep_working }
}

fn Adviser.planned_level(self) -> Level {
  if @is_local_stores_turn() { return :local }
  if @is_durable_stores_turn() { return :durable }

  // The durable save takes the place of whichever save is nearest to its planned time.
  due = min(@plan.durable_interval - @plan.interval / 2, @durable_ceiling)
  if @ledger.at_risk(:machine_loss) >= due { :durable } else { :local }
}

// One broken store mustn't leave the job with no saves at all, so the other gets a turn.
fn Adviser.is_local_stores_turn(self) -> Bool {
  @ledger.failed_save == :durable and @ledger.unsaved > 0s
}

fn Adviser.is_durable_stores_turn(self) -> Bool {
  @ledger.failed_save == :local and @ledger.unsaved >= @plan.fallback_interval
}

fn Adviser.is_worth_making(self, level: Level) -> Bool {
  work_left = @work_left() else return true
  @save_time(level) <= work_left
}

fn Adviser.save_time(self, level: Level) -> Duration { @experience.save_time(level, @guesses) }
