// The adviser's claims are written in terms of these definitions, which are never compiled. They
// restate the rules apart from the code, so that one slip can't change both.
part of checkpoint

spec fn makes_sense(before: Ledger, event: Event) -> Bool {
  is_running = before.recovering_from is none
  match event {
    :worked(took) | :saved(_, took) | :save_unfinished(_, took) => is_running and fits(before, took)
    :recovered(took) | :recovery_unfinished(took) => not is_running and fits(before, took)
    :interrupted(_) => true
  }
}

spec fn fits(before: Ledger, took: Duration) -> Bool {
  took >= 0s and before.elapsed.micros() + took.micros() <= 1 << 60
}

// Says what an event does to each total, and so also which totals it leaves alone.
spec fn is_booked(before: Ledger, event: Event, after: Ledger) -> Bool {
  work = if event is :worked(took) { took } else { 0s }
  saving = if event is :saved(_, took) | :save_unfinished(_, took) { took } else { 0s }
  recovery = if event is :recovered(took) | :recovery_unfinished(took) { took } else { 0s }
  not_durable = before.unsaved + before.saved_locally

  // What's unsaved, saved locally and saved durably afterward, and what has just been lost.
  (unsaved, local, durable, lost) = match event {
    :saved(:local, _) => (0s, not_durable, before.saved_durably, 0s)
    :saved(:durable, _) => (0s, 0s, before.saved_durably + not_durable, 0s)
    :interrupted(:crash) => (0s, before.saved_locally, before.saved_durably, before.unsaved)
    :interrupted(:machine_loss) => (0s, 0s, before.saved_durably, not_durable)
    :interrupted(:total_loss) => (0s, 0s, 0s, before.saved_durably + not_durable)
    else => (before.unsaved + work, before.saved_locally, before.saved_durably, 0s)
  }

  failed_save = match event {
    :save_unfinished(level, _) => some(level)
    :worked(_) => before.failed_save
    else => none
  }

  after.elapsed.micros() == before.elapsed.micros() + (work + saving + recovery).micros()
    and after.saving == before.saving + saving
    and after.recovery == before.recovery + recovery
    and after.lost == before.lost + lost
    and (after.unsaved, after.saved_locally, after.saved_durably) == (unsaved, local, durable)
    and after.failed_save == failed_save
    and (after.recovering_from is not none) == (event is :interrupted(_) | :recovery_unfinished(_))
}

spec fn is_only_notice_changed(before: Adviser, notice: Notice?, after: Adviser) -> Bool {
  identical(after, Adviser { ..before, countdown: Countdown { ..before.countdown, notice } })
}

// Says what an event does to the notice, and to the save that a run needs before it can stop.
spec fn is_counted_down(before: Adviser, event: Event, after: Adviser) -> Bool {
  took = after.ledger.elapsed - before.ledger.elapsed
  ends_notice = event is :interrupted(kind) and (kind != :crash or before.should_stop())
  notice = if before.countdown.notice is some(given)
      and took <= given.time_left
      and not ends_notice {
    some(Notice { ..given, time_left: given.time_left - took })
  } else {
    none
  }

  has_saved = match event {
    :saved(_, _) => true
    :recovered(_) => false
    else => before.countdown.has_saved
  }

  after.countdown == Countdown { notice, has_saved }
}

internal spec fn Adviser.has_notice(self, time_left: Duration, margin: Duration) -> Bool {
  @countdown.notice is some(notice) and notice.time_left == time_left and notice.margin == margin
}

// The figure plus the useful work, as they were when it was given, in microseconds.
internal spec fn Adviser.goal(self) -> Int? {
  given = try @figure
  given.work_left.micros() + given.useful.micros()
}

spec fn keeps_goal_until_passed(before: Adviser, after: Adviser) -> Bool {
  stands = before.goal() is some(goal) and after.ledger.useful().micros() <= goal
  after.figure == if stands { before.figure } else { none }
}

spec fn Adviser.needs_deadline_save(self) -> Bool {
  @experience.is_at_deadline() and @ledger.unsaved + @ledger.saved_locally > 0s
}

spec fn Adviser.is_near_after(self, wait: Duration) -> Bool {
  @countdown.notice is some(notice)
    and notice.time_left.micros() - wait.micros()
      < notice.margin.micros() + @estimates().durable_save.micros()
}

spec fn Adviser.fits_only_work(self) -> Bool {
  @work_left() is some(work)
    and @countdown.notice is some(notice)
    and work <= notice.time_left < @estimates().durable_save
}

spec fn Adviser.is_worth(self, level: Level) -> Bool {
  estimate = if level == :local { @estimates().local_save } else { @estimates().durable_save }
  if @work_left() is some(left) { estimate <= left } else { true }
}

// The save that's due, before a figure spares it or a notice brings the last one. This takes the
// code's word for when a trial or the plan calls for a save, and for the plan's level.
spec fn Adviser.due_save(self) -> Advice {
  is_at_ceiling = @ledger.unsaved >= @ceiling
  is_durable_needed = @ledger.unsaved + @ledger.saved_locally >= @durable_ceiling
  is_local_ruled_out = is_durable_needed or (is_at_ceiling and @ledger.failed_save == :local)

  if @needs_deadline_save() {
    :save(if @ledger.failed_save == :durable and @ledger.unsaved > 0s { :local } else { :durable })
  } else if @is_time_for_trial() and not is_local_ruled_out {
    :save(:local)
  } else if is_at_ceiling or is_durable_needed or @is_planned_save_due() {
    :save(@planned_level())
  } else {
    :keep_working
  }
}

// The save that's due, or what to do instead if it would outlast the work left.
spec fn Adviser.advice_after_sparing(self) -> Advice {
  due = @due_save()
  is_spared = due is :save(level) and not @is_worth(level)
  is_durable_needed = @ledger.unsaved + @ledger.saved_locally >= @durable_ceiling
  is_local_quicker = @estimates().local_save < @estimates().durable_save
  is_local_wanted = if @ledger.unsaved >= @ceiling {
    is_local_quicker and @ledger.failed_save != :local
  } else {
    due == :save(:durable) and @is_worth(:local) and @ledger.untried >= @plan.interval
  }

  if not is_spared or is_durable_needed or @needs_deadline_save() {
    due
  } else if is_local_wanted {
    :save(:local)
  } else if @ledger.unsaved >= @ceiling {
    due
  } else {
    :keep_working
  }
}

// Whether the notice brings the last save, if the job isn't racing the end.
spec fn Adviser.gets_last_save(self) -> Bool {
  replaced = if @is_worth(:durable) { @due_save() } else { @advice_after_sparing() }
  is_wanted = (@is_near_after(0s) and @ledger.unsaved + @ledger.saved_locally > 0s)
    or (replaced == :save(:local) and @is_near_after(@estimates().local_save))

  is_wanted and not (@ledger.unsaved >= @ceiling and @ledger.failed_save == :durable)
}
