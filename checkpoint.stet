// Tells a long computation when saving is worthwhile, and accounts for where its time has gone.
//
// The job reports what happens to it, and asks for advice at each safe point. The adviser reads no
// clock and touches no file, so the same reports always get the same advice.

pub module

must only panic explicitly

import bytes { Bytes }
import crc
import ./core/events
import ./core/experience { Experience }
import ./core/figure { Figure }
import ./core/ledger
import ./core/notice { Countdown, Notice }
import ./core/planner { best_plan }

pub type Event = events.Event
pub type Level = events.Level
pub type Interruption = events.Interruption
pub type Refusal = events.Refusal
pub type Ledger = ledger.Ledger
pub type RestartPoint = ledger.RestartPoint
pub type Estimates = experience.Estimates
pub type Plan = planner.Plan
pub type Interval = planner.Interval

pub type Advice = keep_working | save(Level)

pub data Settings {
  // When this much work has no save of either kind, the next safe point gets one.
  ceiling: Duration,
  // The same for work that has no durable save. If it's none, `ceiling` applies to that too.
  durable_ceiling: Duration? = none,
  // What to assume about each thing until it has been measured.
  guesses: Estimates = Estimates {},
}

pub type BadSettings = ceiling_not_positive | negative_guess

pub BadSettings is Shown {
  fn text(self) -> Text {
    match self {
      :ceiling_not_positive => "a ceiling must be more than 0s"
      :negative_guess => "a guess can't be negative"
    }
  }
}

pub type Adviser {
  pub readonly ceiling: Duration,
  pub readonly durable_ceiling: Duration,
  pub readonly ledger: Ledger,
  // The best schedule for the estimates, as of the last report that wasn't just work.
  pub readonly plan: Plan,
  guesses: Estimates,
  experience: Experience,
  countdown: Countdown,
  figure: Figure?,
}
  claim @ceiling > 0s and @durable_ceiling > 0s
  claim @plan.fallback_interval <= @ceiling

pub fn Adviser.new(settings: Settings) -> Adviser fails BadSettings {
  claim succeeds
    == (settings.ceiling > 0s
      and (settings.durable_ceiling else settings.ceiling) > 0s
      and not settings.guesses.has_negative())

  claim if succeeds {
    result.ledger.elapsed == 0s
      and result.ledger.recovering_from is none
      and result.time_left() is none
      and result.work_left() is none
      and result.ceiling == settings.ceiling
      and result.durable_ceiling == (settings.durable_ceiling else settings.ceiling)
  }

  ceiling = settings.ceiling
  durable_ceiling = settings.durable_ceiling else ceiling
  if ceiling <= 0s or durable_ceiling <= 0s { fail :ceiling_not_positive }
  if settings.guesses.has_negative() { fail :negative_guess }

  Adviser {
    ceiling,
    durable_ceiling,
    ledger: Ledger.new(),
    plan: best_plan(settings.guesses, ceiling, durable_ceiling),
    guesses: settings.guesses,
    experience: Experience.new(),
    countdown: Countdown {},
    figure: none,
  }
}

// Tells the adviser what has just happened.
pub fn Adviser.report(edit self, event: Event) fails Refusal {
  claim fails == not makes_sense(old @ledger, event)
  claim if fails { identical(self, old self) } else { is_booked(old @ledger, event, @ledger) }
  claim @ceiling == old @ceiling and @durable_ceiling == old @durable_ceiling
  claim if succeeds { is_counted_down(old self, event, self) }
  claim if succeeds { keeps_goal_until_passed(old self, self) }

  before = @ledger
  is_planned_stop = event is :interrupted(_) and @should_stop()
  @ledger.record(event)
  @experience.learn(event, before, @guesses, is_planned_stop)
  @countdown.record(event, is_planned_stop)

  // A figure that has lapsed is dropped, or lost work would bring it back.
  if @figure is not none and @work_left() is none { @figure = none }

  // Work may be reported millions of times, and only shows that things are calmer than was thought.
  // That can wait for the next save.
  if event is not :worked(_) { @replan() }
}

fn Adviser.replan(edit self) { @plan = best_plan(@estimates(), @ceiling, @durable_ceiling) }

// What the adviser has learned so far.
pub fn Adviser.estimates(self) -> Estimates { @experience.estimates(@guesses) }

pub type BadNotice = negative_time | still_recovering

pub BadNotice is Shown {
  fn text(self) -> Text {
    match self {
      :negative_time => "a notice's time left and margin can't be negative"
      :still_recovering => "the job can't give notice until its recovery has been reported"
    }
  }
}

// Says that the machine will go in `time_left`, counted from the latest report, and replaces any
// earlier notice. The margin is the job's longest step, plus any slack for a slow save.
pub fn Adviser.give_notice(edit self, time_left: Duration, margin: Duration) fails BadNotice {
  claim fails == (time_left < 0s or margin < 0s or old @ledger.recovering_from is not none)
  claim if fails { identical(self, old self) }
  claim if succeeds {
    is_only_notice_changed(old self, Notice { time_left, margin }, self)
  }

  if time_left < 0s or margin < 0s { fail :negative_time }
  if @ledger.recovering_from is not none { fail :still_recovering }
  @countdown.notice = Notice { time_left, margin }
}

pub fn Adviser.withdraw_notice(edit self) {
  claim is_only_notice_changed(old self, none, self)

  @countdown.notice = none
}

// This is none if no notice stands.
pub fn Adviser.time_left(self) -> Duration? { @countdown.notice?.time_left }

pub data NegativeWorkLeft {}

pub NegativeWorkLeft is Shown {
  fn text(self) -> Text { "the work left can't be negative" }
}

// Says how much work the job still has to do, counted from the latest report, and replaces any
// earlier figure.
pub fn Adviser.set_work_left(edit self, work_left: Duration) fails NegativeWorkLeft {
  claim fails == (work_left < 0s)
  claim if fails { identical(self, old self) } else { @work_left() == work_left }
  claim if succeeds { @goal() == work_left.micros() + @ledger.useful().micros() }
  claim identical(self, Adviser { ..old self, figure: @figure })

  if work_left < 0s { fail NegativeWorkLeft {} }
  @figure = Figure { work_left, useful: @ledger.useful() }
}

pub fn Adviser.withdraw_work_left(edit self) {
  claim identical(self, Adviser { ..old self, figure: none })

  @figure = none
}

// This is none if no figure stands.
pub fn Adviser.work_left(self) -> Duration? {
  spec useful = @ledger.useful().micros()

  claim (result is not none) == (@goal() is some(goal) and goal >= useful)
  claim if result is some(left) and @goal() is some(goal) {
    left.micros() == min(goal - useful, 1 << 60)
  }

  (try @figure).left_at(@ledger.useful())
}

// Says whether to stop now, with all work safe, and wait for the announced end. An interruption
// that comes while this is true is a planned stop, and isn't learned from as a failure.
pub fn Adviser.should_stop(self) -> Bool {
  claim result
    == (@is_near_after(0s) and @ledger.saved_durably == @ledger.useful() and @countdown.has_saved)

  // Without the need for a save, one bad estimate could stop every run before it began.
  @is_end_near() and @ledger.at_risk(:machine_loss) == 0s and @countdown.has_saved
}

// Says what to do at this safe point. Asking changes nothing, and the job may save when it likes.
pub fn Adviser.advise(self) -> Advice {
  spec not_durable = @ledger.unsaved + @ledger.saved_locally
  spec must_save =
    @ledger.unsaved >= @ceiling or not_durable >= @durable_ceiling or @is_at_deadline()

  claim if @ledger.unsaved >= @ceiling { result is :save(_) }
  claim if not_durable >= @durable_ceiling { result is :save(_) }
  claim if not_durable >= @durable_ceiling and @ledger.failed_save != :durable {
    result == :save(:durable)
  }

  // At the ceiling, a store that has just failed isn't asked again before the other one.
  claim if @ledger.unsaved >= @ceiling and @ledger.failed_save is some(level) {
    result != :save(level)
  }

  // A stalled job has no other way to get moving, so nothing that it says can put this save off.
  claim if @is_at_deadline() {
    result == :save(:durable) or (result == :save(:local) and @ledger.failed_save == :durable)
  }

  claim if result == :save(:local) { @ledger.unsaved > 0s }
  claim if result == :save(:durable) { not_durable > 0s }

  // Only a ceiling, a deadline or a notice can bring a save that would outlast the work left.
  claim if result is :save(level) and not @is_worth(level) { must_save or @time_left() is not none }

  // If the work fits in the time left and a durable save doesn't, no save gets in the work's way.
  claim if @fits_only_work() and result is :save(_) { must_save }

  // Apart from that, a notice changes the save that's due only by bringing the last one.
  spec otherwise = @spare(@planned_advice())
  spec replaced = if @is_worth(:durable) { @planned_advice() } else { otherwise }
  spec is_locals_turn = @ledger.unsaved >= @ceiling and @ledger.failed_save == :durable
  spec is_last_save = (@is_near_after(0s) and not_durable > 0s)
    or (replaced == :save(:local) and @is_near_after(@estimates().local_save))

  claim if @fits_only_work() {
    result == if must_save { otherwise } else { :keep_working }
  } else {
    result == if is_last_save and not is_locals_turn { :save(:durable) } else { otherwise }
  }

  planned = @planned_advice()
  advice = @spare(planned)

  // It's too late for the last save, so the job's best hope is to finish.
  if @is_racing_the_end() {
    return if @is_at_a_ceiling() or @is_running_out_of_time() { advice } else { :keep_working }
  }

  // A figure may be wrong, so it doesn't spare a last save that fits. But it can spare the local
  // save that the last one would have replaced, and then there's no need for either yet.
  instead_of = if advice == planned or @is_worth_making(:durable) { planned } else { advice }
  if @is_last_save_due(instead_of) { :save(:durable) } else { advice }
}

// Returns the advice, or what to do instead if it's for a save that would outlast the work left.
fn Adviser.spare(self, advice: Advice) -> Advice {
  spec is_spared = advice is :save(due) and not @is_worth(due)
  spec is_durable_needed = @ledger.unsaved + @ledger.saved_locally >= @durable_ceiling
  spec is_local_quicker = @estimates().local_save < @estimates().durable_save
  spec is_local_wanted = if @ledger.unsaved >= @ceiling {
    is_local_quicker and @ledger.failed_save != :local
  } else {
    advice == :save(:durable) and @is_worth(:local) and @ledger.untried >= @plan.interval
  }

  claim if not is_spared or is_durable_needed or @is_at_deadline() {
    result == advice
  } else if is_local_wanted {
    result == :save(:local)
  } else {
    result == if @ledger.unsaved >= @ceiling { advice } else { :keep_working }
  }

  :save(level) = advice else return advice
  if @is_worth_making(level) { return advice }

  // The runs so far have neither finished the job nor kept any of it, whatever the figure says.
  if @is_running_out_of_time() { return advice }

  // A figure may be wrong, so it doesn't lift a ceiling.
  if @is_at_a_ceiling() {
    return if @is_local_better_at_ceiling() { :save(:local) } else { advice }
  }

  // The durable save stays due, so without the interval every safe point would get a local one.
  is_local_due = @is_worth_making(:local) and @ledger.untried >= @plan.interval
  if is_local_due { :save(:local) } else { :keep_working }
}

fn Adviser.is_worth_making(self, level: Level) -> Bool {
  work_left = @work_left() else return true
  @experience.save_time(level, @guesses) <= work_left
}

fn Adviser.is_local_better_at_ceiling(self) -> Bool {
  @ledger.at_risk(:machine_loss) < @durable_ceiling
    and @ledger.failed_save != :local
    and @experience.save_time(:local, @guesses) < @experience.save_time(:durable, @guesses)
}

fn Adviser.is_racing_the_end(self) -> Bool {
  time_left = @time_left() else return false
  work_left = @work_left() else return false
  work_left <= time_left < @experience.save_time(:durable, @guesses)
}

fn Adviser.is_last_save_due(self, instead_of: Advice) -> Bool {
  if @countdown.notice is none or @ledger.at_risk(:machine_loss) == 0s { return false }

  // The durable store may be down, and then only a local save can meet the ceiling.
  if @ledger.unsaved >= @ceiling and @ledger.failed_save == :durable { return false }

  @is_end_near()
    or (instead_of == :save(:local)
      and @is_end_near(after: @experience.save_time(:local, @guesses)))
}

// Whether one more step could leave too little time for a durable save.
fn Adviser.is_end_near(self, after: Duration = 0s) -> Bool {
  notice = @countdown.notice else return false
  durable_save = @experience.save_time(:durable, @guesses)

  // This is in microseconds because a sum of Durations could be clamped.
  notice.time_left.micros() - after.micros() < notice.margin.micros() + durable_save.micros()
}

// The save that's due, before a figure spares it or a notice brings the last one.
fn Adviser.planned_advice(self) -> Advice {
  is_time_to_save = @is_at_a_ceiling()
    or @ledger.untried >= @plan.interval
    or @is_a_store_overdue()
    or @is_running_out_of_time()
    or @is_time_for_trial()

  if is_time_to_save { :save(@next_level()) } else { :keep_working }
}

// This looks at no estimate, so no run of good luck can put it off.
fn Adviser.is_at_a_ceiling(self) -> Bool {
  @ledger.at_risk(:crash) >= @ceiling or @ledger.at_risk(:machine_loss) >= @durable_ceiling
}

// Any save restarts the interval. So if the job keeps making its own in one store, whether or not
// they finish, only this gets the other store its turn.
fn Adviser.is_a_store_overdue(self) -> Bool {
  untried_durably = @ledger.at_risk(:machine_loss) - @ledger.tried_durably
  if untried_durably >= @plan.durable_interval + @plan.interval / 2 { return true }

  match @ledger.failed_save {
    none => false
    some(:local) => min(@ledger.unsaved, untried_durably) >= @plan.fallback_interval
    some(:durable) => @ledger.unsaved >= @plan.interval * 2
  }
}

fn Adviser.is_running_out_of_time(self) -> Bool {
  @experience.is_past_deadline() and @ledger.at_risk(:machine_loss) > 0s
}

// A trial stays due until it's made, so it waits while a figure would spare it or the last save
// would replace it. Otherwise it would shut out durable saves, or bring one at every safe point.
fn Adviser.is_time_for_trial(self) -> Bool {
  @experience.is_trial_due(@guesses)
    and @ledger.unsaved > 0s
    and @ledger.at_risk(:machine_loss) < @durable_ceiling
    and @is_worth_making(:local)
    and not @is_end_near(after: @experience.save_time(:local, @guesses))
}

fn Adviser.next_level(self) -> Level {
  // One broken store mustn't leave the job with no saves at all, so the other gets a turn.
  if @ledger.failed_save == :durable and @ledger.unsaved > 0s { return :local }
  if @ledger.failed_save == :local and @ledger.unsaved >= @plan.fallback_interval {
    return :durable
  }

  if @is_running_out_of_time() { return :durable }
  if @is_time_for_trial() { return :local }

  // The durable save takes the place of whichever save is nearest to its planned time.
  due = min(@plan.durable_interval - @plan.interval / 2, @durable_ceiling)
  if @ledger.at_risk(:machine_loss) >= due { :durable } else { :local }
}

// Settings are left out, so that a job that's restarted with a lower ceiling gets that ceiling.
data History {
  ledger: Ledger,
  experience: Experience,
  countdown: Countdown = Countdown {},
  figure: Figure? = none,
}

History is Bytes { is_saved = true }

pub data DamagedSnapshot {}

pub DamagedSnapshot is Shown {
  fn text(self) -> Text { "the adviser's snapshot is damaged, or isn't a snapshot" }
}

// Returns all that the adviser has been told, in under a kilobyte, so that it can outlive its job.
pub fn Adviser.snapshot(self) -> List<u8> {
  // With any good settings, it's accepted, and brings back all but the settings and the plan.
  claim every settings: Settings {
    if Adviser.new(settings) returns _ {
      restored = Adviser.restore(settings, result)
      restored.ledger == @ledger
        and restored.experience == @experience
        and restored.countdown == @countdown
        and restored.figure == @figure
    }
  }

  var out = bytes.encode(History {
    ledger: @ledger,
    experience: @experience,
    countdown: @countdown,
    figure: @figure,
  })

  out.put_le32(crc.crc32(0, out))
  out
}

// Returns an adviser that carries on from a snapshot. If the job was interrupted since, report that
// next.
pub fn Adviser.restore(settings: Settings, snapshot: [u8]) -> Adviser
    fails BadSettings | DamagedSnapshot {
  claim if succeeds {
    result.ceiling == settings.ceiling
      and result.durable_ceiling == (settings.durable_ceiling else settings.ceiling)
      and result.guesses == settings.guesses
      and identical(
        result.plan,
        best_plan(result.estimates(), result.ceiling, result.durable_ceiling),
      )
  }

  var adviser = Adviser.new(settings)
  history = read_history(snapshot) else fail DamagedSnapshot {}
  adviser.ledger = history.ledger
  adviser.experience = history.experience
  adviser.countdown = history.countdown
  adviser.figure = history.figure
  adviser.replan()
  adviser
}

fn read_history(snapshot: [u8]) -> History? {
  body = try snapshot.slice(0, snapshot.size - 4)
  if snapshot.le32(body.size) != crc.crc32(0, body) { return none }
  bytes.try_decode<History>(body)
}

// The claims above are written in terms of these definitions, which are never compiled.

spec fn makes_sense(before: Ledger, event: Event) -> Bool {
  is_running = before.recovering_from is none
  match event {
    :worked(took) | :saved(_, took) | :save_unfinished(_, took) => is_running and fits(before, took)
    :recovered(took) | :recovery_unfinished(took) => not is_running and fits(before, took)
    :interrupted(_) => true
  }
}

spec fn fits(before: Ledger, took: Duration) -> Bool {
  took >= 0s and before.elapsed.micros() + took.micros() <= 1 << 60
}

// Says what an event does to each total, and so also which totals it leaves alone.
spec fn is_booked(before: Ledger, event: Event, after: Ledger) -> Bool {
  work = if event is :worked(took) { took } else { 0s }
  saving = if event is :saved(_, took) | :save_unfinished(_, took) { took } else { 0s }
  recovery = if event is :recovered(took) | :recovery_unfinished(took) { took } else { 0s }
  not_durable = before.unsaved + before.saved_locally

  // What's unsaved, saved locally and saved durably afterward, and what has just been lost.
  (unsaved, local, durable, lost) = match event {
    :saved(:local, _) => (0s, not_durable, before.saved_durably, 0s)
    :saved(:durable, _) => (0s, 0s, before.saved_durably + not_durable, 0s)
    :interrupted(:crash) => (0s, before.saved_locally, before.saved_durably, before.unsaved)
    :interrupted(:machine_loss) => (0s, 0s, before.saved_durably, not_durable)
    :interrupted(:total_loss) => (0s, 0s, 0s, before.saved_durably + not_durable)
    else => (before.unsaved + work, before.saved_locally, before.saved_durably, 0s)
  }

  failed_save = match event {
    :save_unfinished(level, _) => some(level)
    :worked(_) => before.failed_save
    else => none
  }

  after.elapsed.micros() == before.elapsed.micros() + (work + saving + recovery).micros()
    and after.saving == before.saving + saving
    and after.recovery == before.recovery + recovery
    and after.lost == before.lost + lost
    and (after.unsaved, after.saved_locally, after.saved_durably) == (unsaved, local, durable)
    and after.failed_save == failed_save
    and (after.recovering_from is not none) == (event is :interrupted(_) | :recovery_unfinished(_))
}

spec fn Adviser.is_near_after(self, wait: Duration) -> Bool {
  @countdown.notice is some(notice)
    and notice.time_left.micros() - wait.micros()
      < notice.margin.micros() + @estimates().durable_save.micros()
}

spec fn Adviser.fits_only_work(self) -> Bool {
  @work_left() is some(work)
    and @countdown.notice is some(notice)
    and work <= notice.time_left < @estimates().durable_save
}

spec fn Adviser.is_at_deadline(self) -> Bool {
  @experience.is_past_deadline() and @ledger.unsaved + @ledger.saved_locally > 0s
}

// The figure plus the useful work, as they were when it was given, in microseconds.
internal spec fn Adviser.goal(self) -> Int? {
  given = try @figure
  given.work_left.micros() + given.useful.micros()
}

spec fn keeps_goal_until_passed(before: Adviser, after: Adviser) -> Bool {
  stands = before.goal() is some(goal) and after.ledger.useful().micros() <= goal
  after.figure == if stands { before.figure } else { none }
}

spec fn Adviser.is_worth(self, level: Level) -> Bool {
  estimate = if level == :local { @estimates().local_save } else { @estimates().durable_save }
  if @work_left() is some(left) { estimate <= left } else { true }
}

spec fn is_only_notice_changed(before: Adviser, notice: Notice?, after: Adviser) -> Bool {
  identical(after, Adviser { ..before, countdown: Countdown { ..before.countdown, notice } })
}

// Says what an event does to the notice, and to the save that a run needs before it can stop.
spec fn is_counted_down(before: Adviser, event: Event, after: Adviser) -> Bool {
  took = after.ledger.elapsed - before.ledger.elapsed
  ends_notice = event is :interrupted(kind) and (kind != :crash or before.should_stop())
  notice = if before.countdown.notice is some(given)
      and took <= given.time_left
      and not ends_notice {
    some(Notice { ..given, time_left: given.time_left - took })
  } else {
    none
  }

  has_saved = match event {
    :saved(_, _) => true
    :recovered(_) => false
    else => before.countdown.has_saved
  }

  after.countdown == Countdown { notice, has_saved }
}

internal spec fn Adviser.has_notice(self, time_left: Duration, margin: Duration) -> Bool {
  @countdown.notice is some(notice) and notice.time_left == time_left and notice.margin == margin
}
