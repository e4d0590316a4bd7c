// This file is only here for its proofs, which are about the harm that a job must never come to.
// The package's users can't import it.
import ./checkpoint { Adviser, Event, Interruption, Ledger, Level, RestartPoint, Settings }

// What a job really has, worked out with no help from the ledger.
pub data Job {
  progress: Duration = 0s,
  // The progress in each store's save, or none if it has no save that finished and survived.
  local: Duration? = none,
  durable: Duration? = none,
}

// This is none if there's no such save to load.
fn Job.progress_at(self, point: RestartPoint) -> Duration? {
  match point {
    :local_save => @local
    :durable_save => @durable
    :beginning => 0s
  }
}

// Does what the event says, and reports it. After an interruption, the job loads whichever save the
// adviser names.
fn Job.go_through(edit self, event: Event, edit adviser: Adviser) {
  adviser.report(event)
  match event {
    :worked(took) => @progress += took
    :saved(:local, _) => @local = @progress
    :saved(:durable, _) => @durable = @progress
    :interrupted(interruption) => {
      if interruption != :crash { @local = none }
      if interruption == :total_loss { @durable = none }
      @progress = @progress_at(adviser.ledger.restart_point()) else 0s
    }
    :save_unfinished(_, _) | :recovered(_) | :recovery_unfinished(_) => {}
  }
}

// The ledger's useful work is the job's progress.
spec fn agrees(ledger: Ledger, job: Job) -> Bool {
  knows_saves(ledger, job)
    and job.progress == ledger.saved_durably + ledger.saved_locally + ledger.unsaved
}

// The ledger's saved work is in the job's saves. An old snapshot's may lack some unsaved work.
spec fn knows_saves(ledger: Ledger, job: Job) -> Bool {
  saved = ledger.saved_durably + ledger.saved_locally
  (job.durable else 0s) == ledger.saved_durably
    and (job.local else 0s) <= saved
    and if ledger.saved_locally > 0s { job.local == saved }
}

// Whatever a job has been through, an interruption sends it back to a save that finished and
// survived. That save holds exactly the work that's still called useful, and no other holds more.
pub fn restart_after(
  settings: Settings,
  story: [Event],
  interruption: Interruption,
) -> (Job, Ledger) {
  claim if succeeds {
    (job, ledger) = result
    job.progress_at(ledger.restart_point()) == ledger.useful()
      and (job.local else 0s) <= ledger.useful()
      and (job.durable else 0s) <= ledger.useful()
  }

  var adviser = Adviser.new(settings), job = Job {}
  for event in story {
    invariant agrees(adviser.ledger, job)

    job.go_through(event, edit adviser) catch _ {}
  }

  job.go_through(:interrupted(interruption), edit adviser)
  (job, adviser.ledger)
}

// The work between two safe points, and what goes wrong along the way.
pub data Step {
  work: Duration,
  trouble: Trouble,
  save_time: Duration,
  recovery_time: Duration,
  // The interruptions that come during the recovery.
  setbacks: List<Interruption> = [],
  // The store that's down. A save to it fails, and the job runs on.
  down: Level? = none,
  // Whether the step's interruption kills the adviser too, so that only its snapshot is left.
  kills_adviser: Bool = false,
  // A snapshot always follows a finished save or a recovery. This asks for one at the step's end.
  ends_with_snapshot: Bool = false,
  // What the job says of its end at the safe point. It needn't be true.
  news: News = :nothing,
  // The same for the work that it has left.
  outlook: Outlook = :nothing,
}

pub type News = nothing | notice(time_left: Duration, margin: Duration) | withdrawal

pub type Outlook = nothing | work_left(Duration) | withdrawal

fn Outlook.tell(self, edit adviser: Adviser) {
  match self {
    :nothing => {}
    :work_left(work_left) => adviser.set_work_left(work_left)
    :withdrawal => adviser.withdraw_work_left()
  }
}

pub type Trouble = nothing | while_working(Interruption) | while_saving(Interruption)

pub data WorstLoss { crash: Duration = 0s, machine_loss: Duration = 0s, total_loss: Duration = 0s }

// Returns the most that a job which follows the advice loses at once, by its own progress.
// Either store may be down at any step, as long as the other isn't down at the very next one.
pub fn follow_advice(settings: Settings, steps: [Step], longest_step: Duration) -> WorstLoss {
  require longest_step >= 0s, every step in steps { step.work <= longest_step }
  require every at in 1..steps.size { leaves_a_store_up(steps[at - 1].down, steps[at].down) }
  spec stride = longest_step.micros()
  spec crash_limit = settings.ceiling.micros() + stride
  spec loss_limit = (settings.durable_ceiling else settings.ceiling).micros() + stride
  spec both_stay_up = every step in steps { step.down is none }
  spec durable_stays_up = every step in steps { step.down != :durable }

  // A crash costs less than the ceiling and two steps, however long a store is down.
  claim if succeeds { result.crash.micros() < crash_limit + stride }
  claim if succeeds and both_stay_up { result.crash.micros() < crash_limit }
  claim if succeeds and durable_stays_up { result.machine_loss.micros() < loss_limit }

  var adviser = Adviser.new(settings), job = Job {}, worst = WorstLoss {}
  var snapshot = adviser.snapshot()
  for at, step in steps {
    invariant has_settings(adviser, settings) and agrees(adviser.ledger, job)
    invariant knows_saves(Adviser.restore(settings, snapshot).ledger, job)
    invariant meets_ceiling(adviser, stride, if at > 0 { steps[at - 1].down } else { none })
    invariant if both_stay_up { adviser.ledger.unsaved < adviser.ceiling }
    invariant if durable_stays_up { meets_durable_ceiling(adviser) }

    // The claims hold of the losses so far.
    invariant worst.crash.micros() < crash_limit + stride
      and (if both_stay_up { worst.crash.micros() < crash_limit })
      and (if durable_stays_up { worst.machine_loss.micros() < loss_limit })

    match job.take_step(step, edit adviser) {
      :unsaved => if step.ends_with_snapshot { snapshot = adviser.snapshot() }
      :saved => snapshot = adviser.snapshot()
      :interrupted(interruption) => {
        if step.kills_adviser { adviser = Adviser.restore(settings, snapshot) }
        (worst_kind, loss) =
          job.restart(interruption, step.setbacks, step.recovery_time, edit adviser)
        snapshot = adviser.snapshot()

        match worst_kind {
          :crash => worst.crash = max(worst.crash, loss)
          :machine_loss => worst.machine_loss = max(worst.machine_loss, loss)
          :total_loss => worst.total_loss = max(worst.total_loss, loss)
        }
      }
    }
  }

  worst
}

fn leaves_a_store_up(down: Level?, next_down: Level?) -> Bool {
  down is none or next_down is none or down == next_down
}

spec fn has_settings(adviser: Adviser, settings: Settings) -> Bool {
  adviser.ceiling == settings.ceiling
    and adviser.durable_ceiling == (settings.durable_ceiling else settings.ceiling)
}

// The work that this interruption would cost the job.
spec fn Job.exposed_to(self, interruption: Interruption) -> Int {
  kept = match interruption {
    :crash => max(@local else 0s, @durable else 0s)
    :machine_loss => @durable else 0s
    :total_loss => 0s
  }

  @progress.micros() - kept.micros()
}

// The work is below the ceiling, unless it has just got there and its save met a store that's down.
spec fn meets_ceiling(adviser: Adviser, stride: Int, down: Level?) -> Bool {
  ledger = adviser.ledger
  ledger.unsaved < adviser.ceiling
    or (ledger.unsaved.micros() < adviser.ceiling.micros() + stride
      and down is not none
      and ledger.failed_save == down)
}

spec fn meets_durable_ceiling(adviser: Adviser) -> Bool {
  ledger = adviser.ledger
  ledger.unsaved + ledger.saved_locally < adviser.durable_ceiling and ledger.failed_save != :durable
}

type Ending = unsaved | saved | interrupted(Interruption)

fn Job.take_step(edit self, step: Step, edit adviser: Adviser) -> Ending {
  proved require agrees(adviser.ledger, self)
  spec before = old adviser
  spec runs_on = succeeds and result is not :interrupted(_)

  claim adviser.ceiling == before.ceiling and adviser.durable_ceiling == before.durable_ceiling
  claim if succeeds { agrees(adviser.ledger, self) }
  claim if succeeds and result != :saved { @local == old @local and @durable == old @durable }
  claim if succeeds {
    @exposed_to(:crash) <= before.ledger.unsaved.micros() + step.work.micros()
      and @exposed_to(:machine_loss) <= (old self).exposed_to(:machine_loss) + step.work.micros()
  }

  // The job only runs on at the ceiling if its save failed, and not in the store that failed last.
  claim if runs_on and adviser.ledger.unsaved >= adviser.ceiling {
    step.down is not none
      and adviser.ledger.failed_save == step.down
      and before.ledger.failed_save != step.down
  }

  claim if succeeds and meets_durable_ceiling(before) and step.down != :durable {
    if runs_on {
      meets_durable_ceiling(adviser)
    } else {
      adviser.ledger.saved_locally < adviser.durable_ceiling
    }
  }

  @go_through(:worked(step.work), edit adviser)
  if step.trouble is :while_working(interruption) { return :interrupted(interruption) }

  match step.news {
    :nothing => {}
    :notice(time_left, margin) => adviser.give_notice(time_left, margin)
    :withdrawal => adviser.withdraw_notice()
  }

  step.outlook.tell(edit adviser)
  :save(level) = adviser.advise() else return :unsaved
  if step.trouble is :while_saving(interruption) {
    @go_through(:save_unfinished(level, step.save_time), edit adviser)
    return :interrupted(interruption)
  }

  if step.down == level {
    @go_through(:save_unfinished(level, step.save_time), edit adviser)
    return :unsaved
  }

  @go_through(:saved(level, step.save_time), edit adviser)
  :saved
}

// Returns the worst of the interruptions, and the progress that the job has lost to them all.
fn Job.restart(
  edit self,
  interruption: Interruption,
  setbacks: [Interruption],
  took: Duration,
  edit adviser: Adviser,
) -> (Interruption, Duration) {
  proved require knows_saves(adviser.ledger, self) and @progress >= 0s
  claim adviser.ceiling == old adviser.ceiling
  claim adviser.durable_ceiling == old adviser.durable_ceiling
  claim if succeeds { agrees(adviser.ledger, self) }
  claim if succeeds { result.1.micros() == (old self).exposed_to(result.0) }
  claim if succeeds {
    adviser.ledger.unsaved == 0s
      and adviser.ledger.saved_locally <= old adviser.ledger.saved_locally
      and adviser.ledger.failed_save is none
  }

  reached = @progress
  var worst_kind = interruption
  @go_through(:interrupted(interruption), edit adviser)
  for setback in setbacks {
    invariant agrees(adviser.ledger, self) and adviser.ledger.unsaved == 0s
    invariant adviser.ledger.saved_durably
      == if worst_kind == :total_loss { 0s } else { old adviser.ledger.saved_durably }
    invariant reached.micros() - @progress.micros() == (old self).exposed_to(worst_kind)

    @go_through(:recovery_unfinished(took), edit adviser)
    @go_through(:interrupted(setback), edit adviser)
    if worst_kind == :crash or setback == :total_loss { worst_kind = setback }
  }

  @go_through(:recovered(took), edit adviser)
  (worst_kind, reached - @progress)
}

// However many saves are begun and not finished, an interruption costs what it would have with
// none.
pub fn interrupt_after_unfinished_saves(
  edit adviser: Adviser,
  saves: [(Level, Duration)],
  interruption: Interruption,
) {
  spec before = old adviser.ledger

  claim if succeeds {
    adviser.ledger.lost == before.lost + before.at_risk(interruption)
  }

  for (level, took) in saves { adviser.report(:save_unfinished(level, took)) }

  adviser.report(:interrupted(interruption))
}

// Whatever a job reports after giving a figure, the figure plus its useful work stays the same for
// as long as the figure stands. Only a sum that no Duration can hold is left out.
pub fn report_after_figure(edit adviser: Adviser, work_left: Duration, story: [Event]) {
  spec goal = work_left.micros() + (old adviser).ledger.useful().micros()

  claim if succeeds and goal <= 1 << 60 and adviser.work_left() is some(left) {
    left.micros() + adviser.ledger.useful().micros() == goal
  }

  adviser.set_work_left(work_left)
  for event in story {
    invariant adviser.goal() is none or adviser.goal() == goal

    adviser.report(event) catch _ {}
  }
}

pub type Outcome = still_running | stopped | cut_off

// A job with any past gives notice, follows the advice and stops when told. Each step is its work,
// the time that a save after it takes, which is held to that save's estimate, and what the job says
// of the work that it has left, which needn't be true.
pub fn work_to_announced_end(
  edit adviser: Adviser,
  time_left: Duration,
  margin: Duration,
  steps: [(Duration, Duration, Outlook)],
  longest_step: Duration,
  end: Interruption,
) -> Outcome {
  require longest_step <= margin, every step in steps { step.0 <= longest_step }
  require has_time_for_step_and_save(adviser, time_left, longest_step)
  require adviser.ledger.failed_save != :durable and end != :total_loss

  // The end never comes in a step or a save, and once the job has stopped it costs nothing.
  claim if succeeds {
    result != :cut_off and adviser.ledger.lost == old adviser.ledger.lost
  }

  adviser.give_notice(time_left, margin)
  var left = time_left
  for (work, save_time, outlook) in steps {
    invariant adviser.ledger.failed_save != :durable and adviser.has_notice(left, margin)
    invariant adviser.should_stop() or has_time_for_step_and_save(adviser, left, longest_step)

    if adviser.should_stop() { break }
    if work > left { return :cut_off }
    adviser.report(:worked(work))
    left -= work
    outlook.tell(edit adviser)

    :save(level) = adviser.advise() else continue
    estimates = adviser.estimates()
    took =
      min(save_time, if level == :local { estimates.local_save } else { estimates.durable_save })
    if took > left { return :cut_off }
    adviser.report(:saved(level, took))
    left -= took
  }

  if not adviser.should_stop() { return :still_running }
  adviser.report(:interrupted(end))
  :stopped
}

fn has_time_for_step_and_save(adviser: Adviser, left: Duration, step: Duration) -> Bool {
  0 <= adviser.estimates().durable_save.micros() <= left.micros() - step.micros()
}
