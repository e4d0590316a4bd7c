// This file is only here for its proofs, which are about the harm that a job must never come to.
// The package's users can't import it.
import ./checkpoint { Adviser, Event, Interruption, Ledger, Level, RestartPoint, Settings }

// What a job really has, worked out with no help from the ledger.
pub data Job {
  progress: Duration = 0s,
  // The progress in each store's save, or none if it has no save that finished and survived.
  local: Duration? = none,
  durable: Duration? = none,
}

// This is none if there's no such save to load.
fn Job.progress_at(self, point: RestartPoint) -> Duration? {
  match point {
    :local_save => @local
    :durable_save => @durable
    :beginning => 0s
  }
}

// Does what the event says, and reports it. After an interruption, the job loads whichever save the
// adviser names.
fn Job.go_through(edit self, event: Event, edit adviser: Adviser) {
  adviser.report(event)
  match event {
    :worked(took) => @progress += took
    :saved(:local, _) => @local = @progress
    :saved(:durable, _) => @durable = @progress
    :interrupted(interruption) => {
      if interruption == :machine_loss { @local = none }
      @progress = @progress_at(adviser.ledger.restart_point()) else 0s
    }
    :save_unfinished(_, _) | :recovered(_) | :recovery_unfinished(_) => {}
  }
}

// The ledger's useful work is the job's progress, and its saved work is in the job's saves.
spec fn agrees(ledger: Ledger, job: Job) -> Bool {
  saved = ledger.saved_durably + ledger.saved_locally
  job.progress == saved + ledger.unsaved
    and (job.durable else 0s) == ledger.saved_durably
    and (job.local else 0s) <= saved
    and if ledger.saved_locally > 0s { job.local == saved }
}

// Whatever a job has been through, an interruption sends it back to a save that finished and
// survived. That save holds exactly the work that's still called useful, and no other holds more.
pub fn restart_after(
  settings: Settings,
  story: [Event],
  interruption: Interruption,
) -> (Job, Ledger) {
  claim if succeeds {
    (job, ledger) = result
    job.progress_at(ledger.restart_point()) == ledger.useful()
      and (job.local else 0s) <= ledger.useful()
      and (job.durable else 0s) <= ledger.useful()
  }

  var adviser = Adviser.new(settings), job = Job {}
  for event in story {
    invariant agrees(adviser.ledger, job)

    job.go_through(event, edit adviser) catch _ {}
  }

  job.go_through(:interrupted(interruption), edit adviser)
  (job, adviser.ledger)
}

// The work between two safe points, and what goes wrong along the way.
pub data Step { work: Duration, trouble: Trouble, save_time: Duration, recovery_time: Duration }
pub type Trouble = nothing | while_working(Interruption) | while_saving(Interruption)

pub data WorstLoss { crash: Duration = 0s, machine_loss: Duration = 0s }

// A job that follows the advice, and whose saves finish unless they're interrupted, never loses as
// much as a ceiling and one step at once.
pub fn follow_advice(settings: Settings, steps: [Step], longest_step: Duration) -> WorstLoss {
  require longest_step >= 0s, every step in steps { step.work <= longest_step }
  spec crash_limit = settings.ceiling.micros() + longest_step.micros()
  spec loss_limit =
    (settings.durable_ceiling else settings.ceiling).micros() + longest_step.micros()

  claim if succeeds {
    result.crash.micros() < crash_limit and result.machine_loss.micros() < loss_limit
  }

  var adviser = Adviser.new(settings), worst = WorstLoss {}
  for step in steps {
    invariant is_below_ceilings(adviser)

    interruption = take_step(edit adviser, step) else continue
    lost_before = adviser.ledger.lost
    adviser.report(:interrupted(interruption))
    adviser.report(:recovered(step.recovery_time))

    loss = adviser.ledger.lost - lost_before
    match interruption {
      :crash => worst.crash = max(worst.crash, loss)
      :machine_loss => worst.machine_loss = max(worst.machine_loss, loss)
    }
  }

  worst
}

spec fn is_below_ceilings(adviser: Adviser) -> Bool {
  ledger = adviser.ledger
  ledger.unsaved < adviser.ceiling
    and ledger.unsaved + ledger.saved_locally < adviser.durable_ceiling
    and ledger.failed_save is none
}

fn take_step(edit adviser: Adviser, step: Step) -> Interruption? {
  adviser.report(:worked(step.work))
  if step.trouble is :while_working(interruption) { return interruption }

  :save(level) = adviser.advise() else return none
  if step.trouble is :while_saving(interruption) {
    adviser.report(:save_unfinished(level, step.save_time))
    return interruption
  }

  adviser.report(:saved(level, step.save_time))
  none
}

// However many saves are begun and not finished, an interruption costs what it would have with
// none.
pub fn interrupt_after_unfinished_saves(
  edit adviser: Adviser,
  saves: [(Level, Duration)],
  interruption: Interruption,
) {
  spec before = old adviser.ledger

  claim if succeeds {
    adviser.ledger.lost == before.lost + before.at_risk(interruption)
  }

  for (level, took) in saves { adviser.report(:save_unfinished(level, took)) }

  adviser.report(:interrupted(interruption))
}
