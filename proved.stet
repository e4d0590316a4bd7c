// This file is only here for its proofs, which are about the harm that a job must never come to.
// The package's users can't import it.
import ./checkpoint { Adviser, Interruption, Level, Settings }

// The work between two safe points, and what goes wrong along the way.
pub data Step { work: Duration, trouble: Trouble, save_time: Duration, recovery_time: Duration }
pub type Trouble = nothing | while_working(Interruption) | while_saving(Interruption)

pub data WorstLoss { crash: Duration = 0s, machine_loss: Duration = 0s }

// A job that follows the advice, and whose saves finish unless they're interrupted, never loses as
// much as a ceiling and one step at once.
pub fn follow_advice(settings: Settings, steps: [Step], longest_step: Duration) -> WorstLoss {
  require longest_step >= 0s, every step in steps { step.work <= longest_step }
  spec crash_limit = settings.ceiling.micros() + longest_step.micros()
  spec loss_limit =
    (settings.durable_ceiling else settings.ceiling).micros() + longest_step.micros()

  claim if succeeds {
    result.crash.micros() < crash_limit and result.machine_loss.micros() < loss_limit
  }

  var adviser = Adviser.new(settings), worst = WorstLoss {}
  for step in steps {
    invariant is_below_ceilings(adviser)

    interruption = take_step(edit adviser, step) else continue
    lost_before = adviser.ledger.lost
    adviser.report(:interrupted(interruption))
    adviser.report(:recovered(step.recovery_time))

    loss = adviser.ledger.lost - lost_before
    match interruption {
      :crash => worst.crash = max(worst.crash, loss)
      :machine_loss => worst.machine_loss = max(worst.machine_loss, loss)
    }
  }

  worst
}

spec fn is_below_ceilings(adviser: Adviser) -> Bool {
  ledger = adviser.ledger
  ledger.unsaved < adviser.ceiling
    and ledger.unsaved + ledger.saved_locally < adviser.durable_ceiling
    and ledger.failed_save is none
}

fn take_step(edit adviser: Adviser, step: Step) -> Interruption? {
  adviser.report(:worked(step.work))
  if step.trouble is :while_working(interruption) { return interruption }

  :save(level) = adviser.advise() else return none
  if step.trouble is :while_saving(interruption) {
    adviser.report(:save_unfinished(level, step.save_time))
    return interruption
  }

  adviser.report(:saved(level, step.save_time))
  none
}

// However many saves are begun and not finished, an interruption costs what it would have with
// none.
pub fn interrupt_after_unfinished_saves(
  edit adviser: Adviser,
  saves: [(Level, Duration)],
  interruption: Interruption,
) {
  spec before = old adviser.ledger

  claim if succeeds {
    adviser.ledger.lost == before.lost + before.at_risk(interruption)
  }

  for (level, took) in saves { adviser.report(:save_unfinished(level, took)) }

  adviser.report(:interrupted(interruption))
}
