// What a job can do to its adviser, for the drawn stories that are set against a model.
import checkpoint { Adviser, Event, Interruption, Level, Settings }

// Small whole minutes, so that times often tie.
pub type Minutes = Int where 0 <= it <= 4
pub type MinutesLeft = Int where 0 <= it <= 12

pub type Action =
  | work(Minutes)
  | save(Level, Minutes)
  | fail_to_save(Level, Minutes)
  | interrupt(Interruption)
  | wait(Minutes)
  | recover(Minutes)
  | give_notice(time_left: MinutesLeft, margin: Minutes)
  | withdraw_notice
  | give_figure(MinutesLeft)
  | withdraw_figure
  | restore

// This is none if the action isn't a report.
pub fn Action.event(self) -> Event? {
  match self {
    :work(minutes) => :worked(minutes * 1m)
    :save(level, minutes) => :saved(level, minutes * 1m)
    :fail_to_save(level, minutes) => :save_unfinished(level, minutes * 1m)
    :interrupt(kind) => :interrupted(kind)
    :wait(minutes) => :recovery_unfinished(minutes * 1m)
    :recover(minutes) => :recovered(minutes * 1m)
    :give_notice(_, _) | :withdraw_notice | :give_figure(_) | :withdraw_figure | :restore => none
  }
}

// Returns false if the adviser refused the action, so that the model isn't to hear of it.
pub fn take_action(action: Action, settings: Settings, edit adviser: Adviser) -> Bool {
  match action {
    :give_notice(time_left, margin) if adviser.ledger.recovering_from is not none => {
      expect adviser.give_notice(time_left * 1m, margin * 1m) fails :still_recovering
      return false
    }
    :give_notice(time_left, margin) => adviser.give_notice(time_left * 1m, margin * 1m)
    :withdraw_notice => adviser.withdraw_notice()
    :give_figure(minutes) => adviser.set_work_left(minutes * 1m)
    :withdraw_figure => adviser.withdraw_work_left()
    :restore => adviser = Adviser.restore(settings, adviser.snapshot())
    else => adviser.report(action.event() else panic("it's a report")) catch _ { return false }
  }

  true
}
