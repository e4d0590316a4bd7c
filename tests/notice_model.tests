// Sets the adviser against a plain model of the rules for notices, over drawn stories.
import checkpoint { Advice, Adviser, Estimates, Event, Interruption, Level, Settings }

// Small whole minutes, so that times often tie.
type Minutes = Int where 0 <= it <= 4
type MinutesLeft = Int where 0 <= it <= 12

type Action =
  | work(Minutes)
  | save(Level, Minutes)
  | fail_to_save(Level, Minutes)
  | interrupt(Interruption)
  | wait(Minutes)
  | recover(Minutes)
  | give_notice(time_left: MinutesLeft, margin: Minutes)
  | withdraw
  | restore

fn Action.event(self) -> Event? {
  match self {
    :work(minutes) => :worked(minutes * 1m)
    :save(level, minutes) => :saved(level, minutes * 1m)
    :fail_to_save(level, minutes) => :save_unfinished(level, minutes * 1m)
    :interrupt(kind) => :interrupted(kind)
    :wait(minutes) => :recovery_unfinished(minutes * 1m)
    :recover(minutes) => :recovered(minutes * 1m)
    :give_notice(_, _) | :withdraw | :restore => none
  }
}

const settings = Settings {
  ceiling: 3m,
  durable_ceiling: 1h,
  guesses: Estimates { local_save: 1m, durable_save: 3m, between_crashes: 100h },
}

data Model {
  // It gets every report but no notice, so it has the true totals and times of saves.
  untold: Adviser,
  // The elapsed time at which the latest notice runs out, and its margin.
  notice: (Duration, Duration)? = none,
  saves_this_run: Int = 0,
  has_had_planned_stop: Bool = false,
  is_excused: Bool = false,
  // This one isn't even told of planned stops, so it has the true rates.
  unstopped: Adviser,
}

fn Model.time_left(self) -> Duration? {
  (end, _) = try @notice
  if @untold.ledger.elapsed > end { none } else { end - @untold.ledger.elapsed }
}

fn Model.is_near(self, after: Duration) -> Bool {
  (_, margin) = @notice else return false
  @time_left() is some(left) and left - after < margin + @untold.estimates().durable_save
}

fn Model.should_stop(self) -> Bool {
  @is_near(0s) and @untold.ledger.useful() == @untold.ledger.saved_durably and @saves_this_run > 0
}

fn Model.advise(self, otherwise: Advice) -> Advice {
  ledger = @untold.ledger
  if ledger.unsaved >= settings.ceiling and ledger.failed_save == :durable { return :save(:local) }
  if @is_near(0s) and ledger.useful() > ledger.saved_durably { return :save(:durable) }
  if otherwise == :save(:local) and @is_near(@untold.estimates().local_save) {
    return :save(:durable)
  }

  otherwise
}

fn Model.report(edit self, event: Event) {
  if event is :interrupted(kind) {
    if @should_stop() { (@is_excused, @has_had_planned_stop) = (true, true) }
    if @is_excused or kind != :crash { @notice = none }
  }

  @untold.report(event)

  // A planned stop may have come during the recovery from a crash, which still has to end.
  if not @is_excused or (event is :recovered(_) and @unstopped.ledger.recovering_from is not none) {
    @unstopped.report(event)
  }

  if event is :saved(_, _) { @saves_this_run += 1 }
  if event is :recovered(_) { (@saves_this_run, @is_excused) = (0, false) }
}

fn take_action(action: Action, edit adviser: Adviser, edit model: Model) {
  if action.event() is some(event) {
    adviser.report(event) catch _ { return }
    model.report(event)
  }

  if action is :give_notice(time_left, margin) {
    ledger = model.untold.ledger
    if ledger.recovering_from is none {
      adviser.give_notice(time_left * 1m, margin * 1m)
      model.notice = (ledger.elapsed + time_left * 1m, margin * 1m)
    } else {
      expect adviser.give_notice(time_left * 1m, margin * 1m) fails :still_recovering
    }
  }

  if action == :withdraw {
    adviser.withdraw_notice()
    model.notice = none
  }

  if action == :restore {
    adviser = Adviser.restore(settings, adviser.snapshot())
    model.untold = Adviser.restore(settings, model.untold.snapshot())
  }
}

// Few drawn stories would get as far as a stop by themselves, so each may begin close to one.
const openings: List<List<Action>> = [
  [],
  [:give_notice(8, 4), :work(1), :save(:durable, 2)],
  [:give_notice(12, 4), :work(1), :save(:durable, 2), :work(1), :interrupt(:crash)],
  [:give_notice(10, 4), :work(3), :fail_to_save(:durable, 0)],
]

test "whatever a job does, its notice, advice, stops and rates are the model's" (
  story: List<Action>,
) {
  var adviser = Adviser.new(settings)
  var model = Model { untold: adviser, unstopped: adviser }
  for action in each(openings) + story {
    take_action(action, edit adviser, edit model)
    expect adviser.ledger == model.untold.ledger
    expect adviser.time_left() == model.time_left() and adviser.should_stop() == model.should_stop()

    rates = model.unstopped.estimates()
    expect adviser.estimates() == Estimates {
      ..model.untold.estimates(),
      between_crashes: rates.between_crashes,
      between_machine_losses: rates.between_machine_losses,
    }

    var withdrawn = copy adviser
    withdrawn.withdraw_notice()
    expect adviser.advise() == model.advise(withdrawn.advise())
    if not model.has_had_planned_stop {
      expect withdrawn.advise() == model.untold.advise() and adviser.plan == model.untold.plan
    }
  }
}
