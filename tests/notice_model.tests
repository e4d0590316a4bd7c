// Sets the adviser against a plain model of the rules for notices, over drawn stories.
import checkpoint { Advice, Adviser, Estimates, Event, Settings }
import ./helpers/actions { Action, take_action }

const settings = Settings {
  ceiling: 3m,
  durable_ceiling: 1h,
  guesses: Estimates { local_save: 1m, durable_save: 3m, between_crashes: 100h },
}

data Model {
  // It gets every report but no notice, so it has the true totals and times of saves.
  untold: Adviser,
  // The elapsed time at which the latest notice runs out, and its margin.
  notice: (Duration, Duration)? = none,
  saves_this_run: Int = 0,
  has_had_planned_stop: Bool = false,
  is_excused: Bool = false,
  // This one isn't even told of planned stops, so it has the true rates.
  unstopped: Adviser,
}

fn Model.time_left(self) -> Duration? {
  (end, _) = try @notice
  if @untold.ledger.elapsed > end { none } else { end - @untold.ledger.elapsed }
}

fn Model.is_near(self, after: Duration) -> Bool {
  (_, margin) = @notice else return false
  @time_left() is some(left) and left - after < margin + @untold.estimates().durable_save
}

fn Model.should_stop(self) -> Bool {
  @is_near(0s) and @untold.ledger.useful() == @untold.ledger.saved_durably and @saves_this_run > 0
}

fn Model.advise(self, otherwise: Advice) -> Advice {
  ledger = @untold.ledger
  if ledger.unsaved >= settings.ceiling and ledger.failed_save == :durable { return :save(:local) }
  if @is_near(0s) and ledger.useful() > ledger.saved_durably { return :save(:durable) }
  if otherwise == :save(:local) and @is_near(@untold.estimates().local_save) {
    return :save(:durable)
  }

  otherwise
}

fn Model.report(edit self, event: Event) {
  if event is :interrupted(kind) {
    if @should_stop() { (@is_excused, @has_had_planned_stop) = (true, true) }
    if @is_excused or kind != :crash { @notice = none }
  }

  @untold.report(event)

  // A planned stop may have come during the recovery from a crash, which still has to end.
  if not @is_excused or (event is :recovered(_) and @unstopped.ledger.recovering_from is not none) {
    @unstopped.report(event)
  }

  if event is :saved(_, _) { @saves_this_run += 1 }
  if event is :recovered(_) { (@saves_this_run, @is_excused) = (0, false) }
}

fn Model.follow(edit self, action: Action) {
  if action.event() is some(event) { @report(event) }
  if action is :give_notice(time_left, margin) {
    @notice = (@untold.ledger.elapsed + time_left * 1m, margin * 1m)
  }

  if action == :withdraw_notice { @notice = none }
  if action == :restore { @untold = Adviser.restore(settings, @untold.snapshot()) }
}

// work_left_model.tests covers figures, and how they meet notices.
type ActionWithoutFigure = Action where it is not :give_figure(_) | :withdraw_figure

// Few drawn stories would get as far as a stop by themselves, so each may begin close to one.
const openings: List<List<Action>> = [
  [],
  [:give_notice(8, 4), :work(1), :save(:durable, 2)],
  [:give_notice(12, 4), :work(1), :save(:durable, 2), :work(1), :interrupt(:crash)],
  [:give_notice(10, 4), :work(3), :fail_to_save(:durable, 0)],
]

test "whatever a job does, its notice, advice, stops and rates are the model's" (
  story: List<ActionWithoutFigure>,
) {
  var adviser = Adviser.new(settings)
  var model = Model { untold: adviser, unstopped: adviser }
  for action in each(openings) + story {
    if take_action(action, settings, edit adviser) { model.follow(action) }
    expect adviser.ledger == model.untold.ledger
    expect adviser.time_left() == model.time_left() and adviser.should_stop() == model.should_stop()

    rates = model.unstopped.estimates()
    expect adviser.estimates() == Estimates {
      ..model.untold.estimates(),
      between_crashes: rates.between_crashes,
      between_machine_losses: rates.between_machine_losses,
    }

    var withdrawn = copy adviser
    withdrawn.withdraw_notice()
    expect adviser.advise() == model.advise(withdrawn.advise())
    if not model.has_had_planned_stop {
      expect withdrawn.advise() == model.untold.advise() and adviser.plan == model.untold.plan
    }
  }
}
