// Sets the adviser against a plain model of the rules for the work left, over drawn stories.
import checkpoint { Advice, Adviser, Estimates, Event, Settings }
import ../core/experience { Experience }
import ./helpers/actions { Action, take_action }

data Model {
  settings: Settings,
  // It gets every report and notice but no figure, so it says which save is due.
  untold: Adviser,
  // This is only asked for the run's deadline, which an Adviser doesn't show.
  experience: Experience = Experience.new(),
  work_left: Duration? = none,
  worked_since_save: Duration = 0s,
  margin: Duration = 0s,
}

fn Model.report(edit self, event: Event) {
  lost = @untold.ledger.lost
  is_planned_stop = event is :interrupted(_) and @untold.should_stop()
  @experience.learn(event, @untold.ledger, @settings.guesses, is_planned_stop)
  @untold.report(event)
  worked = if event is :worked(took) { took } else { 0s }
  @worked_since_save = if event is :worked(_) { @worked_since_save + worked } else { 0s }

  left = @work_left else return
  @work_left = if worked > left { none } else { left - worked + (@untold.ledger.lost - lost) }
}

// Whether a step could leave too little time for a durable save, after this wait.
fn Model.is_near(self, wait: Duration) -> Bool {
  @untold.time_left() is some(left) and left - wait < @margin + @untold.estimates().durable_save
}

fn Model.is_at_deadline(self) -> Bool {
  @experience.is_at_deadline() and @untold.ledger.at_risk(:machine_loss) > 0s
}

// The rule for sparing alone, with no thought for ceilings, deadlines or the last save.
fn Model.wish(self) -> Advice {
  due = @untold.advise()
  left = @work_left else return due
  estimates = @untold.estimates()
  is_local_worth_it = estimates.local_save <= left
  match due {
    :save(:durable) if estimates.durable_save <= left => due
    :save(:durable) if is_local_worth_it and @worked_since_save >= @untold.plan.interval => {
      :save(:local)
    }
    :save(:local) if is_local_worth_it => due
    else => :keep_working
  }
}

// The wish, unless it would break a rule that must always hold.
fn Model.advise(self) -> Advice {
  due = @untold.advise()
  ledger = @untold.ledger
  estimates = @untold.estimates()
  if @work_left is some(work) and @untold.time_left() is some(time) {
    if work <= time and estimates.durable_save > time { return @advise_in_race() }
  }

  var advice = @wish()
  if advice == due or @is_at_deadline() { return due }

  if ledger.at_risk(:machine_loss) >= @untold.durable_ceiling or @is_near(0s) { return due }
  if ledger.unsaved >= @untold.ceiling {
    if ledger.failed_save is not none or estimates.local_save >= estimates.durable_save {
      return due
    }

    advice = :save(:local)
  }

  // A local save that a notice has replaced needn't have waited for the interval.
  var unwarned = copy @untold
  unwarned.withdraw_notice()
  if unwarned.advise() == :save(:local) and estimates.local_save <= (@work_left else 0s) {
    advice = :save(:local)
  }

  if advice == :save(:local) and @is_near(estimates.local_save) { :save(:durable) } else { advice }
}

fn Model.advise_in_race(self) -> Advice {
  ledger = @untold.ledger
  is_at_ceiling =
    ledger.unsaved >= @untold.ceiling or ledger.at_risk(:machine_loss) >= @untold.durable_ceiling
  if not is_at_ceiling and not @is_at_deadline() { return :keep_working }

  var unwarned = copy self
  unwarned.untold.withdraw_notice()
  unwarned.advise()
}

fn Model.follow(edit self, action: Action) {
  if action.event() is some(event) { @report(event) }
  if action is :give_figure(minutes) { @work_left = minutes * 1m }
  if action == :withdraw_figure { @work_left = none }
  if action is :give_notice(time_left, margin) {
    @untold.give_notice(time_left * 1m, margin * 1m)
    @margin = margin * 1m
  }

  if action == :withdraw_notice { @untold.withdraw_notice() }
  if action == :restore { @untold = Adviser.restore(@settings, @untold.snapshot()) }
}

const guesses = Estimates {
  local_save: 1m,
  durable_save: 4m,
  between_crashes: 5m,
  between_machine_losses: 20m,
}

const barren_run: List<Action> = [:work(4), :interrupt(:machine_loss), :recover(1)]

// Few drawn stories would get as far as a durable save by themselves, so each may begin near one.
const openings: List<List<Action>> = [
  [],
  [:give_figure(10), :work(4), :work(4)],
  [:work(4), :work(4), :work(4), :save(:local, 1), :give_figure(5), :work(3)],
  [:work(4), :work(4), :give_figure(3), :give_notice(8, 3)],
  [:work(2), :give_figure(2), :give_notice(3, 1)],
  List.filled(5, barren_run).flat_map(run => copy run) + [:work(2), :give_figure(3)],
]

test "whatever a job does, its figure and advice are the model's, and nothing else changes" (
  story: List<Action>,
) {
  (ceiling, durable_ceiling) = each((24h, 24h), (3m, 1h), (10m, 10m))
  settings = Settings { ceiling, durable_ceiling, guesses }
  var adviser = Adviser.new(settings)
  var model = Model { settings, untold: adviser }
  for action in each(openings) + story {
    if take_action(action, settings, edit adviser) { model.follow(action) }
    expect adviser.work_left() == model.work_left and adviser.advise() == model.advise()

    untold = model.untold
    expect adviser.ledger == untold.ledger and adviser.plan == untold.plan
    expect adviser.estimates() == untold.estimates()
    expect adviser.time_left() == untold.time_left()
    expect adviser.should_stop() == untold.should_stop()
  }
}
