// Tells a long computation when saving is worthwhile, and accounts for where its time has gone.
//
// The job reports what happens to it, and asks for advice at each safe point. The adviser reads no
// clock and touches no file, so the same reports always get the same advice.
//
// This file has the settings, and all that a job can tell the adviser. The rest of the module is in
// adviser/: advice.stet answers the job, snapshot.stet carries the adviser across a restart, and
// specs.stet defines the terms that the claims use.

pub module

part adviser/advice, adviser/snapshot, adviser/specs

must only panic explicitly

import ./core/events
import ./core/experience { Experience }
import ./core/figure { Figure }
import ./core/ledger
import ./core/notice { Countdown, Notice }
import ./core/planner { best_plan }

pub type Event = events.Event
pub type Level = events.Level
pub type Interruption = events.Interruption
pub type Refusal = events.Refusal
pub type Ledger = ledger.Ledger
pub type RestartPoint = ledger.RestartPoint
pub type Estimates = experience.Estimates
pub type Plan = planner.Plan
pub type Interval = planner.Interval

pub type Advice = keep_working | save(Level)

pub data Settings {
  // When this much work has no save of either kind, the next safe point gets one.
  ceiling: Duration,
  // The same for work that has no durable save. If it's none, `ceiling` applies to that too.
  durable_ceiling: Duration? = none,
  // What to assume about each thing until it has been measured.
  guesses: Estimates = Estimates {},
}

pub type BadSettings = ceiling_not_positive | negative_guess

pub BadSettings is Shown {
  fn text(self) -> Text {
    match self {
      :ceiling_not_positive => "a ceiling must be more than 0s"
      :negative_guess => "a guess can't be negative"
    }
  }
}

pub type Adviser {
  pub readonly ceiling: Duration,
  pub readonly durable_ceiling: Duration,
  pub readonly ledger: Ledger,
  // The best schedule for the estimates, as of the last report that wasn't just work.
  pub readonly plan: Plan,
  guesses: Estimates,
  experience: Experience,
  countdown: Countdown,
  figure: Figure?,
}
  claim @ceiling > 0s and @durable_ceiling > 0s
  claim @plan.fallback_interval <= @ceiling

pub fn Adviser.new(settings: Settings) -> Adviser fails BadSettings {
  claim succeeds
    == (settings.ceiling > 0s
      and (settings.durable_ceiling else settings.ceiling) > 0s
      and not settings.guesses.has_negative())

  claim if succeeds {
    result.ledger.elapsed == 0s
      and result.ledger.recovering_from is none
      and result.time_left() is none
      and result.work_left() is none
      and result.ceiling == settings.ceiling
      and result.durable_ceiling == (settings.durable_ceiling else settings.ceiling)
  }

  ceiling = settings.ceiling
  durable_ceiling = settings.durable_ceiling else ceiling
  if ceiling <= 0s or durable_ceiling <= 0s { fail :ceiling_not_positive }
  if settings.guesses.has_negative() { fail :negative_guess }

  Adviser {
    ceiling,
    durable_ceiling,
    ledger: Ledger.new(),
    plan: best_plan(settings.guesses, ceiling, durable_ceiling),
    guesses: settings.guesses,
    experience: Experience.new(),
    countdown: Countdown {},
    figure: none,
  }
}

// Tells the adviser what has just happened.
pub fn Adviser.report(edit self, event: Event) fails Refusal {
  claim fails == not makes_sense(old @ledger, event)
  claim if fails { identical(self, old self) } else { is_booked(old @ledger, event, @ledger) }
  claim @ceiling == old @ceiling and @durable_ceiling == old @durable_ceiling
  claim if succeeds { is_counted_down(old self, event, self) }
  claim if succeeds { keeps_goal_until_passed(old self, self) }

  before = @ledger
  is_planned_stop = event is :interrupted(_) and @should_stop()
  @ledger.record(event)
  @experience.learn(event, before, @guesses, is_planned_stop)
  @countdown.record(event, is_planned_stop)

  // A figure that has lapsed is dropped, or lost work would bring it back.
  if @figure is not none and @work_left() is none { @figure = none }

  // Work may be reported millions of times, and only shows that things are calmer than was thought.
  // That can wait for the next save.
  if event is not :worked(_) { @replan() }
}

fn Adviser.replan(edit self) { @plan = best_plan(@estimates(), @ceiling, @durable_ceiling) }

// What the adviser has learned so far.
pub fn Adviser.estimates(self) -> Estimates { @experience.estimates(@guesses) }

pub type BadNotice = negative_time | still_recovering

pub BadNotice is Shown {
  fn text(self) -> Text {
    match self {
      :negative_time => "a notice's time left and margin can't be negative"
      :still_recovering => "the job can't give notice until its recovery has been reported"
    }
  }
}

// Says that the machine will go in `time_left`, counted from the latest report, and replaces any
// earlier notice. The margin is the job's longest step, plus any slack for a slow save.
pub fn Adviser.give_notice(edit self, time_left: Duration, margin: Duration) fails BadNotice {
  claim fails == (time_left < 0s or margin < 0s or old @ledger.recovering_from is not none)
  claim if fails { identical(self, old self) }
  claim if succeeds {
    is_only_notice_changed(old self, Notice { time_left, margin }, self)
  }

  if time_left < 0s or margin < 0s { fail :negative_time }
  if @ledger.recovering_from is not none { fail :still_recovering }
  @countdown.notice = Notice { time_left, margin }
}

pub fn Adviser.withdraw_notice(edit self) {
  claim is_only_notice_changed(old self, none, self)

  @countdown.notice = none
}

// This is none if no notice stands.
pub fn Adviser.time_left(self) -> Duration? { @countdown.notice?.time_left }

pub data NegativeWorkLeft {}

pub NegativeWorkLeft is Shown {
  fn text(self) -> Text { "the work left can't be negative" }
}

// Says how much work the job still has to do, counted from the latest report, and replaces any
// earlier figure.
pub fn Adviser.set_work_left(edit self, work_left: Duration) fails NegativeWorkLeft {
  claim fails == (work_left < 0s)
  claim if fails { identical(self, old self) } else { @work_left() == work_left }
  claim if succeeds { @goal() == work_left.micros() + @ledger.useful().micros() }
  claim identical(self, Adviser { ..old self, figure: @figure })

  if work_left < 0s { fail NegativeWorkLeft {} }
  @figure = Figure { work_left, useful: @ledger.useful() }
}

pub fn Adviser.withdraw_work_left(edit self) {
  claim identical(self, Adviser { ..old self, figure: none })

  @figure = none
}

// This is none if no figure stands.
pub fn Adviser.work_left(self) -> Duration? {
  spec useful = @ledger.useful().micros()

  claim (result is not none) == (@goal() is some(goal) and goal >= useful)
  claim if result is some(left) and @goal() is some(goal) {
    left.micros() == min(goal - useful, 1 << 60)
  }

  (try @figure).left_at(@ledger.useful())
}
