// A job that follows the advice, in runs whose lengths a test chooses. Unlike the simulation's, its
// saves take exactly the stated times.
import checkpoint { Adviser, Estimates, Event, Interruption, Settings }
import random

pub const usual_settings = Settings { ceiling: 24h }
pub const day = 24h

// These are for drawing a job's limit, and its other times as parts of that.
pub type Minutes = Int where 10 <= it <= 600
pub type Thousandths = Int where 10 <= it <= 1000

// A time, in quarters of the limit. It may be far too short or far too long.
pub type Quarters = Int where 0 <= it <= 12

// What a job hears of each run's end: nothing, its limit at the start, or a warning this long
// before.
pub type Notice = untold | limit(margin: Duration) | warning(ahead: Duration, margin: Duration)

// What a job says of its work left: nothing, a figure at the start, or one after each report.
pub type Figure = untold | once(Duration) | renewed(Duration)

pub data Job {
  adviser: Adviser = Adviser.new(usual_settings) catch _ { panic("the settings are good") },
  // This is none if the job never finishes.
  work: Duration? = none,
  step: Duration = 1m,
  local_save: Duration = 5s,
  durable_save: Duration = 3m,
  ending: Interruption = :machine_loss,
  // A recovery takes this long, plus any time that the run had left.
  recovery: Duration = 10m,
  notice: Notice = :untold,
  figure: Figure = :untold,
  // Whether each ending leaves only the adviser's snapshot, to restore with the usual settings.
  is_restored: Bool = false,
  // If not, the time of a save that's cut short goes down as recovery, as it does in the demo.
  reports_cut_saves: Bool = true,
  // These count the runs that were begun, and the saves that were advised.
  runs: Int = 0,
  local_saves: Int = 0,
  durable_saves: Int = 0,
}

// An adviser with the usual settings, but for these guesses.
pub fn guessing(local_save: Duration, durable_save: Duration) -> Adviser {
  Adviser.new(Settings { ..usual_settings, guesses: Estimates { local_save, durable_save } })
}

// Follows the advice for this long. Unless that finishes the job, it's interrupted and recovers.
pub fn Job.run(edit self, length: Duration) {
  end = @adviser.ledger.elapsed + length
  @work_and_save(end)
  if @is_done() { return }

  if @is_restored {
    @adviser = Adviser.restore(usual_settings, @adviser.snapshot())
  }

  @report(:interrupted(@ending))
  @report(:recovered(@time_until(end) + @recovery))
}

// Begins a run, and goes on until the job is done, it's told to stop, or the elapsed time is `end`.
pub fn Job.work_and_save(edit self, end: Duration) {
  if @runs == 0 and @figure is :once(left) | :renewed(left) { @adviser.set_work_left(left) }
  @runs += 1
  @look_for_notice(end)

  while not @adviser.should_stop() {
    if @step > @time_until(end) { return @report(:worked(@time_until(end))) }
    @report(:worked(@step))
    if @is_done() { return }
    @look_for_notice(end)

    :save(level) = @adviser.advise() else continue
    if level == :local { @local_saves += 1 } else { @durable_saves += 1 }
    took = if level == :local { @local_save } else { @durable_save }
    if took > @time_until(end) {
      if @reports_cut_saves { @report(:save_unfinished(level, @time_until(end))) }
      return
    }

    @report(:saved(level, took))
  }
}

fn Job.look_for_notice(edit self, end: Duration) {
  if @adviser.time_left() is not none { return }

  left = @time_until(end)
  match @notice {
    :untold => {}
    :limit(margin) => @adviser.give_notice(left, margin)
    :warning(ahead, margin) => if left <= ahead { @adviser.give_notice(left, margin) }
  }
}

fn Job.report(edit self, event: Event) {
  @adviser.report(event)
  if @figure is :renewed(left) { @adviser.set_work_left(left) }
}

fn Job.time_until(self, end: Duration) -> Duration { end - @adviser.ledger.elapsed }

fn Job.is_done(self) -> Bool { @work is some(work) and @adviser.ledger.useful() >= work }

// Does one run, and returns the work that it kept.
pub fn Job.kept_in_run(edit self, length: Duration) -> Duration {
  before = @adviser.ledger.useful()
  @run(length)
  @adviser.ledger.useful() - before
}

pub fn Job.finishes_within(edit self, runs: Int, limit: Duration) -> Bool {
  while @runs < runs and not @is_done() { @run(limit) }
  @is_done()
}

pub fn Job.run_with_limit(edit self, limit: Duration, until: Duration) {
  while @adviser.ledger.elapsed < until { @run(limit) }
}

pub fn Job.run_with_random_losses(edit self, mean_run: Duration, until: Duration, seed: Int) {
  var rng = random.new(seed)
  while @adviser.ledger.elapsed < until {
    seconds = -mean_run.float_seconds() * (1.0 - rng.float()).ln()
    @run(Duration.from_float_seconds(seconds) else panic("it's a few days at most"))
  }
}

pub fn Job.wasted(self) -> Duration { @adviser.ledger.elapsed - @adviser.ledger.useful() }

pub fn Job.percent_useful(self) -> F64 {
  100.0 * @adviser.ledger.useful().float_seconds() / @adviser.ledger.elapsed.float_seconds()
}
