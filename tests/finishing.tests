// Jobs with a set amount of work, which follow the advice under a time limit until they finish.
import checkpoint { Adviser, Estimates, Event, Settings }

// What a job says of its work left: nothing, a figure at the start, or one after each report.
type Figure = untold | once(Duration) | renewed(Duration)

data Job {
  work: Duration,
  limit: Duration,
  figure: Figure,
  step: Duration = 1m,
  local_save: Duration = 5s,
  durable_save: Duration = 3m,
  // This is none if the job gives no notice of its limit.
  margin: Duration? = none,
  adviser: Adviser = guessing(5s, 3m),
  runs: Int = 0,
}

fn guessing(local_save: Duration, durable_save: Duration) -> Adviser {
  settings = Settings { ceiling: 24h, guesses: Estimates { local_save, durable_save } }
  Adviser.new(settings) catch _ { panic("the settings are good") }
}

fn Job.is_done(self) -> Bool { @adviser.ledger.useful() >= @work }

fn Job.finishes_within(edit self, runs: Int) -> Bool {
  while @runs < runs and not @is_done() { @run() }
  @is_done()
}

fn Job.run(edit self) {
  if @runs == 0 and @figure is :once(left) | :renewed(left) { @adviser.set_work_left(left) }
  if @margin is some(margin) { @adviser.give_notice(@limit, margin) }
  @runs += 1

  end = @adviser.ledger.elapsed + @limit
  @work_and_save(end)
  if @is_done() { return }
  @report(:interrupted(:machine_loss))
  @report(:recovered(end - @adviser.ledger.elapsed + 10m))
}

fn Job.work_and_save(edit self, end: Duration) {
  while not @adviser.should_stop() {
    var left = end - @adviser.ledger.elapsed
    @report(:worked(min(@step, left)))
    if @step > left or @is_done() { return }
    left -= @step

    :save(level) = @adviser.advise() else continue
    took = if level == :local { @local_save } else { @durable_save }
    if took > left { return @report(:save_unfinished(level, left)) }
    @report(:saved(level, took))
  }
}

fn Job.report(edit self, event: Event) {
  @adviser.report(event)
  if @figure is :renewed(left) { @adviser.set_work_left(left) }
}

test "with no figure, a job that guessed far too long a durable save finishes in 7 runs" {
  var job = Job { work: 90m, limit: 1h, figure: :untold, adviser: guessing(5s, 2h) }
  expect job.finishes_within(7) and job.runs == 7
  expect job.adviser.ledger.elapsed / 1m == 471
}

test "a true figure doesn't stall that job" {
  var job = Job { work: 90m, limit: 1h, figure: :once(90m), adviser: guessing(5s, 2h) }
  expect job.finishes_within(8)
}

test "a true figure doesn't stall a job whose durable save once hung" {
  var job = Job { work: 5h, limit: 4h, figure: :once(5h) }
  job.report(:worked(10m))
  job.report(:save_unfinished(:durable, 6h))
  job.report(:interrupted(:machine_loss))
  job.report(:recovered(10m))
  expect job.finishes_within(20)
}

test "a true figure doesn't stall a job whose durable save only just fits" {
  var job = Job {
    work: 60m,
    limit: 1h,
    figure: :once(60m),
    local_save: 5m,
    durable_save: 57m,
    adviser: guessing(5m, 57m),
  }

  expect job.finishes_within(40)
}

test "a figure that's renewed too low doesn't stall a job" {
  var job = Job { work: 10h, limit: 4h, figure: :renewed(1m) }
  expect job.finishes_within(12)
}

test "a job whose work fits in its notice finishes, though a durable save wouldn't fit" {
  var job = Job {
    work: 15m,
    limit: 20m,
    figure: :once(15m),
    durable_save: 30m,
    margin: 1m,
    adviser: guessing(5s, 30m),
  }

  expect job.finishes_within(1)
  expect job.adviser.ledger.saving == 0s and job.adviser.ledger.elapsed == 15m
}

test "a last save that fits is still made, though the work would have fitted too" {
  var job = Job {
    work: 50m,
    limit: 1h,
    figure: :once(50m),
    durable_save: 30m,
    margin: 1m,
    adviser: guessing(5s, 30m),
  }

  job.adviser.set_work_left(50m)
  job.adviser.give_notice(1h, 1m)
  job.work_and_save(1h)
  expect job.adviser.ledger.saved_durably == 29m and job.adviser.should_stop()
}

type Minutes = Int where 10 <= it <= 600
type Thousandths = Int where 10 <= it <= 1000

// A time, in quarters of the limit. It may be far too short or far too long.
type Quarters = Int where 0 <= it <= 12

// The step takes any part of the limit, and a durable save any part of what's left.
test "under any limit that a step and a save fit in, work goes on being kept, whatever the figure" (
  minutes: Minutes,
  step_part: Thousandths,
  durable_part: Thousandths,
  local_part: Thousandths,
  guesses: (Quarters, Quarters),
  said: Quarters,
  margin: Quarters?,
) {
  limit = minutes * 1m
  step = limit * step_part / 1000
  var job = Job {
    work: 1000 * limit,
    limit,
    figure: each(Figure.untold, Figure.once(limit * said / 4), Figure.renewed(limit * said / 4)),
    step,
    local_save: limit * local_part / 1000,
    durable_save: (limit - step) * durable_part / 1000,
    margin: margin.map(quarters => step * quarters / 4),
    adviser: guessing(limit * guesses.0 / 4, limit * guesses.1 / 4),
  }

  for _ in 0..3 {
    kept = job.adviser.ledger.saved_durably
    for _ in 0..40 {
      job.run()
      if job.adviser.ledger.saved_durably > kept { break }
    }

    expect job.adviser.ledger.saved_durably > kept
  }
}

test "with a true figure and notice, work that fits where no durable save does takes just one run" (
  minutes: Minutes,
  work_part: Thousandths,
  steps: Minutes,
  local_part: Thousandths,
  excess: Quarters,
  margin: Quarters,
) {
  limit = minutes * 1m
  step = limit * work_part / 1000 / steps
  local_save = limit * local_part / 1000
  durable_save = limit + limit * excess / 4 + 1us
  var job = Job {
    work: step * steps,
    limit,
    figure: :once(step * steps),
    step,
    local_save,
    durable_save,
    margin: step * margin / 4,
    adviser: guessing(local_save, durable_save),
  }

  expect job.finishes_within(1)
}
