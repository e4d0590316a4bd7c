// Jobs with a set amount of work, which follow the advice under a time limit until they finish.
import ./helpers/advisers { report_all }
import ./helpers/job { Figure, Job, guessing }

test "with no figure, a job that guessed far too long a durable save finishes in 7 runs" {
  var job = Job { work: 90m, adviser: guessing(5s, 2h) }
  expect job.finishes_within(7, limit: 1h) and job.runs == 7
  expect job.adviser.ledger.elapsed / 1m == 471
}

test "a true figure doesn't stall that job" {
  var job = Job { work: 90m, figure: :once(90m), adviser: guessing(5s, 2h) }
  expect job.finishes_within(8, limit: 1h)
}

test "a true figure doesn't stall a job whose durable save once hung" {
  var job = Job { work: 5h, figure: :once(5h), adviser: guessing(5s, 3m) }
  report_all([:worked(10m), :save_unfinished(:durable, 6h)], edit job.adviser)
  report_all([:interrupted(:machine_loss), :recovered(10m)], edit job.adviser)
  expect job.finishes_within(20, limit: 4h)
}

test "a true figure doesn't stall a job whose durable save only just fits" {
  var job = Job {
    work: 60m,
    figure: :once(60m),
    local_save: 5m,
    durable_save: 57m,
    adviser: guessing(5m, 57m),
  }

  expect job.finishes_within(40, limit: 1h)
}

test "a figure that's renewed too low doesn't stall a job" {
  var job = Job { work: 10h, figure: :renewed(1m), adviser: guessing(5s, 3m) }
  expect job.finishes_within(12, limit: 4h)
}

test "a job whose work fits in its notice finishes, though a durable save wouldn't fit" {
  var job = Job {
    work: 15m,
    figure: :once(15m),
    durable_save: 30m,
    notice: :limit(margin: 1m),
    adviser: guessing(5s, 30m),
  }

  expect job.finishes_within(1, limit: 20m)
  expect job.adviser.ledger.saving == 0s and job.adviser.ledger.elapsed == 15m
}

test "a last save that fits is still made, though the work would have fitted too" {
  var job = Job {
    work: 50m,
    figure: :once(50m),
    durable_save: 30m,
    notice: :limit(margin: 1m),
    adviser: guessing(5s, 30m),
  }

  job.work_and_save(end: 1h)
  expect job.adviser.ledger.saved_durably == 29m and job.adviser.should_stop()
}

type Minutes = Int where 10 <= it <= 600
type Thousandths = Int where 10 <= it <= 1000

// A time, in quarters of the limit. It may be far too short or far too long.
type Quarters = Int where 0 <= it <= 12

// The step takes any part of the limit, and a durable save any part of what's left.
test "under any limit that a step and a save fit in, work goes on being kept, whatever the figure" (
  minutes: Minutes,
  step_part: Thousandths,
  durable_part: Thousandths,
  local_part: Thousandths,
  guesses: (Quarters, Quarters),
  said: Quarters,
  margin: Quarters?,
) {
  limit = minutes * 1m
  step = limit * step_part / 1000
  var job = Job {
    work: 1000 * limit,
    figure: each(Figure.untold, Figure.once(limit * said / 4), Figure.renewed(limit * said / 4)),
    step,
    local_save: limit * local_part / 1000,
    durable_save: (limit - step) * durable_part / 1000,
    notice: if margin is some(quarters) { :limit(margin: step * quarters / 4) } else { :untold },
    adviser: guessing(limit * guesses.0 / 4, limit * guesses.1 / 4),
  }

  for _ in 0..3 {
    kept = job.adviser.ledger.saved_durably
    for _ in 0..40 {
      job.run(limit)
      if job.adviser.ledger.saved_durably > kept { break }
    }

    expect job.adviser.ledger.saved_durably > kept
  }
}

test "with a true figure and notice, work that fits where no durable save does takes just one run" (
  minutes: Minutes,
  work_part: Thousandths,
  steps: Minutes,
  local_part: Thousandths,
  excess: Quarters,
  margin: Quarters,
) {
  limit = minutes * 1m
  step = limit * work_part / 1000 / steps
  local_save = limit * local_part / 1000
  durable_save = limit + limit * excess / 4 + 1us
  var job = Job {
    work: step * steps,
    figure: :once(step * steps),
    step,
    local_save,
    durable_save,
    notice: :limit(margin: step * margin / 4),
    adviser: guessing(local_save, durable_save),
  }

  expect job.finishes_within(1, limit)
}
