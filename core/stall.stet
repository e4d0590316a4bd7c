// Gets a job moving again when machine losses keep coming with no durable save between them.
//
// A run is the time spent working and saving from one machine loss to the next. The plan takes its
// length to be random, so under a time limit it can start every durable save too late. The remedy
// is a deadline for each run's first durable save, which comes sooner until work is kept.
import bytes { Bytes }

// Jobs with random losses have a few barren runs in a row too, but seldom this many long ones.
const strikes_before_deadline = 4

pub type Stall {
  // Whether the machine has been lost since the last durable save.
  is_barren: Bool = false,
  // The runs that have counted toward a stall since that save.
  strikes: Int where 0 <= it <= strikes_before_deadline = 0,
  // How far into a run its first durable save is due, or none if the job has never stalled.
  deadline: Duration? = none,
  // Whether this run has had its try. Below the ceilings it gets just one, so that a store that's
  // down, or a save that crashes keep cutting short, can't take all of the job's time.
  has_tried: Bool = false,
}

pub Stall is Bytes

pub fn Stall.new() -> Stall { Stall {} }

// Whether the run has reached its deadline, and still has its try. `running` is its length so far.
pub fn Stall.is_at_deadline(self, running: Duration) -> Bool {
  @is_barren and not @has_tried and @deadline is some(deadline) and running >= deadline
}

pub fn Stall.count_durable_save(edit self) {
  @is_barren = false
  @strikes = 0
}

pub fn Stall.count_unfinished_durable_save(edit self, running: Duration) {
  if @is_at_deadline(running) { @has_tried = true }
}

// `earlier` has the lengths of the latest runs before this one, oldest first.
pub fn Stall.end_run(edit self, length: Duration, earlier: [Duration], durable_save: Duration) {
  if not @is_barren {
    // It takes two runs to show that there's room, so that one lucky one can't bring a stall back.
    @relax(min(length, earlier.max() else length) - durable_save)
  } else if earlier.all(other => length >= three_quarters(other)) {
    // A much shorter run than the others was just unlucky, and says nothing about a limit.
    @tighten(length)
  }

  @is_barren = true
  @has_tried = false
}

fn Stall.tighten(edit self, length: Duration) {
  @strikes = min(@strikes + 1, strikes_before_deadline)
  if @strikes == strikes_before_deadline {
    @deadline = three_quarters(min(@deadline else length, length))
  }
}

// `room` is the time that a run leaves for work, after one durable save. The save waits for a safe
// point, which can be twice as far in as the deadline, and a local save may come between. So two
// fifths of the room is safe with any length of step that fits at all.
fn Stall.relax(edit self, room: Duration) {
  if @deadline is some(deadline) { @deadline = max(deadline, room / 5 * 2) }
}

fn three_quarters(time: Duration) -> Duration { time / 4 * 3 }
