// Counts down to an end that the job has been told of, such as a batch queue's time limit.
import ./events { Event }

pub type TimeSpan = Duration where it >= 0s

// The margin is the job's longest step, plus any slack that it wants for a slow save.
pub data Notice { time_left: TimeSpan, margin: TimeSpan }

pub data Countdown {
  notice: Notice? = none,
  // Whether some save has finished since the job last started or recovered. A notice may come
  // later.
  has_saved: Bool = false,
}

pub fn Countdown.record(edit self, event: Event, is_planned_stop: Bool) {
  if event is :saved(_, _) { @has_saved = true }
  if event is :recovered(_) { @has_saved = false }

  notice = @notice else return
  time_left = notice.time_left - event.duration()
  has_ended = is_planned_stop or event is :interrupted(:machine_loss | :total_loss)
  @notice = if has_ended or time_left < 0s { none } else { Notice { ..notice, time_left } }
}
