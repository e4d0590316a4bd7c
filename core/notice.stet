// Counts down to an end that the job has been told of, such as a batch queue's time limit.
import ./events { Event }

pub type TimeSpan = Duration where it >= 0s

// The margin is the job's longest step, plus any slack that it wants for a slow save.
pub data Notice { time_left: TimeSpan, margin: TimeSpan }

pub data Countdown { notice: Notice? = none }

pub fn Countdown.record(edit self, event: Event) {
  notice = @notice else return
  time_left = notice.time_left - event.duration()
  is_machine_gone = event is :interrupted(:machine_loss | :total_loss)
  @notice = if time_left < 0s or is_machine_gone { none } else { Notice { ..notice, time_left } }
}
