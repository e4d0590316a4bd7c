// Keeps track of how much work a job has said that it has left.
import ./notice { TimeSpan }

// What was left, and the useful work, when the figure was given. A running count could be clamped
// when lost work is added back, and would then stay wrong.
pub data Figure { work_left: TimeSpan, useful: TimeSpan }

// What's left once the job has this much useful work, or none if that's more than it was to do.
pub fn Figure.left_at(self, useful: Duration) -> Duration? {
  left = @work_left - (useful - @useful)
  if left >= 0s { left } else { none }
}
