// Sets up an adviser for a test, by telling it a story.
import checkpoint { Adviser, Estimates, Event, Settings }

// This plans a local save about every 8 minutes, and a durable one every few hours.
pub const costly = Settings {
  ceiling: 100h,
  guesses: Estimates { local_save: 10s, durable_save: 5m, between_crashes: 3h },
}

// Only a ceiling, a deadline or a trial gives this job a reason to save.
pub const slow_local_saves = Settings {
  ceiling: 24h,
  guesses: Estimates {
    local_save: 10m,
    durable_save: 3m,
    between_crashes: 1_000_000h,
    between_machine_losses: 1_000_000h,
  },
}

// A notice is its time left and its margin. It and the figure are given before the story.
pub fn adviser_after(
  settings: Settings,
  story: [Event],
  notice: (Duration, Duration)? = none,
  figure: Duration? = none,
) -> Adviser {
  var adviser = Adviser.new(settings)
  if notice is some((time_left, margin)) { adviser.give_notice(time_left, margin) }
  if figure is some(work_left) { adviser.set_work_left(work_left) }
  report_all(story, edit adviser)
  adviser
}

pub fn report_all(story: [Event], edit adviser: Adviser) {
  for event in story { adviser.report(event) }
}

pub fn repeated(times: Size, story: [Event]) -> List<Event> {
  List.filled(times, copy story).flat_map(events => copy events)
}
