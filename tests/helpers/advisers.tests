// Sets up an adviser for a test, by telling it a story.
import checkpoint { Adviser, Event, Settings }

// A notice is its time left and its margin. It and the figure are given before the story.
pub fn adviser_after(
  settings: Settings,
  story: [Event],
  notice: (Duration, Duration)? = none,
  figure: Duration? = none,
) -> Adviser {
  var adviser = Adviser.new(settings)
  if notice is some((time_left, margin)) { adviser.give_notice(time_left, margin) }
  if figure is some(work_left) { adviser.set_work_left(work_left) }
  report_all(story, edit adviser)
  adviser
}

pub fn report_all(story: [Event], edit adviser: Adviser) {
  for event in story { adviser.report(event) }
}

pub fn repeated(times: Size, story: [Event]) -> List<Event> {
  List.filled(times, copy story).flat_map(events => copy events)
}
