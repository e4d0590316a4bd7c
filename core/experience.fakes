// What a build with no trials of local saves would have learned from the same reports.
pub fn without_trial(experience: Experience) -> Experience {
  Experience { ..experience, trial: Trial.new() }
}
