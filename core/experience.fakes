// These let adviser/snapshot.tests leave out private fields that earlier builds didn't keep.

pub fn without_stall(experience: Experience) -> Experience {
  Experience { ..experience, stall: Stall.new() }
}

pub fn without_trial(experience: Experience) -> Experience {
  Experience { ..experience, trial: Trial.new() }
}
