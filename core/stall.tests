// The arithmetic of the deadline. tests/stall.tests has what the rule does for a job.

// Each run is its length, and whether a durable save of 30m finished in it.
fn stall_after(runs: [(Duration, Bool)]) -> Stall {
  var stall = Stall.new(), earlier = List<Duration>()
  for (length, has_saved) in [(1h, true)] + runs {
    if has_saved { stall.count_durable_save() }
    stall.end_run(length, earlier, 30m)
    earlier.push(length)
  }

  stall
}

fn barren(runs: Size) -> List<(Duration, Bool)> { List.filled(runs, (1h, false)) }

test "the fourth barren run sets a deadline, and each one after it takes off a quarter" {
  expect stall_after(barren(3)).deadline is none
  expect stall_after(barren(4)).deadline == 45m
  expect stall_after(barren(5)).deadline == 33m + 45s
}

test "a durable save starts the count again, and the deadline stays" {
  expect stall_after(barren(3) + [(1h, true)] + barren(3)).deadline is none
  expect stall_after(barren(4) + [(1h, true)] + barren(3)).deadline == 45m
}

test "a run that's much shorter than another neither counts nor starts the count again" {
  expect stall_after(barren(3) + [(44m, false)]).deadline is none
  expect stall_after(barren(3) + [(45m, false)]).deadline == 33m + 45s
  expect stall_after(barren(3) + [(44m, false), (1h, false)]).deadline == 45m
}

test "the deadline rises only as far as two runs have shown room for" {
  expect stall_after(barren(30) + [(1h, true)]).deadline == 12m
  expect stall_after(barren(4) + [(8h, true)]).deadline == 45m
  expect stall_after(barren(4) + [(8h, true), (9h, true)]).deadline == 3h
}

test "a run's try isn't spent before its deadline, and the next run gets another" {
  var stall = stall_after(barren(4))
  stall.count_unfinished_durable_save(44m)
  expect not stall.is_at_deadline(45m - 1us) and stall.is_at_deadline(45m)
  stall.count_unfinished_durable_save(46m)
  expect not stall.is_at_deadline(50m)
  stall.end_run(1h, [1h], 30m)
  expect stall.is_at_deadline(50m)
}
