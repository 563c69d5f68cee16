test "the trials go up in height, none is too steep, and only the heights differ" (stand: Stand) {
  trials = trials_for(stand)
  tops = trials.map(trial => trial.base + (trial.rows - 1) * trial.rise)
  expect trials.size >= 30 and tops == tops.sorted()
  for trial in trials {
    expect F64(trial.rise).atan2(F64(trial.tread)) < 0.611
    expect Stand { ..trial, base: stand.base, rise: stand.rise } == stand
  }
}

test "more clear seats aren't better if others become unusable" {
  original = Counts { clear: 5, restricted: 5, unusable: 1 }
  expect is_better(Counts { clear: 6, restricted: 4, unusable: 1 }, original, original)
  expect not is_better(Counts { clear: 9, restricted: 0, unusable: 2 }, original, original)
  expect not is_better(original, original, original)
}
