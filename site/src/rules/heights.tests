import ./samples { south_stand }
import ./seating { seats_of }
import ./survey { Verdict }

test "the trials go up in height, none is too steep, and only the heights differ" (stand: Stand) {
  trials = trials_for(stand)
  tops = trials.map(trial => trial.base + (trial.rows - 1) * trial.rise)
  expect trials.size >= 30 and tops == tops.sorted()
  for trial in trials {
    expect F64(trial.rise).atan2(F64(trial.tread)) < 0.611
    expect Stand { ..trial, base: stand.base, rise: stand.rise } == stand
  }
}

// So many clear seats, then restricted ones, then unusable ones.
fn findings_of(clear: Int, restricted: Int, unusable: Int) -> List<Finding> {
  seats = seats_of(south_stand(Stand {}))
  verdicts = List.filled(clear, Verdict.clear)
    + List.filled(restricted, Verdict.restricted([]))
    + List.filled(unusable, Verdict.unusable(:off_site))
  List.filled_by(verdicts.size, at => Finding { seat: seats[at], verdict: verdicts[at] })
}

test "more clear seats aren't better if others become unusable" {
  original = findings_of(5, 5, 1)
  expect is_better(findings_of(6, 4, 1), 5, original)
  expect not is_better(findings_of(9, 0, 2), 5, original)
  expect not is_better(original, 5, original)
}
