// Looks for better heights for a stand.
import ./item { Stand }
import ./seating { floor_of }
import ./survey { Finding }
import ./tally { count_seats }

// Guides to safety at sports grounds allow a slope of about 35 degrees, which is 7 in 10.
fn is_safe_slope(stand: Stand) -> Bool { stand.rise * 10 <= stand.tread * 7 }

// The stands to try, from the lowest and cheapest to the highest.
pub fn trials_for(stand: Stand) -> List<Stand> {
  var trials = List<Stand>()
  for base in [20, 60, 100, 140, 180, 240] {
    for rise in [25, 30, 35, 40, 45, 50, 55] { trials.push(Stand { ..stand, base, rise }) }
  }

  trials.filter(is_safe_slope).sorted_by(trial => floor_of(trial, trial.rows))
}

// Whether some seat that was usable no longer is.
spec fn loses_a_seat(before: [Finding], after: [Finding]) -> Bool {
  any was in before {
    was.verdict is not :unusable(_)
      and any now in after { now.seat.id == was.seat.id and now.verdict is :unusable(_) }
  }
}

// An unusable seat is left empty, which clears the view from behind it. That's no way to win.
pub fn is_better(trial: [Finding], most_clear: Int, original: [Finding]) -> Bool {
  claim result
    == (trial.count(it => it.verdict is :clear) > most_clear and not loses_a_seat(original, trial))

  if count_seats(trial).clear <= most_clear { return false }
  unusable = Set.of(trial.filter(it => it.verdict is :unusable(_)).map(it => it.seat.id))
  original.all(was => was.verdict is :unusable(_) or not unusable.has(was.seat.id))
}
