// The list of plans that were replaced by another, newest first.
import ./examples { Example }
import ./plan { Plan }

const max_earlier = 10

// An unchanged example can always be had from the menu.
pub fn is_worth_keeping(plan: Plan) -> Bool {
  not Example.all.any(example => example.plan() == plan)
}

pub fn with_newest(earlier: [Plan], plan: Plan) -> List<Plan> {
  claim 1 <= result.size <= 10 and result[0] == plan

  // The others keep their order, and only those after the ninth are dropped.
  spec others = earlier.filter(other => other != plan)
  claim result[1..] == others[..min(others.size, 9)]

  var kept = [plan] + earlier.filter(other => other != plan)
  kept.truncate(max_earlier)
  kept
}

// How a plan comes to replace the one on screen: by New or Open, from the list, or by Undo or Redo.
pub type Arrival = opened | chosen | returned

// The list once `shown` has replaced `left`. It's none if there's no room for `left`.
pub fn list_after(earlier: [Plan], left: Plan, shown: Plan, arrival: Arrival) -> List<Plan>? {
  claim if result is some(after) and is_worth_keeping(left) { after.has(left) }
  claim if result is some(after) and earlier.size <= 10 { after.size <= 10 }

  // Only New and Open may drop a plan. Nothing else takes off any but the one that it shows.
  claim if result is some(after) and arrival != :opened {
    every plan in earlier { after.has(plan) or plan == shown }
  }

  // It refuses only if ten other plans are listed.
  claim if result is none { earlier.count(plan => plan != left and plan != shown) >= 10 }

  rest = earlier.filter(plan => plan != shown)
  if not is_worth_keeping(left) {
    return if arrival == :chosen { rest } else { earlier }
  }

  match arrival {
    :opened => with_newest(earlier, left)
    :returned if earlier.has(left) => earlier
    :returned if earlier.size < max_earlier => with_newest(earlier, left)
    :chosen | :returned => {
      if rest.count(plan => plan != left) >= max_earlier { return none }
      with_newest(rest, left)
    }
  }
}

// Why the plan on screen couldn't be listed.
pub type Shortage = list_is_full | storage_is_full

// `shown` once took the place of `left` on screen, and may have come off the list to do so.
pub data Replacement { left: Plan, shown: Plan, is_from_list: Bool }

// Whether Undo or Redo has to list `left` as it goes on to `shown`. An ordinary change lists
// nothing. A replacement lists a plan that came off the list or gave way to one that did, since the
// browser may have no other copy of it.
pub fn must_be_listed(past: [Replacement], left: Plan, shown: Plan) -> Bool {
  is_replacement = past.any(
    it => (it.left == left and it.shown == shown) or (it.left == shown and it.shown == left)
  )
  is_replacement and past.any(it => it.is_from_list and (it.left == left or it.shown == left))
}
