// The list of plans that were replaced by another, newest first.
import ./examples { Example }
import ./plan { Plan }

const max_earlier = 10

// An unchanged example can always be had from the menu.
pub fn is_worth_keeping(plan: Plan) -> Bool {
  not Example.all.any(example => example.plan() == plan)
}

pub fn with_newest(earlier: [Plan], plan: Plan) -> List<Plan> {
  claim 1 <= result.size <= 10 and result[0] == plan

  // The others keep their order, and only those after the ninth are dropped.
  spec others = earlier.filter(other => other != plan)
  claim result[1..] == others[..min(others.size, 9)]

  var kept = [plan] + earlier.filter(other => other != plan)
  kept.truncate(max_earlier)
  kept
}
