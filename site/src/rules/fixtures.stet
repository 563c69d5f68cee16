// What "Only what I can move" leaves out of the reports. The survey itself is never cut down.
import ./plan { Plan }
import ./sight { Blockage, blocks }
import ./survey { Finding, Survey }
import ./tally { Culprit, Spoiler, culprit_of }

// The rules of the game say where the net posts and a chair go.
fn is_fixture(plan: Plan, culprit: Culprit) -> Bool {
  match culprit {
    :net_posts => true
    :item(id) => plan.items.any(item => item.id == id and item.shape is :chair(_))
    else => false
  }
}

pub fn is_left_out(plan: Plan, culprit: Culprit) -> Bool {
  plan.shows_only_movable and is_fixture(plan, culprit)
}

// The claims have this account of their own, which doesn't go through `is_fixture`.
spec fn can_be_moved(culprit: Culprit, plan: Plan) -> Bool {
  culprit != :net_posts and every item in plan.items {
    if item.shape is :chair(_) { culprit != :item(item.id) }
  }
}

pub fn shown_spoilers(plan: Plan, ranking: [Spoiler]) -> List<Spoiler> {
  claim if plan.shows_only_movable {
    result == ranking.filter(spoiler => can_be_moved(spoiler.culprit, plan))
  } else {
    result == ranking
  }

  ranking.filter(spoiler => not is_left_out(plan, spoiler.culprit))
}

// A restricted seat always names something that blocks it, so if only fixtures do, they stay.
pub fn shown_blockages(plan: Plan, blockages: [Blockage]) -> List<Blockage> {
  spec movable = blockages.filter(blockage => can_be_moved(culprit_of(blockage.by), plan))
  claim if plan.shows_only_movable and not movable.is_empty() {
    result == movable
  } else {
    result == blockages
  }

  kept = blockages.filter(blockage => not is_left_out(plan, culprit_of(blockage.by)))
  if kept.is_empty() { blockages } else { kept }
}

// Whatever the switch says, the box office can tell a buyer what's really in the way.
pub proof fn no_restriction_goes_unexplained(survey: Survey, finding: Finding, plan: Plan) {
  require survey.findings.has(finding)
  claim if finding.verdict is :restricted(named) {
    not shown_blockages(plan, named).is_empty() and every blockage in shown_blockages(plan, named) {
      survey.points.has(blockage.point) and blocks(blockage, finding.seat, survey.scene)
    }
  }
}
