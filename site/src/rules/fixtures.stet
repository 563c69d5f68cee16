// What "Only what I can move" leaves out of the reports. The survey itself is never cut down.
import ./plan { Plan }
import ./sight { Blockage }
import ./tally { Culprit, Spoiler, culprit_of }

// The rules of the game say where the net posts and a chair go.
fn is_fixture(plan: Plan, culprit: Culprit) -> Bool {
  match culprit {
    :net_posts => true
    :item(id) => plan.items.any(item => item.id == id and item.shape is :chair(_))
    else => false
  }
}

pub fn is_left_out(plan: Plan, culprit: Culprit) -> Bool {
  plan.shows_only_movable and is_fixture(plan, culprit)
}

pub fn shown_spoilers(plan: Plan, ranking: [Spoiler]) -> List<Spoiler> {
  ranking.filter(spoiler => not is_left_out(plan, spoiler.culprit))
}

// A restricted seat always names something that blocks it, so if only fixtures do, they stay.
pub fn shown_blockages(plan: Plan, blockages: [Blockage]) -> List<Blockage> {
  kept = blockages.filter(blockage => not is_left_out(plan, culprit_of(blockage.by)))
  if kept.is_empty() { blockages } else { kept }
}
