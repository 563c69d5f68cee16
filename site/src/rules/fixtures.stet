// What "Only what I can move" leaves out of the reports. The survey itself is never cut down.
import ./plan { Plan }
import ./tally { Culprit, Spoiler }

// The rules of the game say where the net posts and a chair go.
fn is_fixture(plan: Plan, culprit: Culprit) -> Bool {
  match culprit {
    :net_posts => true
    :item(id) => plan.items.any(item => item.id == id and item.shape is :chair(_))
    else => false
  }
}

pub fn is_left_out(plan: Plan, culprit: Culprit) -> Bool {
  plan.shows_only_movable and is_fixture(plan, culprit)
}

pub fn shown_spoilers(plan: Plan, ranking: [Spoiler]) -> List<Spoiler> {
  ranking.filter(spoiler => not is_left_out(plan, spoiler.culprit))
}
