// Puts a survey into words.
import ./closures { Closure }
import ./court { CourtPoint }
import ./earlier { Shortage }
import ./fixtures { shown_blockages }
import ./item { Item, ItemId, max_items }
import ./plan { Plan, Refusal, max_seats }
import ./scene { Source }
import ./seating { SeatId }
import ./sight { Blockage }
import ./survey { Finding }
import ./tally { Culprit }

pub fn item_name(plan: Plan, id: ItemId) -> Text { plan.item(id)?.name else "Removed item" }

pub fn seat_name(plan: Plan, seat: SeatId) -> Text {
  "{item_name(plan, seat.stand)}, row {seat.row}, seat {seat.number}"
}

pub fn culprit_name(plan: Plan, culprit: Culprit) -> Text {
  match culprit {
    :item(id) => item_name(plan, id)
    :barriers(stand) => "Barriers of {item_name(plan, stand)}"
    :heads(stand) => "Heads in {item_name(plan, stand)}"
    :net_posts => "Net posts"
    :free_zone => "Players' free zone"
    :site_edge => "Edge of the site"
    :facing_away => "Facing away from the court"
    :no_way_out => "No way out"
  }
}

fn source_name(plan: Plan, source: Source, viewer: SeatId) -> Text {
  match source {
    :item(id) if id == viewer.stand => "This stand itself"
    :item(id) => item_name(plan, id)
    :barrier(stand) => "The barrier of {item_name(plan, stand)}"
    :net_post(post) => "The {post.name} net post"
    :spectator(seat) if seat.stand == viewer.stand =>
      "The spectator in row {seat.row}, seat {seat.number}"
    :spectator(seat) => "The spectator in {seat_name(plan, seat)}"
  }
}

// Such as "a, b and c".
fn listed(words: [Text]) -> Text {
  last = words.last() else return ""
  if words.size == 1 { last } else { "{words[..words.size - 1].join(", ")} and {last}" }
}

// A sentence for each thing that's in the way.
fn explain_blockages(plan: Plan, blockages: [Blockage], viewer: SeatId) -> List<Text> {
  var hidden_by = Map<Source, List<CourtPoint>>()
  for blockage in blockages {
    hidden_by.get_or_insert(blockage.by, []).push(blockage.point)
  }

  hidden_by.map((source, points) => {
    names = points.map(point => "the {point.label.lower_ascii()}")
    "{source_name(plan, source, viewer)} hides {listed(names)}."
  })
}

// Why a seat has its status, in sentences.
pub fn explain(plan: Plan, finding: Finding) -> List<Text> {
  claim if finding.verdict is :restricted(named) and not named.is_empty() { not result.is_empty() }

  match finding.verdict {
    :clear => ["Every chosen court point can be seen from here."]
    :restricted(blockages) =>
      explain_blockages(plan, shown_blockages(plan, blockages), finding.seat.id)
    :unusable(:off_site) => ["This seat is beyond the edge of the site."]
    :unusable(:in_free_zone) => ["This seat is in the players' free zone."]
    :unusable(:built_over(ids)) => ids.map(id => "{item_name(plan, id)} takes up this seat's room.")
    :unusable(:facing_away) => ["This seat faces away from the court."]
    :unusable(:walled_off(blockages)) => {
      ["Most of the points are hidden, even with no crowd."]
        + explain_blockages(plan, blockages, finding.seat.id)
    }
    :unusable(:no_way_out) => ["This seat has no way out."]
  }
}

pub fn warn_of(trespassers: [Item]) -> Text {
  verb = if trespassers.size == 1 { "reaches" } else { "reach" }
  "{listed(trespassers.map(item => item.name))} {verb} into the players' free zone or the court."
}

pub fn warn_of_closure(plan: Plan, closure: Closure) -> Text {
  names = closure.by.map(id => item_name(plan, id))
  "Gangway {closure.gangway} of {item_name(plan, closure.stand)} is shut by {listed(names)}."
}

pub fn explain_refusal(refusal: Refusal) -> Text {
  match refusal {
    :too_many_items => "A plan can hold up to {max_items} things."
    :too_many_seats => "A plan can hold up to {max_seats.with_commas()} seats."
    :no_such_item => "That's no longer in the plan."
    :last_point => "Keep at least one court point to look at."
    :name_taken => "That name is taken by something else in this plan."
    :too_many_gangways => "A stand needs two seats in a row for each gangway."
  }
}

// Why this plan wasn't replaced.
pub fn explain_shortage(plan: Plan, shortage: Shortage) -> Text {
  reason = match shortage {
    :list_is_full => "the list of earlier plans is full"
    :storage_is_full => "the browser's storage is full or turned off"
  }

  "{plan.name} is still open, because {reason}, and it would be lost."
}
