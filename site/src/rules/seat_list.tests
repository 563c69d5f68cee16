import random
import ./arenas { draw_fitted_plan, draw_plan }
import ./examples { Example }
import ./item { ItemId, max_items }
import ./sight { Blockage }
import ./survey { Finding }

fn name_of(plan: Plan, id: ItemId) -> Text { plan.items.filter(item => item.id == id)[0].name }

// Whether one of the sentences says that this thing hides this point.
fn tells_of(blockage: Blockage, reasons: Str, plan: Plan, finding: Finding) -> Bool {
  own = finding.seat.id.stand
  subject: Text = match blockage.by {
    :item(id) => if id == own { "This stand itself" } else { name_of(plan, id) }
    :barrier(id) => "The barrier of {name_of(plan, id)}"
    :net_post(post) => "The {post.name} net post"
    :spectator(seat) => {
      stand = if seat.stand == own { "" } else { "{name_of(plan, seat.stand)}, " }
      "The spectator in {stand}row {seat.row}, seat {seat.number}"
    }
  }

  reasons.split('.')
    .list()
    .any(
      sentence => sentence.trim().starts_with("{subject} hides ")
        and sentence.contains("the {blockage.point.label.lower_ascii()}")
    )
}

fn check_seat_list(plan: Plan) {
  survey = Survey(plan)
  lines = seat_list(plan, survey).lines()
  expect lines.size == 1 + plan.seat_count()
  for at, finding in survey.findings {
    seat = finding.seat.id
    status = match finding.verdict {
      :clear => "Clear"
      :restricted(_) => "Restricted"
      :unusable(_) => "Unusable"
    }

    start = "{name_of(plan, seat.stand)},{seat.row},{seat.number},{status},"
    expect lines[at + 1].starts_with(start)
    reasons = lines[at + 1][start.size..].replace("\"", "")
    match finding.verdict {
      :clear => expect reasons == ""
      :restricted(named) | :unusable(:walled_off(named)) => {
        expect named.all(blockage => tells_of(blockage, reasons, plan, finding))
        expect reasons.split_text(" hides ").list().size == 1 + Set.of(named.map(it => it.by)).size
      }
      :unusable(:built_over(ids)) =>
        expect reasons == ids.map(id => "{name_of(plan, id)} takes up this seat's room.").join(" ")
      :unusable(:off_site) => expect reasons == "This seat is beyond the edge of the site."
      :unusable(:in_free_zone) => expect reasons == "This seat is in the players' free zone."
      :unusable(:facing_away) => expect reasons == "This seat faces away from the court."
      :unusable(:no_way_out) => expect reasons == "This seat has no way out."
    }
  }
}

test "the box office gets every seat of a drawn arena, with its status and all its reasons" {
  var rng = random.new(each(0..8))
  check_seat_list(draw_plan(edit rng, max_items))
  check_seat_list(draw_fitted_plan(edit rng, max_items))
}

test "the box office gets every seat of the largest example" {
  check_seat_list(Example.finals.plan())
}
