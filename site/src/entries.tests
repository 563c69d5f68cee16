// What's typed in a field counts once the person turns to something else, even without Enter.
import test_tabs { css }
import ./helpers { open_plan, saved_plan, small_plan }
import ./rules/plan { Plan }

with test_tabs

table Field  | label: Str     | typed: Str {
  board_name | "Name"         | "Ice cream"
  board_size | "Width"        | "4"
  site_size  | "West to east" | "50"
}

fn is_entered(field: Field, plan: Plan) -> Bool {
  match field {
    :board_name => plan.items[1].name == "Ice cream"
    :board_size => plan.items[1].shape is :board(board) and board.width == 400
    :site_size => plan.site.length == 50
  }
}

// Each of these changes what's chosen, and so can take a field off the page.
type Elsewhere = seat | sand | spectator | obstacle | new_item

fn target_of(elsewhere: Elsewhere) -> Text {
  match elsewhere {
    :seat => css(".item[aria-label=South] .deck")
    :sand => css("#plan")
    :spectator => css(".model .eye")
    :obstacle => css(".obstacle")
    :new_item => "Add a tower"
  }
}

test "no field loses its entry, whatever a finger taps next" {
  set_time_limit(240s)
  field = Field.all[each(0..Field.all.size)]
  elsewhere = Elsewhere.all[each(0..Elsewhere.all.size)]
  tab = open_plan(small_plan(rise: 20))
  if elsewhere == :spectator { tab.click("3D") }
  if field != :site_size { tab.click("Edit Board") }
  tab.type(field.label, field.typed)
  tab.tap(target_of(elsewhere))
  expect is_entered(field, saved_plan(tab))
}
