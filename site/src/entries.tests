// What's typed in a field counts once the person turns to something else, even without Enter. The
// press that finishes an entry still takes what was under it.
import test_tabs { css }
import ./helpers { figures, open_plan, saved_plan, small_plan }
import ./pointing { Hand, open_for, pixel_of, stroke }
import ./rules/plan { Plan }
import ./upsets { Upset, check_drag, check_taps, open_to_upset }

with test_tabs

table Field  | label: Str     | typed: Str {
  board_name | "Name"         | "Ice cream"
  board_size | "Width"        | "4"
  site_size  | "West to east" | "50"
}

fn is_entered(field: Field, plan: Plan) -> Bool {
  match field {
    :board_name => plan.items[1].name == "Ice cream"
    :board_size => plan.items[1].shape is :board(board) and board.width == 400
    :site_size => plan.site.length == 50
  }
}

// Each of these changes what's chosen, and so can take a field off the page.
type Elsewhere = seat | sand | spectator | obstacle | new_item

fn target_of(elsewhere: Elsewhere) -> Text {
  match elsewhere {
    :seat => css(".item[aria-label=South] .deck")
    :sand => css("#plan")
    :spectator => css(".model .eye")
    :obstacle => css(".obstacle")
    :new_item => "Add a tower"
  }
}

test "no field loses its entry, whatever a finger taps next" {
  set_time_limit(240s)
  field = Field.all[each(0..Field.all.size)]
  elsewhere = Elsewhere.all[each(0..Elsewhere.all.size)]
  tab = open_plan(small_plan(rise: 20))
  if elsewhere == :spectator { tab.click("3D") }
  if field != :site_size { tab.click("Edit Board") }
  tab.type(field.label, field.typed)
  tab.tap(target_of(elsewhere))
  expect is_entered(field, saved_plan(tab))
}

test "a number that's left half entered goes to its own item, and no other" {
  tab = open_plan(small_plan())
  tab.click("Edit South")
  tab.type("Rows", "3")
  tab.click("Stagger the rows")
  tab.type("East of centre", "2")
  tab.click(css(".item[aria-label=Board]"))
  items = saved_plan(tab).items
  expect items[0].shape is :stand(stand) and stand.rows == 3 and stand.is_staggered
  expect items.map(item => item.x) == [200, 400] and tab.value("East of centre") == "4"
}

test "a height that's left half entered is kept when a finger taps a seat" {
  tab = open_plan(small_plan())
  tab.click("Edit Board")
  tab.type("Height", "2")
  tab.tap(css(".item[aria-label=South] .deck"))
  expect figures(tab) == [3, 3, 0, 6] and tab.value("Name") == "South"
}

test "a click that also finishes an entry takes the seat that was under it" {
  set_time_limit(120s)
  hand = each(Hand.finger, Hand.mouse)
  (item, field, typed) = each(("", "West to east", "60"), ("TV tower", "North of centre", "-9"))
  tab = open_for(hand, :desktop)
  if item != "" { tab.click("Edit {item}") }
  tab.type(field, typed)
  stroke(tab, hand, pixel_of(tab, 825.0, 1545.0), 0.0)
  expect tab.texts(css(".seat-panel h2")) == ["North stand, row 6, seat 6"]
  expect tab.value("Name") == "North stand" and tab.is_enabled("Undo")
}

const entries: List<Upset> = [:longer_site, :warning, :moved_stand]

test "however an entry moves the plan, a tap chooses what was there and changes nothing else" {
  set_time_limit(240s)
  check_taps(each(Hand.finger, Hand.mouse), entries[each(0..entries.size)])
}

test "however an entry moves the plan, a dragged thing goes just the way that the hand went" {
  set_time_limit(120s)
  check_drag(each(Hand.finger, Hand.mouse), entries[each(0..entries.size)])
}

test "however an entry moves the model, a tap takes the seat that was there" {
  set_time_limit(120s)
  (hand, upset) = (each(Hand.finger, Hand.mouse), entries[each(0..entries.size)])
  tab = open_to_upset(hand, upset)
  tab.click("3D")
  (seat, eye) = (tab.texts(css(".seat-panel h2")), tab.bounding_box(css(".model .eye")))
  tab.click("Row in front")
  if upset.chosen != "" { tab.click("Edit {upset.chosen}") }
  tab.type(upset.field, upset.typed)
  stroke(tab, hand, (eye.x + eye.width / 2.0, eye.y + eye.height / 2.0), 1.0)
  expect tab.texts(css(".seat-panel h2")) == seat and tab.is_enabled("Undo")
}
