// No two things in a plan have the same name.
import json
import test_tabs { css, open_blank_tab, open_tab }
import ./helpers { download_seat_list, enter, open_file, saved_plan }
import ./rules/item { Board, Stand }
import ./rules/samples { placed, plan_with }

with test_tabs

test "a thing can't be renamed to another's name" {
  tab = open_tab("/")
  tab.click("Edit South stand")
  enter(tab, "Name", each("North stand", " TV tower "))
  expect tab.is_visible("That name is taken by something else in this plan.")
  expect tab.value("Name") == "South stand" and tab.is_disabled("Undo")
  enter(tab, "Name", "north stand")
  expect saved_plan(tab).items[..2].map(item => item.name) == ["North stand", "north stand"]
}

// Stands named North, North and North 2, and a board named North.
fn text_with_repeats() -> Text {
  pair = Stand { rows: 1, row_length: 2 }
  items = [
    placed("North", -500, -1000, :stand(pair)),
    placed("Repeat 1", 300, -1000, :stand(pair)),
    placed("North 2", 500, -1000, :stand(pair)),
    placed("Repeat 2", 0, 1000, :board(Board {})),
  ]
  json.encode(plan_with([:net], items)).replace("Repeat 1", "North").replace("Repeat 2", "North")
}

test "a file or a saved plan with repeated names opens with the later ones numbered" {
  tab = open_blank_tab()
  is_file = each(true, false)
  if not is_file { tab.store(:local, "plan", text_with_repeats()) }
  tab.visit("/")
  if is_file { open_file(tab, "repeats.json", text_with_repeats()) }
  expect tab.texts(css(".build li span")) == ["North", "North 3", "North 2", "North 4"]
  expect download_seat_list(tab) == [
    "North,1,1,Clear,", "North,1,2,Clear,", "North 3,1,1,Clear,", "North 3,1,2,Clear,",
    "North 2,1,1,Clear,", "North 2,1,2,Clear,",
  ]
}
