// Asking the page to find better heights for a stand.
import test_tabs { becomes_true, wait }
import ./helpers { figures, open_plan, saved_plan, small_plan, warnings }
import ./rules/item { Board, Item, Stand }
import ./rules/samples { main_stand, on_north_side, usual_plan }

with test_tabs

// Behind a 2 m board, the front row's eyes have to be above 200 × 1045 / 894 = 234 cm, which is a
// floor of 114, and the lowest tried above that is 140. Heads then reach 272 cm, so the second
// row's eyes have to be above 272 × 1125 / 1045 = 293 cm, which is a rise of 33, and the lowest
// tried is 35.
test "the search picks the lowest heights that clear the most seats, as one step to undo" {
  tab = open_plan(small_plan(rise: 10, board_height: 200))
  tab.click("Edit South")
  tab.click("Find better heights")
  expect becomes_true(5s, () => tab.is_visible("New heights for South give 6 more clear seats."))
  expect tab.value("Front row height") == "1.4" and tab.value("Rise per row") == "35"
  expect figures(tab) == [6, 0, 0, 6]
  tab.click("Undo")
  expect figures(tab) == [0, 6, 0, 6]
}

test "a stand that can't be bettered is left alone" {
  tab = open_plan(small_plan())
  tab.click("Edit South")
  tab.click("Find better heights")
  expect becomes_true(5s, () => tab.is_visible("None of the 42 heights tried does better."))
  expect tab.is_disabled("Undo")
}

test "a change during the search stops it, and isn't overwritten" {
  tab = open_plan(small_plan(rise: 10))
  tab.click("Edit South")
  tab.click("Find better heights")
  wait(100ms)
  tab.click("Stagger the rows")
  wait(2s)
  expect tab.is_visible("The plan changed, so the search was stopped.")
  expect saved_plan(tab).items[0].shape is :stand(stand) and stand.is_staggered and stand.rise == 10
}

// A rise of 50 would clear all of Front, but wall off Back.
test "the search doesn't free one stand's seats by taking another's off sale" {
  tab = open_plan(usual_plan([
    on_north_side("Front", 1100, :stand(Stand { rows: 2, row_length: 10, base: 20, rise: 25 })),
    on_north_side("Back", 1300, :stand(Stand { rows: 1, row_length: 4, base: 180 })),
    on_north_side("Board", 920, :board(Board { width: 2000, height: 180 })),
  ]))
  expect figures(tab) == [0, 4, 20, 24]
  tab.click("Edit Front")
  tab.click("Find better heights")
  expect becomes_true(5s, () => not tab.is_disabled("Undo"))
  expect figures(tab) == [16, 8, 0, 24]
  expect tab.value("Front row height") == "1.8" and tab.value("Rise per row") == "45"
}

test "the search may shut a gangway, but not if the plan requires a way out" {
  (is_required, base, rise, after) =
    each((false, 140, 45, [10, 6, 0, 16]), (true, 100, 40, [6, 10, 0, 16]))
  stand = Stand { rows: 2, row_length: 8, base: 60, rise: 30, gangways: 1 }
  var plan = usual_plan([
    main_stand(stand),
    on_north_side("Wall", 920, :board(Board { width: 2000, height: 160 })),
    Item { ..on_north_side("Banner", 1300, :board(Board { lift: 360 })), facing: 90 },
  ])
  plan.requires_way_out = is_required
  tab = open_plan(plan)
  expect figures(tab) == [0, 0, 16, 16] and warnings(tab).is_empty()
  tab.click("Edit Main")
  tab.click("Find better heights")
  expect becomes_true(5s, () => not tab.is_disabled("Undo"))
  expect figures(tab) == after and warnings(tab).is_empty() == is_required
  expect saved_plan(tab).items[0].shape == :stand(Stand { ..stand, base, rise })
  expect saved_plan(tab).requires_way_out == is_required
}
