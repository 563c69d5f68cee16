// Asking the page to find better heights for a stand.
import test_tabs { becomes_true, wait }
import ./helpers { figures, open_plan, saved_plan, small_plan }

with test_tabs

// Behind a 2 m board, the front row's eyes have to be above 200 × 1045 / 894 = 234 cm, which is a
// floor of 114, and the lowest tried above that is 140. Heads then reach 272 cm, so the second
// row's eyes have to be above 272 × 1125 / 1045 = 293 cm, which is a rise of 33, and the lowest
// tried is 35.
test "the search picks the lowest heights that clear the most seats, as one step to undo" {
  tab = open_plan(small_plan(rise: 10, board_height: 200))
  tab.click("Edit South")
  tab.click("Find better heights")
  expect becomes_true(5s, () => tab.is_visible("New heights for South give 6 more clear seats."))
  expect tab.value("Front row height") == "1.4" and tab.value("Rise per row") == "35"
  expect figures(tab) == [6, 0, 0, 6]
  tab.click("Undo")
  expect figures(tab) == [0, 6, 0, 6]
}

test "a stand that can't be bettered is left alone" {
  tab = open_plan(small_plan())
  tab.click("Edit South")
  tab.click("Find better heights")
  expect becomes_true(5s, () => tab.is_visible("None of the 42 heights tried does better."))
  expect tab.is_disabled("Undo")
}

test "a change during the search stops it, and isn't overwritten" {
  tab = open_plan(small_plan(rise: 10))
  tab.click("Edit South")
  tab.click("Find better heights")
  wait(100ms)
  tab.click("Stagger the rows")
  wait(2s)
  expect tab.is_visible("The plan changed, so the search was stopped.")
  expect saved_plan(tab).items[0].shape is :stand(stand) and stand.is_staggered and stand.rise == 10
}
