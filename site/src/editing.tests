// Changing a plan through the left-hand column.
import json
import test_tabs { css, open_tab, role }
import ./helpers { enter, figures, open_plan, saved_plan, small_plan }
import ./rules/item { Stand }
import ./rules/samples { placed, plan_with }

with test_tabs

test "raising a board restricts the front row, and the counts say what that cost" {
  tab = open_plan(small_plan())
  expect figures(tab) == [6, 0, 0, 6]
  tab.click("Edit Board")
  enter(tab, "Height", "1.88")
  expect figures(tab) == [6, 0, 0, 6] and tab.count(css(".change")) == 0
  enter(tab, "Height", "1.89")
  expect figures(tab) == [3, 3, 0, 6]
  expect tab.texts(css(".change")) == ["−3", "+3"]
}

test "a slider changes the counts, and is saved, undone and redone" {
  tab = open_plan(small_plan())
  expect tab.is_disabled("Undo")
  tab.click("Edit South")
  tab.type("Rise per row slider", "20")
  tab.press("tab")
  expect figures(tab) == [3, 3, 0, 6] and tab.value("Rise per row") == "20"
  expect saved_plan(tab) == small_plan(rise: 20)
  tab.click("Undo")
  expect figures(tab) == [6, 0, 0, 6] and tab.is_disabled("Undo")
  tab.click("Redo")
  tab.reload()
  expect figures(tab) == [3, 3, 0, 6]
}

test "a number that's blank or out of range is turned down" {
  tab = open_plan(small_plan())
  tab.click("Edit South")
  for typed in ["25", "", "-3"] {
    enter(tab, "Rows", typed)
    expect tab.is_visible("Enter a number from 1 to 24.") and tab.value("Rows") == "2"
  }

  enter(tab, "Rows", "3")
  expect figures(tab)[3] == 9 and not tab.is_visible("Enter a number from 1 to 24.")
}

test "an item can be renamed, but not to nothing" {
  tab = open_plan(small_plan(board_height: 200))
  tab.click("Edit Board")
  enter(tab, "Name", " Ice cream ")
  enter(tab, "Name", "   ")
  expect tab.value("Name") == "Ice cream"
  expect tab.texts(css(".reasons li")) == ["Ice cream hides the middle of the east half."]
}

test "staggering the rows lets the second one see between heads" {
  tab = open_plan(small_plan(rise: 20))
  tab.click("Edit South")
  tab.click("Stagger the rows")
  expect figures(tab) == [6, 0, 0, 6]
}

test "another tab's change is shown, and can't be undone from here" {
  tab = open_plan(small_plan())
  tab.click("Edit South")
  enter(tab, "Rows", "3")
  tab.store(:local, "plan", json.encode(small_plan(rise: 20)))
  expect figures(tab) == [3, 3, 0, 6] and tab.is_disabled("Undo")
}

test "work goes on when the browser can't save it" {
  tab = open_plan(small_plan())
  tab.set_storage_full(true)
  tab.click("Edit South")
  enter(tab, "Rows", "3")
  expect figures(tab)[3] == 9
}
