// Changing a plan through the left-hand column.
import json
import test_tabs { css }
import ./helpers { enter, figures, open_plan, saved_plan, small_plan }
import ./rules/item { Stand }
import ./rules/samples { placed, plan_with }

with test_tabs

test "raising a board restricts the front row, and the counts say what that cost" {
  tab = open_plan(small_plan())
  expect figures(tab) == [6, 0, 0, 6]
  tab.click("Edit Board")
  enter(tab, "Height", "1.88")
  expect figures(tab) == [6, 0, 0, 6] and tab.count(css(".change")) == 0
  enter(tab, "Height", "1.89")
  expect figures(tab) == [3, 3, 0, 6]
  expect tab.texts(css(".change")) == ["−3", "+3"] and tab.count(css(".change.good")) == 0
  enter(tab, "Height", "1")
  expect tab.texts(css(".change.good")) == ["+3", "−3"]
}

test "a slider changes the counts, and is saved, undone and redone" {
  tab = open_plan(small_plan())
  expect tab.is_disabled("Undo")
  tab.click("Edit South")
  tab.type("Rise per row slider", "20")
  tab.press("tab")
  expect figures(tab) == [3, 3, 0, 6] and tab.value("Rise per row") == "20"
  expect saved_plan(tab) == small_plan(rise: 20)
  tab.click("Undo")
  expect figures(tab) == [6, 0, 0, 6] and tab.is_disabled("Undo")
  tab.click("Redo")
  tab.reload()
  expect figures(tab) == [3, 3, 0, 6]
}

test "a number that's blank or out of range is turned down" {
  tab = open_plan(small_plan())
  tab.click("Edit South")
  for typed in ["25", "", "-3"] {
    enter(tab, "Rows", typed)
    expect tab.is_visible("Enter a number from 1 to 24.") and tab.value("Rows") == "2"
  }

  enter(tab, "Rows", "3")
  expect figures(tab)[3] == 9 and not tab.is_visible("Enter a number from 1 to 24.")
}

test "an item can be renamed, but not to nothing" {
  tab = open_plan(small_plan(board_height: 200))
  tab.click("Edit Board")
  enter(tab, "Name", " Ice cream ")
  enter(tab, "Name", "   ")
  expect tab.value("Name") == "Ice cream"
  expect tab.texts(css(".reasons li")) == ["Ice cream hides the middle of the east half."]
}

test "staggering the rows lets the second one see between heads" {
  tab = open_plan(small_plan(rise: 20))
  tab.click("Edit South")
  tab.click("Stagger the rows")
  expect figures(tab) == [6, 0, 0, 6]
}

test "another tab's change is shown, and can't be undone from here" {
  tab = open_plan(small_plan())
  tab.click("Edit South")
  enter(tab, "Rows", "3")
  tab.store(:local, "plan", json.encode(small_plan(rise: 20)))
  expect figures(tab) == [3, 3, 0, 6] and tab.is_disabled("Undo")
}

test "work goes on when the browser can't save it" {
  tab = open_plan(small_plan())
  tab.set_storage_full(true)
  tab.click("Edit South")
  enter(tab, "Rows", "3")
  expect figures(tab)[3] == 9
}

test "an arena is built up from nothing" {
  tab = open_plan(plan_with([:east_half], []))
  expect figures(tab) == [0, 0, 0, 0] and tab.is_visible("There's only sand so far.")
  expect tab.is_visible("Add a stand, and you can look from any of its seats.")
  tab.click("Add a stand")
  expect figures(tab)[3] == 8 * 16 and tab.value("Name") == "Stand 1"
  expect tab.is_visible("Click a seat to see its view.")
  tab.click("Copy")
  expect figures(tab)[3] == 256 and tab.value("North of centre") == "-11"
  for kind in ["board", "tower", "chair"] { tab.click("Add a {kind}") }
  tab.click("All items")
  expect tab.texts(css(".build li span")) == ["Stand 1", "Stand 2", "Board 1", "Tower 1", "Chair 1"]
  expect tab.texts(css(".build li small")) == ["128 seats", "128 seats", "1.0 m", "6.0 m", "1.4 m"]
}

test "removing the stand of the chosen seat empties the view, and Undo brings both back" {
  tab = open_plan(small_plan(board_height: 200))
  tab.click("Edit South")
  tab.click("Remove")
  expect figures(tab) == [0, 0, 0, 0] and tab.count(css("canvas")) == 0
  tab.press("ctrl+z")
  expect tab.texts(css(".seat-panel h2")) == ["South, row 1, seat 1"]
  tab.press("ctrl+shift+z")
  expect figures(tab) == [0, 0, 0, 0]
}

test "Delete removes the chosen item, but not while its name is being typed" {
  tab = open_plan(small_plan())
  tab.click("Edit Board")
  tab.press_in("Name", "delete")
  expect saved_plan(tab).items.size == 2
  tab.press_in(css(".item[aria-label=South]"), "delete")
  tab.press("delete")
  expect saved_plan(tab).items.map(item => item.id) == [2]
}

test "a plan that's full of seats says so" {
  largest = Stand { rows: 24, row_length: 60 }
  tab = open_plan(
    plan_with([:net], List.filled_by(5, at => placed("Huge {at}", 0, -1100, :stand(largest))))
  )
  tab.click(css(".build li:first-child button"))
  tab.press("ctrl+d")
  expect tab.is_visible("A plan can hold up to 8,000 seats.") and figures(tab)[3] == 7200
}

test "a slider that's held is shown at once, and saved as one step when it's let go" {
  tab = open_plan(small_plan())
  tab.click("Edit South")
  slider = tab.bounding_box("Rows slider")
  tab.point_at("Rows slider", slider.width / 2.0, slider.height / 2.0)
  tab.pointer_down()
  tab.point_at("Rows slider", slider.width, slider.height / 2.0)
  expect figures(tab)[3] == 72 and saved_plan(tab) == small_plan()
  tab.pointer_up()
  expect saved_plan(tab).seat_count() == 72
  tab.click("Undo")
  expect figures(tab)[3] == 6 and tab.is_disabled("Undo")
}

test "random clicking and typing never breaks the page or the counts" {
  set_time_limit(120s)
  tab = open_plan(small_plan(rise: 20))
  tab.run_random_steps(80)
  tab.reload()
  counts = figures(tab)
  expect counts[..3].sum() == counts[3] and counts[3] == saved_plan(tab).seat_count()
}
