// Starting afresh, and plans and seat lists as files.
import test_tabs { css, open_blank_tab, wait }
import ./helpers { enter, figures, open_plan, saved_plan, small_plan }
import ./rules/old_plans { old_harbour_file }

with test_tabs

test "starting from an example can be undone" {
  tab = open_plan(small_plan())
  tab.click("Edit Board")
  tab.click("New")
  tab.click("Dune Park qualifier")
  expect figures(tab)[3] == 3 * 5 * 18 and tab.value("Plan name") == "Dune Park qualifier"
  expect tab.is_visible("Edit Kiosk stand") and tab.count(css(".change")) == 0
  tab.click("Undo")
  expect saved_plan(tab) == small_plan()
}

// An arrow key that's held for seven seconds makes this many changes.
test "Undo still gets back to the plan before, after hundreds of changes" {
  set_time_limit(240s)
  tab = open_plan(small_plan())
  tab.click("New")
  tab.click("Empty sand")
  tab.focus(css(".item"))
  for _ in 0..210 { tab.press("right") }
  expect saved_plan(tab).items[0].x == 2100
  for _ in 0..211 { tab.press("ctrl+z") }
  expect saved_plan(tab) == small_plan() and tab.is_disabled("Undo")
}

test "a downloaded plan opens again as it was" {
  tab = open_plan(small_plan(rise: 20))
  enter(tab, "Plan name", "Week 3")
  before = saved_plan(tab)
  tab.click("Download")
  tab.click("This plan, to open later")
  file = tab.downloads()[0]
  expect file.name == "week-3.json"
  tab.click("New")
  tab.click("Empty sand")
  tab.add_file(file.name, "application/json", file.body)
  tab.type(css("input[type=file]"), file.name)
  wait(1s)
  expect saved_plan(tab) == before and figures(tab) == [3, 3, 0, 6]
}

test "a file that isn't a plan changes nothing" {
  tab = open_plan(small_plan())
  tab.add_file("notes.json", "application/json", `{"name": "Notes"}`.bytes)
  tab.type(css("input[type=file]"), "notes.json")
  wait(1s)
  expect tab.is_visible("notes.json isn't a plan that this page can open.")
  expect saved_plan(tab) == small_plan()
}

test "the seat list has every seat once, with its reasons" {
  tab = open_plan(small_plan(rise: 20))
  tab.click("Download")
  tab.click("Seat list, as a spreadsheet")
  lines = tab.downloads()[0].text().lines()
  expect lines.size == 7 and lines[0].ends_with("Stand,Row,Seat,Status,Reasons")
  expect lines[1] == "South,1,1,Clear,"
  expect lines[6]
    == `South,2,3,Restricted,"The spectator in row 1, seat 3 hides the middle of the east half."`
}

test "a plan and an earlier plan that were saved before there were gangways still open" {
  tab = open_blank_tab()
  tab.store(:local, "plan", old_harbour_file)
  tab.store(
    :local,
    "earlier-plans",
    "[{old_harbour_file.replace("Harbour Beach centre court", "Week 1")}]",
  )
  tab.visit("/")
  expect figures(tab) == [969, 463, 16, 1448] and tab.count(css(".top .alert")) == 0
  tab.click("New")
  tab.click(css("[aria-label='Earlier plans'] span", text: "Week 1"))
  expect figures(tab) == [969, 463, 16, 1448] and tab.value("Plan name") == "Week 1"
}

test "a saved plan that can't be read is reported" {
  tab = open_blank_tab()
  tab.store(:local, "plan", "damaged")
  tab.visit("/")
  expect tab.has_text(css(".top .alert"), "couldn't be read") and figures(tab)[3] == 1448
}

test "the help opens and closes" {
  tab = open_plan(small_plan())
  tab.click("How it works")
  expect tab.has_text(css("dialog"), "Remove the chosen item")
  tab.click("Close")
  expect tab.count(css("dialog")) == 0
}
