// Starting afresh, and plans and seat lists as files.
import test_tabs { css, open_blank_tab }
import ./helpers {
  download_plan, download_seat_list, enter, figures, open_file, open_plan, saved_plan, small_plan,
  start_from,
}
import ./rules/old_plans { old_harbour_file }

with test_tabs

test "starting from an example can be undone" {
  tab = open_plan(small_plan())
  tab.click("Edit Board")
  start_from(tab, "Dune Park qualifier")
  expect figures(tab)[3] == 3 * 5 * 18 and tab.value("Plan name") == "Dune Park qualifier"
  expect tab.is_visible("Edit Kiosk stand") and tab.count(css(".change")) == 0
  tab.click("Undo")
  expect saved_plan(tab) == small_plan()
}

// An arrow key that's held for seven seconds makes this many changes.
test "Undo still gets back to the plan before, after hundreds of changes" {
  set_time_limit(240s)
  tab = open_plan(small_plan())
  start_from(tab, "Empty sand")
  tab.focus(css(".item"))
  for _ in 0..210 { tab.press("right") }
  expect saved_plan(tab).items[0].x == 2100
  for _ in 0..211 { tab.press("ctrl+z") }
  expect saved_plan(tab) == small_plan() and tab.is_disabled("Undo")
}

test "a downloaded plan opens again as it was" {
  tab = open_plan(small_plan(rise: 20))
  enter(tab, "Plan name", "Week 3")
  before = saved_plan(tab)
  file = download_plan(tab)
  expect file.name == "week-3.json"
  start_from(tab, "Empty sand")
  open_file(tab, file.name, file.text())
  expect saved_plan(tab) == before and figures(tab) == [3, 3, 0, 6]
}

test "a file that isn't a plan changes nothing" {
  tab = open_plan(small_plan())
  open_file(tab, "notes.json", `{"name": "Notes"}`)
  expect tab.is_visible("notes.json isn't a plan that this page can open.")
  expect saved_plan(tab) == small_plan()
}

test "the seat list has every seat once, with its reasons" {
  tab = open_plan(small_plan(rise: 20))
  lines = download_seat_list(tab)
  expect lines.size == 6 and lines[0] == "South,1,1,Clear,"
  expect lines[5]
    == `South,2,3,Restricted,"The spectator in row 1, seat 3 hides the middle of the east half."`
}

test "a plan and an earlier plan that were saved before there were gangways still open" {
  tab = open_blank_tab()
  tab.store(:local, "plan", old_harbour_file)
  tab.store(
    :local,
    "earlier-plans",
    "[{old_harbour_file.replace("Harbour Beach centre court", "Week 1")}]",
  )
  tab.visit("/")
  expect figures(tab) == [969, 463, 16, 1448] and tab.count(css(".top .alert")) == 0
  tab.click("New")
  tab.click(css("[aria-label='Earlier plans'] span", text: "Week 1"))
  expect figures(tab) == [969, 463, 16, 1448] and tab.value("Plan name") == "Week 1"
}

test "a saved plan that can't be read is reported" {
  tab = open_blank_tab()
  tab.store(:local, "plan", "damaged")
  tab.visit("/")
  expect tab.has_text(css(".top .alert"), "couldn't be read") and figures(tab)[3] == 1448
}

test "the help opens and closes" {
  tab = open_plan(small_plan())
  tab.click("How it works")
  expect tab.has_text(css("dialog"), "Remove the chosen item")
  tab.click("Close")
  expect tab.count(css("dialog")) == 0
}
