// Requiring a way out for every seat.
import test_tabs
import ./helpers {
  chosen_seat, download_plan, download_seat_list, enter, enter_for, figures, open_file, open_plan,
  report_cells, saved_plan, start_from, warnings,
}
import ./rules/item { Stand }
import ./rules/old_plans { old_harbour_file }
import ./rules/samples { main_stand, mast, requiring_way_out, usual_plan }

with test_tabs

const require_way_out = "Require a way out"

test "with Require a way out on, a seat is unusable unless it's within 14 of a gangway" {
  tab = open_plan(usual_plan([main_stand(Stand { rows: 2, row_length: 44, rise: 46 })]))
  expect not tab.is_checked(require_way_out)
  tab.click(require_way_out)
  expect figures(tab) == [0, 0, 88, 88] and report_cells(tab) == ["No way out", "88", "88"]
  tab.click("No way out")
  expect chosen_seat(tab)[1..] == ["Unusable", "This seat has no way out."]
  enter_for(tab, "Main", "Gangways", "2")
  expect figures(tab) == [86, 2, 0, 88]
  enter_for(tab, "Main", "Gangways", "1")
  expect figures(tab) == [50, 6, 32, 88]
  tab.click(require_way_out)
  expect figures(tab) == [82, 6, 0, 88]
  tab.click("Undo")
  expect figures(tab) == [50, 6, 32, 88] and tab.is_checked(require_way_out)
}

const four_rows = main_stand(Stand { rows: 4, row_length: 20, rise: 46, gangways: 1 })
const shut_by_mast = "Gangway 1 of Main is shut by Mast."

test "a shut gangway takes its seats off sale if a way out is required, and otherwise only warns" {
  tab = open_plan(requiring_way_out([four_rows, mast(0, 1445)]))
  expect figures(tab) == [78, 2, 0, 80] and warnings(tab).is_empty()
  enter_for(tab, "Mast", "North of centre", "14.44")
  expect figures(tab) == [0, 0, 80, 80] and report_cells(tab) == ["No way out", "80", "80"]
  expect warnings(tab) == [shut_by_mast]
  tab.click(require_way_out)
  expect figures(tab) == [78, 2, 0, 80] and warnings(tab) == [shut_by_mast]
}

test "a mast in a seat cuts off the end of its row, and in a gangway the end of every row" {
  tab = open_plan(requiring_way_out([four_rows, mast(285, 1380)]))
  expect figures(tab) == [72, 2, 6, 80] and warnings(tab).is_empty()
  enter_for(tab, "Main", "Gangways", "2")
  expect figures(tab) == [57, 3, 20, 80] and warnings(tab) == [shut_by_mast]
}

test "an old file opens as it was, and keeps new settings through a reload and a download" {
  set_time_limit(120s)
  tab = open_plan(requiring_way_out([]))
  open_file(tab, "harbour.json", old_harbour_file)
  expect figures(tab) == [969, 463, 16, 1448] and not tab.is_checked(require_way_out)
  for at, name in [
    "North stand", "South stand", "West stand", "East stand", "Sunset corner", "Sunrise corner",
  ] {
    tab.click("Edit {name}")
    enter(tab, "Gangways", if at < 2 { "2" } else { "1" })
    tab.click("Rails")
    tab.click("All items")
  }

  tab.click(require_way_out)
  fitted = [915, 497, 36, 1448]
  expect figures(tab) == fitted and warnings(tab).is_empty()
  expect download_seat_list(tab).filter(line => line.contains("no way out"))
    == ["South stand,1,1,Unusable,This seat has no way out."]

  tab.reload()
  expect figures(tab) == fitted
  before = saved_plan(tab)
  file = download_plan(tab)
  start_from(tab, "Empty sand")
  expect not tab.is_checked(require_way_out)
  open_file(tab, file.name, file.text())
  expect figures(tab) == fitted and saved_plan(tab) == before
}
