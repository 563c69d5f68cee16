// Giving a stand gangways.
import json
import test_tabs { css }
import ./helpers { enter, figures, open_file, open_plan, saved_plan }
import ./pointing { click_on_site }
import ./rules/item { Stand }
import ./rules/samples { main_stand, usual_plan }

with test_tabs

const refusal = "A stand needs two seats in a row for each gangway."

test "gangways widen a stand, and its settings say how wide it is" {
  tab = open_plan(usual_plan([main_stand(Stand { rows: 1, row_length: 10 })]))
  tab.click("Edit Main")
  expect tab.value("Gangways") == "0" and tab.texts(css(".width b")) == ["5 m"]
  enter(tab, "Gangways", "2")
  expect tab.texts(css(".width b")) == ["7.4 m"] and figures(tab)[3] == 10
  tab.click("Stagger the rows")
  expect tab.texts(css(".width b")) == ["8.15 m"]
  tab.click("Rails")
  expect tab.texts(css(".width b")) == ["8.25 m"]
  enter(tab, "Gangways", "5")
  expect tab.is_visible("Enter a number from 0 to 4.") and tab.value("Gangways") == "2"
}

// From the east, there are 2 seats, a gangway, 5 seats, a gangway and 3 seats.
test "gangways are drawn on the plan, and the seats beside them keep their numbers" {
  tab = open_plan(usual_plan([
    main_stand(Stand { rows: 3, row_length: 10, rise: 46, gangways: 2 }),
  ]))
  for at, left in ["-270", "100"] {
    gangway = css(".item rect:nth-of-type({at + 2}).gangway")
    expect ["x", "width", "height"].map(name => tab.attribute(gangway, name) else "")
      == [left, "120", "240"]
  }

  for (east, number) in [(295, 2), (125, 3), (-75, 7), (-245, 8)] {
    click_on_site(tab, east, 1145)
    expect tab.texts(css(".seat-panel h2")) == ["Main, row 1, seat {number}"]
  }
}

test "a change that leaves a gangway fewer than two seats is refused" {
  (field, typed, kept) = each(("Seats in a row", "3", "4"), ("Gangways", "3", "2"))
  tab = open_plan(usual_plan([main_stand(Stand { rows: 1, row_length: 10, gangways: 2 })]))
  tab.click("Edit Main")
  enter(tab, "Seats in a row", "4")
  before = saved_plan(tab)
  expect before.seat_count() == 4 and not tab.is_visible(refusal)
  control = each(field, "{field} slider")
  enter(tab, control, typed)
  expect tab.is_visible(refusal) and saved_plan(tab) == before
  expect tab.value(control) == kept and figures(tab)[3] == 4
}

test "a file with too many gangways is refused" {
  plan = usual_plan([main_stand(Stand { rows: 1, row_length: 10, gangways: 2 })])
  (good, bad) = each((`"row_length":10`, `"row_length":3`), (`"gangways":2`, `"gangways":5`))
  tab = open_plan(plan)
  open_file(tab, "week.json", json.encode(plan).replace(good, bad))
  expect tab.is_visible("week.json isn't a plan that this page can open.")
  expect saved_plan(tab) == plan
}
