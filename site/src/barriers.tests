// Giving a stand rails or panels.
import test_tabs { css }
import ./helpers {
  chosen_seat, download_seat_list, enter, figures, open_plan, report_cells, saved_plan,
}
import ./pointing { click_on_site }
import ./rules/item { Barriers, Item, Stand }
import ./rules/samples { main_stand, on_north_side, usual_plan }

with test_tabs

test "a high rail restricts the front row, and a panel walls it off" {
  stand = Stand { rows: 2, row_length: 20, base: 200, rise: 55 }
  tab = open_plan(usual_plan([main_stand(stand)]))
  expect figures(tab) == [40, 0, 0, 40]
  tab.click("Edit Main")
  expect tab.texts(css(".barriers [aria-pressed=true]")) == ["None"]
  expect not tab.is_visible("Front barrier height")
  tab.click("Rails")
  expect tab.is_visible("Front barrier height") and tab.value("Front barrier height") == "0.8"
  enter(tab, "Front barrier height", "1.1")
  expect figures(tab) == [20, 20, 0, 40] and report_cells(tab) == ["Barriers of Main", "20", "20"]
  click_on_site(tab, 25, 1145)
  expect chosen_seat(tab) == [
    "Main, row 1, seat 10",
    "Restricted",
    "The barrier of Main hides the middle of the west half and the middle of the east half.",
  ]
  tab.click("Panels")
  expect figures(tab) == [20, 0, 20, 40] and report_cells(tab) == ["Barriers of Main", "20", "20"]
  enter(tab, "Front barrier height", "1.11")
  expect tab.is_visible("Enter a number from 0.8 to 1.1.")

  // The table leads to the settings that could mend it.
  tab.click("All items")
  tab.click("Barriers of Main")
  tab.click("None")
  expect figures(tab) == [40, 0, 0, 40]
}

test "the rail across a gangway is higher, and spoils the seats beside it" {
  tab = open_plan(usual_plan([
    main_stand(Stand { rows: 4, row_length: 20, rise: 46, barriers: :rails }),
  ]))
  expect figures(tab) == [80, 0, 0, 80]
  tab.click("Edit Main")
  enter(tab, "Gangways", "1")
  expect figures(tab) == [76, 4, 0, 80]
  expect download_seat_list(tab).filter(line => line.contains("Restricted")) == [
    "Main,1,1,Restricted,The north net post hides the middle of the west half.",
    "Main,1,10,Restricted,The barrier of Main hides the north-west corner.",
    "Main,1,11,Restricted,The barrier of Main hides the north-east corner.",
    "Main,1,20,Restricted,The north net post hides the middle of the east half.",
  ]
}

test "the rails at a stand's end spoil a slanting view" {
  tab = open_plan(usual_plan([
    Item { ..main_stand(Stand { rows: 4, row_length: 8, rise: 46 }), x: 1500 },
  ]))
  expect figures(tab) == [32, 0, 0, 32]
  tab.click("Edit Main")
  tab.click("Rails")
  expect figures(tab) == [25, 7, 0, 32] and report_cells(tab) == ["Barriers of Main", "7", "7"]
}

// The eyes are 290 cm up and 1345 cm from the middle of the court. At the front panel, 1100 cm from
// it, the line to the middle of either half is 237 cm up, and the panel's top is at 140 + 110.
test "one stand's barrier blocks another stand's view" {
  front = Stand { rows: 1, row_length: 20, base: 140, barriers: :panels, front_barrier: 110 }
  back = Stand { rows: 1, row_length: 2, base: 170 }
  tab = open_plan(usual_plan([main_stand(front), on_north_side("Back", 1300, :stand(back))]))
  click_on_site(tab, 25, 1345)
  expect chosen_seat(tab)[..2] == ["Back, row 1, seat 1", "Unusable"]
  expect chosen_seat(tab).any(line => line.starts_with("The barrier of Main hides "))
}

test "barriers are drawn round three sides of the stand on the plan" {
  tab = open_plan(usual_plan([main_stand(Stand { rows: 2, row_length: 10, rise: 46 })]))
  expect tab.count(css("#plan .barrier")) == 0
  tab.click("Edit Main")
  for (label, line) in [("Rails", css(".barrier.rails")), ("Panels", css(".barrier.panels"))] {
    tab.click(label)
    expect tab.attribute(line, "d") == "M-255 160V0h510V160"
  }
}

test "a copy has the same gangways and barriers, and each change to them can be undone" {
  tab = open_plan(usual_plan([main_stand(Stand { rise: 46 })]))
  tab.click("Edit Main")
  enter(tab, "Gangways", "2")
  tab.click("Panels")
  enter(tab, "Front barrier height", "0.95")
  tab.click("Copy")
  fitted = main_stand(Stand { rise: 46, gangways: 2, barriers: :panels, front_barrier: 95 }).shape
  expect saved_plan(tab).items.map(item => item.shape) == [fitted, fitted]
  tab.click("Undo")
  for (gangways, barriers) in [(2, Barriers.panels), (2, :absent), (0, :absent)] {
    tab.click("Undo")
    expect saved_plan(tab).items == [main_stand(Stand { rise: 46, gangways, barriers })]
  }
}
