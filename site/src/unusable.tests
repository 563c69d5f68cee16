// Which seats the page takes off sale, and what it says of them.
import test_tabs { css }
import ./helpers { download_seat_list, enter, figures, open_plan, report_cells }
import ./rules/item { Board, Item, Stand }
import ./rules/samples { on_north_side, placed, usual_plan }

with test_tabs

test "a stand with its back to the court is unusable, and says so" {
  stand = Stand { rows: 4, row_length: 16, base: 100, rise: 40 }
  tab = open_plan(usual_plan([placed("North", 0, 1800, :stand(stand))]))
  expect figures(tab) == [0, 0, 64, 64]
  expect report_cells(tab) == ["Facing away from the court", "64", "64"]
  tab.click("Facing away from the court")
  expect tab.texts(css(".verdict, .reasons li"))
    == ["Unusable", "This seat faces away from the court."]
}

// The eyes are 45 cm behind the stand's edge.
test "a seat that's exactly side on to the middle of the court doesn't face away" {
  stand = placed("North", 45, 1500, :stand(Stand { rows: 1, row_length: 2, base: 100 }))
  tab = open_plan(usual_plan([Item { ..stand, facing: 90 }]))
  expect figures(tab) == [0, 2, 0, 2]
  tab.click("Edit North")
  enter(tab, "East of centre", "0.46")
  expect figures(tab) == [0, 0, 2, 2]
}

// The back row's floor is 2.38 m up, so its room ends at 4.28 m.
test "a board overhead takes only the seats whose room its face or its legs are in" {
  tab = open_plan(usual_plan([
    on_north_side("North", 1100, :stand(Stand { rows: 4, row_length: 20, base: 100, rise: 46 })),
    on_north_side("Banner", 1380, :board(Board { width: 1200, height: 100, lift: 600 })),
  ]))
  expect figures(tab) == [80, 0, 0, 80]
  tab.click("Edit Banner")
  enter(tab, "Off the ground", "4.28")
  expect figures(tab) == [80, 0, 0, 80]
  enter(tab, "Off the ground", "4.27")
  expect figures(tab) == [60, 0, 20, 80]
  enter(tab, "Off the ground", "6")
  enter(tab, "Width", "6")
  expect figures(tab) == [78, 0, 2, 80]
  expect download_seat_list(tab).filter(line => line.contains("Unusable")) == [
    "North,4,5,Unusable,Banner takes up this seat's room.",
    "North,4,16,Unusable,Banner takes up this seat's room.",
  ]
}
