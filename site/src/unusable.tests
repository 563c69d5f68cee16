// Which seats the page takes off sale, and what it says of them.
import test_tabs { css }
import ./helpers { enter, figures, open_plan }
import ./rules/item { Item, Stand }
import ./rules/samples { placed, usual_plan }

with test_tabs

test "a stand with its back to the court is unusable, and says so" {
  stand = Stand { rows: 4, row_length: 16, base: 100, rise: 40 }
  tab = open_plan(usual_plan([placed("North", 0, 1800, :stand(stand))]))
  expect figures(tab) == [0, 0, 64, 64]
  expect tab.texts(css(".reports td")) == ["Facing away from the court", "64", "64"]
  tab.click("Facing away from the court")
  expect tab.texts(css(".verdict, .reasons li"))
    == ["Unusable", "This seat faces away from the court."]
}

// The eyes are 45 cm behind the stand's edge.
test "a seat that's exactly side on to the middle of the court doesn't face away" {
  stand = placed("North", 45, 1500, :stand(Stand { rows: 1, row_length: 2, base: 100 }))
  tab = open_plan(usual_plan([Item { ..stand, facing: 90 }]))
  expect figures(tab) == [0, 2, 0, 2]
  tab.click("Edit North")
  enter(tab, "East of centre", "0.46")
  expect figures(tab) == [0, 0, 2, 2]
}
