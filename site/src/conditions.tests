// Choosing the court points, the crowd's hats and the size of the site.
import test_tabs { css }
import ./helpers { enter, figures, open_plan, small_plan }

with test_tabs

test "dropping a point clears the seats that missed it, but the last point has to stay" {
  tab = open_plan(small_plan(board_height: 200))
  tab.click("Points and crowd")
  expect figures(tab) == [3, 3, 0, 6]
  tab.click("Middle of the east half")
  expect figures(tab) == [6, 0, 0, 6] and tab.count(css(".mark")) == 1
  tab.click("Top of the net")
  expect tab.is_visible("Keep at least one court point to look at.")
  expect tab.is_checked("Top of the net")
}

// At the board, the lines to the near sideline are 220 × 494 / 645 = 168 cm up from the front row,
// and 260 × 494 / 725 = 177 cm from the second.
test "a seat that misses most of the points is unusable" {
  tab = open_plan(small_plan(board_height: 200))
  tab.click("Points and crowd")
  tab.click("South-east corner")
  expect figures(tab) == [0, 3, 3, 6]
  expect tab.texts(css(".reasons li")) == [
    "Most of the points are hidden, even with no crowd.",
    "Board hides the middle of the east half and the south-east corner.",
  ]
}

// A rise of 30 cm only just clears a bare head.
test "hats spoil a row that only just saw over bare heads" {
  tab = open_plan(small_plan(rise: 30))
  tab.click("Points and crowd")
  expect figures(tab) == [6, 0, 0, 6]
  tab.click(each("Caps", "Sun hats"))
  expect figures(tab) == [3, 3, 0, 6]
  tab.click("No hats")
  expect figures(tab) == [6, 0, 0, 6]
}

test "seats beyond a smaller site are unusable" {
  tab = open_plan(small_plan())
  tab.click("Edit South")
  enter(tab, "North of centre", "-14")
  tab.click("All items")
  enter(tab, "West to east", "30")
  expect figures(tab)[2] == 0
  enter(tab, "North to south", "30")
  expect figures(tab)[2] == 3 and tab.is_visible("Edge of the site")
}

test "each point's box is at its place on the court" {
  tab = open_plan(small_plan())
  tab.click("Points and crowd")
  (court, box) = (tab.bounding_box(css(".conditions rect")), tab.bounding_box("North-east corner"))
  expect (box.x + box.width / 2.0 - court.x - court.width).abs() < 3.0
  expect (box.y + box.height / 2.0 - court.y).abs() < 3.0
}
