// The view from a seat is always of the plan as it is now.
import test_tabs { BrowserTab, TestColor, css, wait }
import ./helpers { enter, open_plan }
import ./rules/item { Board, Item, Stand }
import ./rules/samples { placed, plan_with }

with test_tabs

fn open_with_large_board() -> BrowserTab {
  board = placed("Cola", 0, 950, :board(Board { width: 3000, height: 500 }))
  stand = placed("South", 300, -1000, :stand(Stand { rows: 1, row_length: 2, base: 600 }))
  open_plan(plan_with([:net], [stand, Item { ..board, facing: 180 }]))
}

// Colours from two columns of the view, which cross the board's name and the site's far edge.
fn colors(tab: BrowserTab) -> List<TestColor> {
  wait(100ms)
  List.filled_by(
    60,
    at => tab.color_at(css("canvas"), if at < 30 { 200.0 } else { 440.0 }, F64(at % 30 * 4)),
  )
}

test "a board's new name is painted at once" {
  set_time_limit(120s)
  tab = open_with_large_board()
  before = colors(tab)
  tab.click("Edit Cola")
  enter(tab, "Name", "Bank")
  expect colors(tab) != before
}

test "after a change of any name, size or place, the view is what a reload would paint" {
  set_time_limit(240s)
  (is_of_board, field, typed) = each(
    (false, "North to south", "30"),
    (true, "Name", "Bank"),
    (true, "Height", "1"),
    (true, "North of centre", "20"),
  )
  tab = open_with_large_board()
  before = colors(tab)
  if is_of_board { tab.click("Edit Cola") }
  enter(tab, field, typed)
  changed = colors(tab)
  tab.reload()
  expect changed == colors(tab) and changed != before
}
