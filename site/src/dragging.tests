// Working on the plan with a pointer and the keys.
import test_tabs { BrowserTab, css, open_tab, wait }
import ./pointing { click_on_site, point_on_site }
import ./rules/examples { Example }
import ./rules/frame { nearest }
import ./rules/item { Board, Chair, Item, Shape, Stand, Tower }
import ./rules/placing { kind_of }
import ./rules/reference { pose_of, sitters_of }
import ./rules/samples { placed, plan_with }
import ./helpers { enter, figures, open_plan, places, small_plan }

with test_tabs

fn start_dragging_board(tab: BrowserTab) {
  point_on_site(tab, 500, -900)
  tab.pointer_down()
  point_on_site(tab, 0, -700)
  point_on_site(tab, -500, -800)
}

test "clicking a seat shows it, with a line to each point, and moves nothing" {
  tab = open_plan(small_plan(board_height: 200))
  click_on_site(tab, 350, -1125)
  expect tab.texts(css(".seat-panel h2, .verdict")) == ["South, row 2, seat 2", "Clear"]
  expect tab.count(css(".sightlines line.hidden")) == 0
  click_on_site(tab, 400, -1050)
  expect tab.texts(css(".seat-panel h2, .verdict")) == ["South, row 1, seat 3", "Restricted"]
  ends = ["x1", "y1", "x2", "y2"].map(
    name => tab.attribute(css(".sightlines line.hidden"), name) else ""
  )
  expect ends == ["400", "1045", "400", "0"]
  expect tab.value("Name") == "South" and tab.is_disabled("Undo")
}

test "a seat can be clicked while zoomed in, and in a turned stand" {
  tab = open_tab("/")
  tab.resize(1440, 900)
  tab.click("Zoom in")
  wait(1s)
  click_on_site(tab, 75, 1145)
  expect tab.texts(css(".seat-panel h2")) == ["North stand, row 1, seat 21"]
  tab.click("Zoom out")
  wait(1s)

  // That's 45 cm behind the front of a stand that faces south-east, and 275 cm to its right.
  click_on_site(tab, -1450 - 32 - 194, 1000 + 32 - 194)
  expect tab.texts(css(".seat-panel h2")) == ["Sunset corner, row 1, seat 12"]
}

test "a seat can be clicked just behind a board, or where another stand's name is" {
  tab = open_plan(
    plan_with(
      [:net],
      [
        placed("Lower tier", 0, -1000, :stand(Stand { rows: 3 })),
        placed("Upper tier", 0, -1240, :stand(Stand { rows: 6, base: 260 })),
        placed("Board", 0, -990, :board(Board {})),
      ],
    )
  )
  click_on_site(tab, 25, -1363)
  expect tab.texts(css(".seat-panel h2")) == ["Upper tier, row 2, seat 9"]
  click_on_site(tab, 225, -1035)
  expect tab.texts(css(".seat-panel h2")) == ["Lower tier, row 1, seat 13"]
}

// Something that faces as the stand does, so far to its right and ahead of it.
fn beside(stand: Item, right: F64, ahead: F64, shape: Shape) -> Item {
  spot = pose_of(stand).spot(right, ahead, 0.0)
  Item {
    ..stand,
    name: "A neighbouring {kind_of(shape).name}",
    x: nearest(spot.x),
    y: nearest(spot.y),
    shape,
  }
}

test "each seat shows when it's clicked, with one of everything hard against its stand" {
  set_time_limit(240s)
  shape = Shape.stand(Stand { rows: 3, row_length: 4, is_staggered: true })
  stand = placed("Hemmed in", 0, -1500, shape, facing: each(0, 135))
  tab = open_plan(
    plan_with(
      [:net],
      [
        stand,
        beside(stand, 0.0, 80.0, :stand(Stand { rows: 1, row_length: 4 })),
        beside(stand, 0.0, -248.0, :board(Board {})),
        beside(stand, -138.0, -45.0, :tower(Tower { width: 50 })),
        beside(stand, 153.0, -125.0, :chair(Chair {})),
      ],
    )
  )
  for sitter in sitters_of(stand) {
    click_on_site(tab, nearest(sitter.eye().x), nearest(sitter.eye().y))
    expect tab.texts(css(".seat-panel h2"))
      == ["Hemmed in, row {sitter.id.row}, seat {sitter.id.number}"]
  }
}

test "the sand beside a board, or a stand's name, picks it up and gives it the keys" {
  tab = open_plan(small_plan())
  (name, x, y) = each(("Board", 500, -860), ("South", 350, -1250))
  (east, north, _) = places(tab, name)[0]
  point_on_site(tab, x, y)
  tab.pointer_down()
  point_on_site(tab, x + 1000, y)
  tab.pointer_up()
  tab.press("up")
  expect places(tab, name) == [(east + 1000, north + 10, 0)]
}

test "the counts follow a drag, which is one step to undo" {
  tab = open_plan(small_plan(board_height: 200))
  start_dragging_board(tab)
  expect figures(tab) == [6, 0, 0, 6] and places(tab, "Board") == [(400, -900, 0)]
  tab.pointer_up()
  expect places(tab, "Board") == [(-600, -800, 0)]
  tab.click("Undo")
  expect figures(tab) == [3, 3, 0, 6] and tab.is_disabled("Undo")
}

test "a touch that's taken away puts the item back" {
  tab = open_plan(small_plan(board_height: 200))
  board = css(".item[aria-label=Board]")
  tab.finger_down(board, 5.0, 2.0)
  tab.finger_move(css(".drawing"), 100.0, 300.0)
  expect figures(tab) == [6, 0, 0, 6]
  tab.cancel_touch()
  expect figures(tab) == [3, 3, 0, 6] and tab.is_disabled("Undo")
}

test "an item can't be dragged off the site" {
  tab = open_plan(small_plan())
  start_dragging_board(tab)
  point_on_site(tab, -2650, -900)
  tab.pointer_up()
  expect places(tab, "Board") == [(-2600, -900, 0)]
}

test "the handle turns an item" {
  tab = open_plan(small_plan())
  tab.click("Edit Board")
  point_on_site(tab, 400, -590)
  tab.pointer_down()
  point_on_site(tab, -100, -400)
  tab.pointer_up()
  expect places(tab, "Board") == [(400, -900, 315)]
}

test "the keys move and turn the item that has the focus" {
  tab = open_plan(small_plan())
  click_on_site(tab, 500, -900)
  for key in ["left", "left", "shift+up", "right", "down", "r", "r", "shift+r"] { tab.press(key) }
  expect places(tab, "Board") == [(390, -810, 15)]
}

test "the up arrow moves an item only north, though it's off the grid or beyond the site" {
  tab = open_plan(small_plan())
  (typed, east) = each(("3.54", 354), ("35", 3500))
  tab.click("Edit Board")
  enter(tab, "East of centre", typed)
  tab.press_in(css(".item[aria-label=Board]"), "up")
  expect places(tab, "Board") == [(east, -890, 0)]
}

test "Escape or Undo in the middle of a drag calls it off" {
  tab = open_plan(small_plan(board_height: 200))
  start_dragging_board(tab)
  tab.press(each("escape", "ctrl+z"))
  point_on_site(tab, -900, -800)
  tab.pointer_up()
  expect figures(tab) == [3, 3, 0, 6] and places(tab, "Board") == [(400, -900, 0)]
  expect tab.is_disabled("Undo") and tab.is_disabled("Redo")
}

test "clicking the sand goes back to the list of items" {
  tab = open_plan(small_plan())
  click_on_site(tab, 500, -900)
  expect not tab.is_visible("Edit Board")
  click_on_site(tab, -1800, 1500)
  expect tab.is_visible("Edit Board")
}

test "a large arena is surveyed when a drag pauses, and when it ends" {
  tab = open_plan(Example.finals.plan())
  before = figures(tab)
  point_on_site(tab, 0, -1500)
  tab.pointer_down()
  point_on_site(tab, 0, -1100)
  wait(200ms)

  // The stand's front is now 1 m into the free zone, and with it the first two rows of 48.
  expect figures(tab)[2] >= before[2] + 96
  point_on_site(tab, 0, -1500)
  tab.pointer_up()
  expect figures(tab) == before
}

test "a second finger calls a drag off" {
  tab = open_plan(small_plan(board_height: 200))
  tab.finger_down(css(".item[aria-label=Board]"), 5.0, 2.0)
  tab.finger_move(css(".drawing"), 100.0, 300.0)
  tab.finger_down(css(".drawing"), 500.0, 300.0, finger: 2)
  tab.finger_up(finger: 2)
  tab.finger_up()
  expect places(tab, "Board") == [(400, -900, 0)] and figures(tab) == [3, 3, 0, 6]
}
