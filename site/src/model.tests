// The model in three dimensions.
import test_tabs { BrowserTab, css, wait }
import ./helpers { open_plan, small_plan }
import ./rules/item { Stand }
import ./rules/samples { placed, plan_with }

with test_tabs

// Where the ring round the chosen seat's eyes is, within the model.
fn ring(tab: BrowserTab) -> (F64, F64) {
  (eye, model) = (tab.bounding_box(css(".model .eye")), tab.bounding_box(css(".model")))
  (eye.x + eye.width / 2.0 - model.x, eye.y + eye.height / 2.0 - model.y)
}

test "clicking a spectator takes their seat, and dragging only turns the model" {
  tab = open_plan(small_plan(board_height: 200))
  tab.click("3D")
  expect tab.count(css(".model line")) == 2 and tab.count(css(".model .hidden line")) == 1
  (x, y) = ring(tab)
  tab.click("Row behind")
  tab.click("Next seat to the right")
  tab.point_at(css(".model"), x, y)
  tab.pointer_down()
  tab.pointer_up()
  expect tab.texts(css(".seat-panel h2")) == ["South, row 1, seat 1"]

  tab.pointer_down()
  tab.point_at(css(".model"), x + 100.0, y)
  tab.pointer_up()
  expect ring(tab).0 > x + 20.0
  expect tab.texts(css(".seat-panel h2")) == ["South, row 1, seat 1"]
}

test "clicking a spectator's body takes their seat, and not the one in front" {
  stand = placed("North", 400, 1100, :stand(Stand { rise: 50 }), facing: 200)
  tab = open_plan(plan_with([:net], [stand]))
  tab.click("3D")
  tab.click("Row behind")
  (x, y) = ring(tab)
  tab.click("Row behind")

  // Below their eyes, the head in front starts at 7 pixels, and its eyes are at 10.
  tab.point_at(css(".model"), x, y + 6.0)
  tab.pointer_down()
  tab.pointer_up()
  expect tab.texts(css(".seat-panel h2")) == ["North, row 2, seat 1"]
}

test "a spectator has the colour of their status, which follows a change" {
  tab = open_plan(small_plan(rise: 20))
  tab.click("3D")
  wait(100ms)
  (x, y) = ring(tab)
  restricted = tab.color_at(css(".model canvas"), x, y)
  expect restricted.r > restricted.g > restricted.b
  tab.click("Edit South")
  tab.click("Stagger the rows")
  wait(100ms)
  (next_x, next_y) = ring(tab)
  clear = tab.color_at(css(".model canvas"), next_x, next_y)
  expect clear.g > clear.b > clear.r
}
