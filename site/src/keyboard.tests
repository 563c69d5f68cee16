// Finding out about seats with no pointer.
import test_tabs { css }
import ./helpers { open_plan, small_plan }
import ./rules/samples { plan_with }

with test_tabs

test "Enter or Space on a stand takes the middle seat of its front row" {
  tab = open_plan(plan_with([:net], []))
  tab.press_in("Add a stand", "enter")
  tab.press_in(css(".item[aria-label='Stand 1']"), each("enter", "space"))
  expect tab.texts(css(".seat-panel h2")) == ["Stand 1, row 1, seat 8"]
}

test "the arrow keys look around from a seat" {
  tab = open_plan(small_plan())
  net = css("[aria-label='Top of the net: visible']")
  before = tab.bounding_box(net)
  tab.press_in("Enlarge the view", "tab")
  tab.press("left")
  expect tab.bounding_box(net).x > before.x + 10.0
  tab.press("up")
  expect tab.bounding_box(net).y > before.y + 10.0
  tab.press_in("Face the court", "enter")
  expect tab.bounding_box(net) == before
}
