// Finding out about seats with no pointer.
import test_tabs { BrowserTab, css }
import ./helpers { open_plan, saved_plan, small_plan }
import ./rules/item { Stand }
import ./rules/samples { placed, plan_with }

with test_tabs

test "Enter or Space on a stand takes the middle seat of its front row" {
  tab = open_plan(plan_with([:net], []))
  tab.press_in("Add a stand", "enter")
  tab.press_in(css(".item[aria-label='Stand 1']"), each("enter", "space"))
  expect tab.texts(css(".seat-panel h2")) == ["Stand 1, row 1, seat 8"]
}

test "the arrow keys look around from a seat" {
  tab = open_plan(small_plan())
  net = css("[aria-label='Top of the net: visible']")
  before = tab.bounding_box(net)
  tab.press_in("Enlarge the view", "tab")
  tab.press("left")
  expect tab.bounding_box(net).x > before.x + 10.0
  tab.press("up")
  expect tab.bounding_box(net).y > before.y + 10.0
  tab.press_in("Face the court", "enter")
  expect tab.bounding_box(net) == before
}

// Goes to a control as a person would, so that one which Tab can't reach fails the test.
fn use_by_keys(tab: BrowserTab, target: Str, key: Str) {
  for _ in 0..20 {
    if tab.is_focused(target) { return tab.press("enter") }
    tab.press(key)
  }

  panic("Tab doesn't reach it")
}

test "the keys alone show every seat, whether it's clear, in a turned stand or unusable" {
  set_time_limit(120s)
  pair = Stand { rows: 1, row_length: 2 }
  plan = plan_with(
    [:net],
    [
      placed("Clear", 300, -1000, :stand(pair)),
      placed("Turned", 1500, 0, :stand(pair), facing: 270),
      placed("Unusable", -1000, 600, :stand(pair)),
    ],
  )
  tab = open_plan(plan)
  tab.focus("Enlarge the view")
  for stand in plan.items {
    use_by_keys(tab, css(".item[aria-label={stand.name}]"), "shift+tab")
    expect tab.texts(css(".seat-panel h2")) == ["{stand.name}, row 1, seat 1"]
    use_by_keys(tab, css("[aria-label='Next seat to the right']"), "tab")
    expect tab.texts(css(".seat-panel h2")) == ["{stand.name}, row 1, seat 2"]
  }
}

test "a shortcut works while nothing has the focus" {
  tab = open_plan(small_plan())
  tab.click("Add a stand")
  tab.click(css("h1"))
  tab.press("ctrl+z")
  expect tab.count(css(":focus")) == 0 and saved_plan(tab) == small_plan()
}
