// The names, the scale and the compass on the plan.
import test_tabs { css, wait }
import ./helpers { open_plan }
import ./rules/examples { Example }
import ./rules/plan { Site }

with test_tabs

test "on a 100 m site, labels are readable on any screen, and keep clear of their stands" {
  var plan = Example.centre_court.plan()
  plan.site = each(
    Site { length: 100, width: 100 },
    Site { length: 100, width: 44 },
    Site { length: 48, width: 100 },
  )
  tab = open_plan(plan)
  for (width, height) in [(1440, 900), (1280, 720), (390, 800)] {
    tab.resize(width, height)
    wait(100ms)
    for text in ["North stand", "5 m", "N"] {
      expect 12.0 <= tab.bounding_box(css("#plan text", text: text)).height <= 18.0
    }

    label = tab.bounding_box(css("#plan text", text: "North stand"))
    expect label.y + label.height <= tab.bounding_box(css("[aria-label='North stand'] .deck")).y
  }
}
