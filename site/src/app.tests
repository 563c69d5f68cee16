import test_tabs { BrowserTab, TestColor, css, open_tab, wait }
import ./helpers { figures, seat_marks }

test "the first screen has an arena, with every seat counted and drawn once" with test_tabs {
  tab = open_tab("/")
  counts = figures(tab)

  // The stands are 11 × 44, 8 × 44, two of 9 × 26 and two of 6 × 12.
  expect counts[3] == 1448 and counts[..3].sum() == 1448
  stands = [
    "North stand", "South stand", "West stand", "East stand", "Sunset corner", "Sunrise corner",
  ]
  drawn = stands.map(stand => seat_marks(tab, stand, "seats"))
  for status in 0..3 { expect drawn.sum(marks => marks[status]) == counts[status] }
}

test "the first seat shown has its obstacles named, marked and painted orange" with test_tabs {
  tab = open_tab("/")
  wait(100ms)
  expect tab.texts(css(".seat-panel h2, .verdict")) == ["South stand, row 8, seat 3", "Restricted"]
  expect tab.texts(css(".reasons li")) == [
    "TV tower hides the north-west corner.",
    "Referee's chair hides the north-east corner.",
    "The spectator in row 7, seat 5 hides the south-east corner.",
    "The south net post hides the middle of the east half.",
  ]
  expect tab.count(css(".mark")) == 7 and tab.count(css(".mark.hidden")) == 4

  line = css(".sightlines line.hidden[data-point=north_west]")
  expect tab.attribute(line, "x2") == "-800" and tab.attribute(line, "y2") == "-400"

  // Under its mark, a hidden point has the orange of the tower, and a visible one has sand.
  tower = color_under(tab, "North-west corner: hidden")
  expect tower.r > 200 and tower.g < 140 and tower.b < 80
  expect color_under(tab, "Middle of the west half: visible")
    == TestColor { r: 0xf8, g: 0xeb, b: 0xc6, a: 255 }
}

fn color_under(tab: BrowserTab, label: Str) -> TestColor {
  (mark, canvas) =
    (tab.bounding_box(css("[aria-label='{label}']")), tab.bounding_box(css("canvas")))
  tab.color_at(
    css("canvas"),
    mark.x + mark.width / 2.0 - canvas.x,
    mark.y + mark.height / 2.0 - canvas.y,
  )
}

test "the arrows step from seat to seat, and stop at the edges of the stand" with test_tabs {
  tab = open_tab("/")
  expect tab.is_disabled("Row behind")
  tab.click("Row in front")
  tab.click("Next seat to the right")
  expect tab.texts(css(".seat-panel h2")) == ["South stand, row 7, seat 4"]
  tab.click("Row behind")
  for _ in 0..3 { tab.click("Next seat to the left") }
  expect tab.texts(css(".seat-panel h2")) == ["South stand, row 8, seat 1"]
  expect tab.is_disabled("Next seat to the left")
}

test "the view can be enlarged, and closed again" with test_tabs {
  tab = open_tab("/")
  tab.click("Enlarge the view")
  expect tab.count(css("dialog .mark.hidden")) == 4
  tab.press("escape")
  expect tab.count(css("dialog")) == 0
}

test "dragging the view looks around, and a button faces the court again" with test_tabs {
  tab = open_tab("/")
  net = css("[aria-label='Top of the net: visible']")
  before = tab.bounding_box(net).x
  tab.point_at(css(".seat-view"), 150.0, 100.0)
  tab.pointer_down()
  tab.point_at(css(".seat-view"), 210.0, 100.0)
  tab.pointer_up()
  expect tab.bounding_box(net).x > before + 30.0
  tab.click("Face the court")
  expect tab.bounding_box(net).x == before
}

test "the page and its tables fit a phone, a tablet and a laptop" with test_tabs {
  tab = open_tab("/")
  width = each(390, 900, 1280)
  tab.resize(width, 800)
  for report in ["Worst obstacles", "Stands"] {
    tab.click(report)
    table = tab.bounding_box(css(".reports table"))
    expect table.x + table.width <= F64(width - 15)
    expect not tab.overflows_horizontally(css("html"))
  }
}
