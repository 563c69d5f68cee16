// The tables of obstacles and stands.
import test_tabs { BrowserTab, css }
import ./helpers {
  chosen_seat, enter, figures, is_any_picked_out, open_plan, report_cells, seat_marks, small_plan,
}
import ./pointing { open_for }
import ./rules/item { Stand }
import ./rules/plan { Plan }
import ./rules/samples { placed }

with test_tabs

// A 2 m board hides the point from the front row. With a rise of 10 cm, the second row's line is
// 230 × 894 / 1125 = 183 cm up at the board, so both the board and the heads in front hide it.
// The second stand's two seats are in the free zone.
fn troubled_plan() -> Plan {
  var plan = small_plan(rise: 10, board_height: 200)
  _ = plan.add(placed("Guests", -1000, 600, :stand(Stand { rows: 1, row_length: 2 }))) catch _ {
    panic("no room")
  }

  plan
}

test "the obstacles are listed worst first, with the seats that only they spoil" {
  tab = open_plan(troubled_plan())
  expect figures(tab) == [0, 6, 2, 8]
  expect report_cells(tab)
    == ["Board", "6", "3", "Heads in South", "3", "0", "Players' free zone", "2", "2"]
  tab.click("Stands")
  expect report_cells(tab) == ["South", "0", "6", "0", "Guests", "0", "0", "2"]
}

test "choosing an obstacle picks out its seats, until it's mended" {
  tab = open_plan(troubled_plan())
  tab.click("Heads in South")
  expect tab.texts(css(".spotlight")) == ["Heads in South: 3 seats spoiled"]
  expect seat_marks(tab, "South", "lit") == [0, 3, 0]
  expect seat_marks(tab, "Guests", "lit") == [0, 0, 0]
  expect tab.texts(css(".seat-panel h2")) == ["South, row 2, seat 2"]
  expect tab.texts(css(".reasons li")) == [
    "Board hides the middle of the east half.",
    "The spectator in row 1, seat 2 hides the middle of the east half.",
  ]
  enter(tab, "Rise per row", "40")
  expect not is_any_picked_out(tab)
  expect report_cells(tab) == ["Board", "3", "3", "Players' free zone", "2", "2"]
}

test "an unusable seat says why, and the spotlight can be put out" {
  tab = open_plan(troubled_plan())
  tab.click("Players' free zone")
  expect tab.texts(css(".verdict, .reasons li"))
    == ["Unusable", "This seat is in the players' free zone."]
  expect is_any_picked_out(tab)
  tab.click("Show all seats")
  expect not is_any_picked_out(tab)
}

test "a perfect arena has no obstacles" {
  expect open_plan(small_plan()).is_visible("Nothing spoils any seat.")
}

// The front row is 43 cm behind the stand's edge, and the second 80 cm behind that. The seats are
// 50 cm apart, and a square starts 20 cm left of its seat's middle.
test "each seat is drawn in its place, with the mark of its status" {
  tab = open_plan(small_plan(rise: 20))
  expect tab.attribute(css(".item[aria-label=South]"), "transform")
    == "translate(350 1000) rotate(0)"
  expect tab.attribute(css(".seats[data-status=clear]"), "d")
    == "M-70 17h40v52h-40zM-20 17h40v52h-40zM30 17h40v52h-40z"
  expect tab.attribute(css(".seats[data-status=restricted]"), "d")
    == "M-50 91l25 60h-50zM0 91l25 60h-50zM50 91l25 60h-50z"
}

test "the bars are as long as their figures" {
  tab = open_plan(troubled_plan())
  shares = tab.bounding_boxes(
    css(".totals .status-bar [data-status=restricted], .totals .status-bar [data-status=unusable]")
  )
  expect (shares[0].width / shares[1].width * 10.0).round() == 30.0
  bars = tab.bounding_boxes(css(".obstacle .bar"))
  expect bars.map(bar => (6.0 * bar.width / bars[0].width).round()) == [6.0, 3.0, 2.0]
}

// This is the example in README.md.
test "an obstacle is found and lowered, and the counts say what that, Undo and Redo each gained" {
  tab = open_for(:mouse, :desktop)
  expect figures(tab) == [969, 463, 16, 1448]
  tab.click(css(".obstacle", text: "Lemonade board"))
  expect tab.value("Name") == "Lemonade board" and tab.value("Height") == "1.4"
  expect chosen_seat(tab) == [
    "East stand, row 2, seat 2",
    "Restricted",
    "Lemonade board hides the north-east corner and the south-east corner.",
  ]
  enter(tab, "Height", "1")
  expect figures(tab) == [1023, 409, 16, 1448] and changes(tab) == ["+54", "−54"]
  tab.click("Undo")
  expect figures(tab) == [969, 463, 16, 1448] and changes(tab) == ["−54", "+54"]
  tab.click("Redo")
  expect figures(tab) == [1023, 409, 16, 1448] and changes(tab) == ["+54", "−54"]
}

// What's shown beside the clear and the restricted count.
fn changes(tab: BrowserTab) -> List<Text> {
  ["clear", "restricted"].flat_map(status => tab.texts(css("[data-status={status}] > .change")))
}

test "a sorted obstacle picks out its own seats, and a stand's name only opens its settings" {
  tab = open_for(:mouse, :desktop)
  tab.click("By it alone")
  cells = report_cells(tab)
  expect cells[..3] == ["TV tower", "27", "23"]
  expect cells[cells.size - 3..] == ["Heads in West stand", "112", "112"]
  tab.click(css(".obstacle", text: "TV tower"))
  expect tab.texts(css(".spotlight")) == ["TV tower: 27 seats spoiled"]
  expect chosen_seat(tab)[0] == "South stand, row 6, seat 3"
  tab.click("Stands")
  expect report_cells(tab)[12..16] == ["East stand", "154", "80", "0"]
  tab.click(css(".stands .stand", text: "East stand"))
  expect tab.value("Name") == "East stand" and chosen_seat(tab)[0] == "South stand, row 6, seat 3"
}
