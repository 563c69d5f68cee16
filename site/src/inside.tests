// The view from a seat whose eyes are inside something.
import test_tabs { BrowserTab, TestColor, css, open_tab, wait }
import ./helpers { chosen_seat, figures, open_plan }
import ./rules/item { Board, Stand }
import ./rules/samples { placed, usual_plan }

with test_tabs

fn is_orange(color: TestColor) -> Bool { color.r > 200 and 90 < color.g < 150 and color.b < 80 }

// How many of 40 places, spread over the whole view, are orange.
fn orange_places(tab: BrowserTab) -> Int {
  wait(100ms)
  view = tab.bounding_box(css(".seat-view canvas"))
  List
    .filled_by(40, at => {
      (across, down) = (0.01 + F64(at % 8) * 0.14, 0.02 + F64(at / 8) * 0.24)
      tab.color_at(css(".seat-view canvas"), across * view.width, down * view.height)
    })
    .count(is_orange)
}

test "a wrapped tower fills the view from a seat inside it, and an open one doesn't" {
  set_time_limit(120s)
  tab = open_tab("/")
  tab.resize(1440, 900)
  for _ in 0..7 { tab.click("Row in front") }
  tab.click("Next seat to the left")
  expect chosen_seat(tab)
    == ["South stand, row 1, seat 2", "Unusable", "TV tower takes up this seat's room."]
  expect orange_places(tab) == 40 and tab.count(css(".mark.hidden")) == 7
  tab.click("Edit TV tower")
  tab.click("Wrapped in banners")
  expect orange_places(tab) == 0
  expect tab.count(css(".mark")) == 7 and tab.count(css(".mark.hidden")) == 0
}

test "a board fills the view from a seat inside it" {
  tab = open_plan(usual_plan([
    placed("Main", 0, -1100, :stand(Stand { rows: 1, row_length: 4, base: 100, tread: 80 })),
    placed("Board", 0, -1145, :board(Board { width: 600, height: 400 })),
  ]))
  expect chosen_seat(tab)[0] == "Main, row 1, seat 1" and figures(tab) == [0, 0, 4, 4]
  expect orange_places(tab) == 40 and tab.count(css(".mark.hidden")) == 7
}
