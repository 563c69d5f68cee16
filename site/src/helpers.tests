// What the page tests share.
import json
import test_tabs { BrowserTab, TestFile, css, open_blank_tab, wait }
import ./rules/item { Board, Stand }
import ./rules/plan { Plan }
import ./rules/samples { placed, plan_with, south_stand }

// Six seats in two rows, at x = 3, 3.5 and 4 m, which have to see the middle of the east half and
// the top of the net. The board hides the first of those from the front row if it's 1.89 m high,
// and the front row's heads hide it from the second row if the rise is under 30 cm.
// rules/survey.tests has the sums.
pub fn small_plan(rise: Int = 40, board_height: Int = 100) -> Plan {
  plan_with(
    [:east_half, :net],
    [
      south_stand(Stand { rows: 2, row_length: 3, rise }),
      placed("Board", 400, -900, :board(Board { width: 300, height: board_height })),
    ],
  )
}

pub fn open_plan(plan: Plan) -> BrowserTab {
  tab = open_blank_tab()
  tab.resize(1440, 900)
  tab.store(:local, "plan", json.encode(plan))
  tab.visit("/")
  tab
}

pub fn saved_plan(tab: BrowserTab) -> Plan {
  json.try_decode<Plan>(tab.stored(:local, "plan") else "") else panic("no plan is saved")
}

// East and north in centimetres, and the facing, of each saved item whose name starts like this.
pub fn places(tab: BrowserTab, name: Str) -> List<(Int, Int, Int)> {
  items = saved_plan(tab).items.filter(item => item.name.starts_with(name))
  items.map(item => (item.x, item.y, item.facing))
}

// Clear, restricted, unusable and all seats.
pub fn figures(tab: BrowserTab) -> List<Int> {
  tab.texts(css(".totals .figure"))
    .map(text => text.replace(",", "").to_int() else panic("not a number"))
}

// The cells of the table that's showing. An obstacle has its name, the seats spoiled and those by
// it alone, and a stand has its name and its three counts.
pub fn report_cells(tab: BrowserTab) -> List<Text> { tab.texts(css(".reports td")) }

// The chosen seat's name, status and reasons.
pub fn chosen_seat(tab: BrowserTab) -> List<Text> {
  tab.texts(css(".seat-panel h2, .verdict, .reasons li"))
}

pub fn warnings(tab: BrowserTab) -> List<Text> { tab.texts(css(".totals [role=status] .alert")) }

// How many clear, restricted and unusable seats a stand has on the plan. `layer` is "seats" for all
// of them, or "lit" for those that are picked out.
pub fn seat_marks(tab: BrowserTab, stand: Str, layer: Str) -> List<Int> {
  ["clear", "restricted", "unusable"].map(status => {
    path = tab.attribute(css("[aria-label='{stand}'] .{layer}[data-status={status}]"), "d") else ""
    path.bytes.count(byte => byte == 'M')
  })
}

pub fn is_any_picked_out(tab: BrowserTab) -> Bool { tab.count(css(".spotlight, .faded, .lit")) > 0 }

pub fn enter(tab: BrowserTab, field: Str, text: Str) {
  tab.type(field, text)
  tab.press("enter")
}

// Opens an item's settings, enters one of them, and goes back to the list.
pub fn enter_for(tab: BrowserTab, item: Str, field: Str, text: Str) {
  tab.click("Edit {item}")
  enter(tab, field, text)
  tab.click("All items")
}

pub fn start_from(tab: BrowserTab, example: Str) {
  tab.click("New")
  tab.click(example)
}

pub fn open_file(tab: BrowserTab, name: Str, text: Str) {
  tab.add_file(name, "application/json", text.bytes)
  tab.type(css("input[type=file]"), name)
  wait(1s)
}

fn download(tab: BrowserTab, choice: Str) -> TestFile {
  tab.click("Download")
  tab.click(choice)
  tab.downloads().last() else panic("nothing was downloaded")
}

pub fn download_plan(tab: BrowserTab) -> TestFile { download(tab, "This plan, to open later") }

// A line for each seat, without the headings.
pub fn download_seat_list(tab: BrowserTab) -> List<Text> {
  text = download(tab, "Seat list, as a spreadsheet").text()
  expect text.lines()[0] == "Stand,Row,Seat,Status,Reasons"
  text.lines()[1..].map(line => "{line}")
}
