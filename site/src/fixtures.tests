// The switch "Only what I can move".
import test_tabs { BrowserTab, TestColor, becomes_true, css, wait }
import ./helpers {
  chosen_seat, download_plan, download_seat_list, enter_for, figures, is_any_picked_out, open_file,
  open_plan, report_cells, saved_plan, seat_marks, small_plan, start_from, warnings,
}
import ./pointing { click_on_site }
import ./rules/examples { Example }
import ./rules/item { Board, Chair, Item, Stand }
import ./rules/old_plans { old_harbour_file }
import ./rules/plan { Plan }
import ./rules/samples { mast, placed, showing_only_movable, usual_plan }

with test_tabs

const only_movable = "Only what I can move"

fn chair(y: Int) -> Item {
  placed("Referee's chair", 0, y, :chair(Chair { height: 140 }))
}

// Two rows of 24 on the south side, behind a board that spoils every seat. The chair and a net post
// spoil some of them too.
fn boarded_plan(rise: Int = 46) -> Plan {
  usual_plan([
    placed("Main", 0, -1100, :stand(Stand { rows: 2, row_length: 24, rise })),
    placed("Board", 0, -920, :board(Board { width: 2000, height: 170 })),
    chair(-550),
  ])
}

// The chair stands in the middle two of four seats.
fn chair_in_row_plan() -> Plan {
  usual_plan([
    placed("Main", 0, -1100, :stand(Stand { rows: 1, row_length: 4, rise: 46 })),
    chair(-1150),
  ])
}

const all_rows: List<Text> = [
  "Board", "48", "22", "Referee's chair", "26", "0", "Net posts", "6", "0",
]

// The chosen seat's status and reasons, once it's this seat of Main.
fn sit_in(tab: BrowserTab, row: Int, number: Int) -> List<Text> {
  click_on_site(tab, 50 * number - 625, -1063 - 80 * row)
  shown = chosen_seat(tab)
  expect shown[0] == "Main, row {row}, seat {number}"
  shown[1..]
}

test "Only what I can move takes the fixtures out of the table, and changes no figure" {
  tab = open_plan(boarded_plan())
  expect not tab.is_checked(only_movable)
  expect figures(tab) == [0, 40, 8, 48] and report_cells(tab) == all_rows
  tab.click(only_movable)
  expect figures(tab) == [0, 40, 8, 48] and report_cells(tab) == ["Board", "48", "22"]
  tab.click(only_movable)
  expect report_cells(tab) == all_rows and saved_plan(tab) == boarded_plan()
}

const behind_board = "Board hides the south-west corner and the south-east corner."

test "a restricted seat gives just the reasons that can be acted on, here and in the seat list" {
  tab = open_plan(boarded_plan())
  expect sit_in(tab, 1, 1) == [
    "Restricted",
    "Referee's chair hides the north-east corner.",
    "The south net post hides the north-east corner.",
    behind_board,
  ]
  tab.click(only_movable)
  expect chosen_seat(tab) == ["Main, row 1, seat 1", "Restricted", behind_board]
  lines = download_seat_list(tab)
  expect lines.size == 48 and lines[0] == "Main,1,1,Restricted,{behind_board}"
}

test "an unusable seat keeps all of its reasons" {
  tab = open_plan(boarded_plan())
  if each(false, true) { tab.click(only_movable) }
  reasons: List<Text> = [
    "Most of the points are hidden, even with no crowd.",
    "Referee's chair hides the north-east corner.",
    behind_board,
    "The south net post hides the middle of the east half.",
  ]
  expect sit_in(tab, 1, 2) == ["Unusable"] + reasons
  expect download_seat_list(tab)[1] == "Main,1,2,Unusable,\"{reasons.join(" ")}\""
}

test "a seat that only fixtures restrict still names them" {
  tab = open_plan(boarded_plan())
  tab.click("Edit Board")
  tab.click("Remove")
  tab.click(only_movable)
  reasons: List<Text> = [
    "Referee's chair hides the north-east corner.",
    "The south net post hides the north-east corner.",
  ]
  expect sit_in(tab, 1, 1) == ["Restricted"] + reasons
  expect download_seat_list(tab)[0] == "Main,1,1,Restricted,{reasons.join(" ")}"
}

test "heads can be moved" {
  tab = open_plan(boarded_plan(rise: 30))
  tab.click(only_movable)
  expect figures(tab) == [0, 40, 8, 48]
  expect report_cells(tab) == ["Board", "48", "10", "Heads in Main", "20", "0"]
  shown: List<Text> = [
    "Restricted",
    behind_board,
    "The spectator in row 1, seat 11 hides the south-west corner.",
  ]
  expect sit_in(tab, 2, 12) == shown
  tab.click(only_movable)
  expect chosen_seat(tab)[1..] == shown + ["Referee's chair hides the top of the net."]
}

test "a chair is a fixture whatever it's called, and nothing else is" {
  tab = open_plan(boarded_plan())
  enter_for(tab, "Referee's chair", "Name", "Umpire")
  enter_for(tab, "Board", "Name", "Referee's chair")
  tab.click(only_movable)
  expect report_cells(tab) == ["Referee's chair", "48", "22"]
  expect sit_in(tab, 1, 1)
    == ["Restricted", "Referee's chair hides the south-west corner and the south-east corner."]
}

test "an empty table says whether Only what I can move emptied it" {
  tab = open_plan(chair_in_row_plan())
  tab.click(only_movable)
  expect figures(tab) == [2, 0, 2, 4] and tab.count(css(".obstacle")) == 0
  expect tab.is_visible("Nothing that you can move spoils any seat.")
  expect download_seat_list(tab)[1..3]
    == [2, 3].map(seat => "Main,1,{seat},Unusable,Referee's chair takes up this seat's room.")
  tab.click("Edit Referee's chair")
  tab.click("Remove")
  expect tab.is_checked(only_movable) and tab.is_visible("Nothing spoils any seat.")
}

test "the bars are measured against the worst obstacle that's shown" {
  set_time_limit(120s)
  tab = open_plan(Example.marina.plan())
  before = report_cells(tab)
  full = tab.bounding_boxes(css(".obstacle"))[0].width
  expect Set.of([before[0], before[3]]) == Set.of(["Net posts", "Referee's chair"])
  tab.click(only_movable)
  expect report_cells(tab) == before[6..]
  seats = before[6..].chunks(3).map(row => row[1].to_int() else panic("not a number"))
  expect tab.bounding_boxes(css(".obstacle .bar")).map(bar => (100.0 * bar.width / full).round())
    == seats.map(count => F64(100 * count / seats[0]))
}

test "a fixture's seats are no longer picked out, however Only what I can move is turned on" {
  (name, seats) = each(("Net posts", 6), ("Referee's chair", 26))
  tab = open_plan(boarded_plan())
  for control in [only_movable, "Redo"] {
    tab.click(name)
    expect seat_marks(tab, "Main", "lit").sum() == seats
    tab.click(control)
    expect tab.is_checked(only_movable) and not is_any_picked_out(tab)
    tab.click("Undo")
    expect not tab.is_checked(only_movable)
      and report_cells(tab) == all_rows
      and not is_any_picked_out(tab)
  }
}

test "any other obstacle's seats stay picked out" {
  tab = open_plan(boarded_plan())
  tab.click(css(".obstacle", text: "Board"))
  tab.click(only_movable)
  expect seat_marks(tab, "Main", "lit") == [0, 40, 8]
}

// The seat's picture and marks, the warnings, and the Stands tab.
fn the_rest(tab: BrowserTab) -> (List<TestColor>, Int, List<Text>) {
  wait(100ms)
  colors = List.filled_by(80, at => tab.color_at(css("canvas"), F64(at * 5), 110.0))
  tab.click("Stands")
  texts = warnings(tab) + report_cells(tab)
  tab.click("Worst obstacles")
  (colors, tab.count(css(".mark.hidden")), texts)
}

test "the view from a seat, the warnings and the Stands tab ignore Only what I can move" {
  set_time_limit(120s)
  var plan = boarded_plan()
  _ = plan.add(mast(0, 700))
  tab = open_plan(plan)
  _ = sit_in(tab, 1, 1)
  before = the_rest(tab)
  tab.click(only_movable)
  expect the_rest(tab) == before and before.1 == 3 and warnings(tab).size == 1
}

fn with_better_heights(plan: Plan) -> Plan {
  tab = open_plan(plan)
  tab.click("Edit Main")
  tab.click("Find better heights")
  expect becomes_true(5s, () => not tab.is_disabled("Undo"))
  found = saved_plan(tab)
  tab.close()
  found
}

test "the search finds the same heights with Only what I can move on and off" {
  set_time_limit(120s)
  expect with_better_heights(showing_only_movable(boarded_plan()))
    == showing_only_movable(with_better_heights(boarded_plan()))
}

test "Only what I can move is still on after a reload, and in a downloaded plan" {
  tab = open_plan(boarded_plan())
  tab.click(only_movable)
  tab.reload()
  expect tab.is_checked(only_movable) and report_cells(tab) == ["Board", "48", "22"]
  file = download_plan(tab)
  start_from(tab, "Empty sand")
  expect not tab.is_checked(only_movable)
  open_file(tab, file.name, file.text())
  expect tab.is_checked(only_movable) and saved_plan(tab) == showing_only_movable(boarded_plan())
}

test "Only what I can move is off in an old file and in every example" {
  tab = open_plan(showing_only_movable(small_plan()))
  open_file(tab, "harbour.json", old_harbour_file)
  expect not tab.is_checked(only_movable) and figures(tab) == [969, 463, 16, 1448]
  expect Example.all.all(example => not example.plan().shows_only_movable)
}
