import ./item { Board }
import ./samples { main_stand, mast, placed, requiring_way_out }
import ./shapes { structures_of }
import ./survey { Survey, Verdict }

fn verdicts(items: [Item]) -> List<Verdict> {
  Survey(requiring_way_out(items)).findings.map(it => it.verdict)
}

// The row and the number of each seat that's said to have no way out.
fn trapped(items: [Item]) -> List<(Int, Int)> {
  findings = Survey(requiring_way_out(items)).findings
  findings
    .filter(it => it.verdict == :unusable(:no_way_out))
    .map(it => (it.seat.id.row, it.seat.id.number))
}

fn in_rows(rows: [Int], first: Int, last: Int) -> List<(Int, Int)> {
  rows.flat_map(row => List.filled_by(last - first + 1, at => (row, first + at)))
}

test "the 14th seat from a gangway has a way out, and the 15th hasn't" {
  expect trapped([main_stand(Stand { rows: 2, row_length: 44, rise: 46, gangways: 1 })])
    == [1, 2].flat_map(row => in_rows([row], 1, 8) + in_rows([row], 37, 44))
}

test "a seat that's built over cuts off those beyond it, and a shut gangway its end block" {
  stand = Stand { rows: 4, row_length: 20, rise: 46, gangways: 1 }
  expect trapped([main_stand(stand), mast(285, 1380)]) == in_rows([4], 1, 5)
  expect trapped([main_stand(Stand { ..stand, gangways: 2 }), mast(285, 1380)])
    == in_rows([1, 2, 3, 4], 1, 5)
}

// The gangways come after seats 11 and 33, and the second is from 5.5 to 6.7 m west.
test "the way out may be the further gangway, but only within 14 seats of it" {
  stand = main_stand(Stand { rows: 1, row_length: 44, gangways: 2 })
  expect trapped([stand, mast(-610, 1140)]) == in_rows([1], 26, 44)
}

// The gangway and seats 4 to 12 are in the free zone's corner, and seats 1 to 3 are east of it.
// Seat 5 is 12.35 m east.
test "a seat on the way stops people just if it's built over, whatever reason it's given" {
  stand = Item { ..main_stand(Stand { rows: 1, row_length: 12, gangways: 1 }), x: 1100, y: 800 }
  expect verdicts([stand])[4] == :unusable(:in_free_zone) and trapped([stand]).is_empty()
  expect verdicts([stand, mast(1235, 845)])[4] == :unusable(:in_free_zone)
  expect trapped([stand, mast(1235, 845)]) == in_rows([1], 1, 3)
}

test "having no way out comes after every other reason, and leaves no head in the way" {
  stand = main_stand(Stand { rows: 1, row_length: 2 })
  wall = placed("Wall", 0, 1000, :board(Board { height: 500 }))
  expect verdicts([stand, wall])[0] is :unusable(:walled_off(_))
  expect verdicts([Item { ..stand, facing: 0 }])[0] == :unusable(:facing_away)
  expect verdicts([stand])[0] == :unusable(:no_way_out)
  expect Survey(requiring_way_out([stand])).scene == structures_of(requiring_way_out([stand]))
}
