import ./item { Board, Item, Stand, Tower }
import ./samples { placed, plan_with, south_stand }

const pair = Stand { rows: 1, row_length: 2, base: 100 }

fn verdicts(points: [CourtPoint], items: [Item]) -> List<Verdict> {
  Survey(plan_with(points, items)).findings.map(finding => finding.verdict)
}

test "an arena with no stands has no findings" { expect verdicts([:net], []).is_empty() }

// The eyes are 220 cm up and 1045 cm back. The board's near face is 894 cm from the point, where
// the line is 220 × 894 / 1045 = 188.2 cm up.
test "a board restricts a seat from the very centimetre at which it reaches the line" {
  low = placed("Board", 400, -900, :board(Board { width: 50, height: 188 }))
  high = placed("Board", 400, -900, :board(Board { width: 50, height: 189 }))
  expect verdicts([:east_half, :net], [south_stand(pair), low])[1] == :clear
  expect verdicts([:east_half, :net], [south_stand(pair), high])[1]
    == :restricted([Blockage { point: :east_half, by: :item(2) }])
}

// The head in front reaches 232 cm, and its face is 1045 cm from the point. The eyes behind are
// 1125 cm from it, so they need to be above 232 × 1125 / 1045 = 249.8 cm, which is a rise of 30.
test "the head in front restricts a seat until the rise lifts the eyes over it" {
  shallow = Stand { ..pair, rows: 2, rise: 29 }
  head = Source.spectator(SeatId { stand: 1, row: 1, number: 2 })
  expect verdicts([:east_half], [south_stand(shallow)])[3]
    == :restricted([Blockage { point: :east_half, by: head }])
  expect verdicts([:east_half], [south_stand(Stand { ..shallow, rise: 30 })])[3] == :clear
  expect verdicts([:east_half], [south_stand(Stand { ..shallow, is_staggered: true })])[3] == :clear
}

// The free zone ends 9 m south, and the sand 22 m. A seat takes from 15 to 77 cm behind its row's
// edge.
test "a seat in the free zone or off the sand is unusable" {
  for (y, verdict) in [
    (-884, Verdict.unusable(:in_free_zone)), (-885, :clear), (-2123, :clear),
    (-2124, :unusable(:off_site)),
  ] {
    expect verdicts([:east_half], [Item { ..south_stand(pair), y }]) == [verdict, verdict]
  }
}

test "a seat with a tower in it is unusable, and leaves no head in the way" {
  stand = south_stand(Stand { ..pair, rows: 2, rise: 10 })
  tower = placed("Tower", 410, -1040, :tower(Tower { width: 50 }))
  found = verdicts([:east_half], [stand, tower])
  expect found[0] == :clear and found[1] == :unusable(:built_over([2]))
  expect found[3] == :clear
}

test "two stands in the same place both lose their seats" {
  found = verdicts([:net], [south_stand(pair), south_stand(pair)])
  expect found == [2, 2, 1, 1].map(other => Verdict.unusable(:built_over([other])))
}

test "a seat is unusable once what's built hides more than half of the points" {
  items = [south_stand(pair), placed("Wall", 400, -900, :board(Board { width: 900, height: 205 }))]
  expect verdicts([:east_half, :net], items)[1] is :restricted(_)
  expect verdicts([:east_half, :west_half, :net], items)[1] is :unusable(:walled_off(_))
}

test "a net post can hide a point" {
  stand = placed("South", -25, -1000, :stand(pair))
  expect verdicts([:north_side, :east_half], [stand])[1]
    == :restricted([Blockage { point: :north_side, by: :net_post(:south) }])
}
