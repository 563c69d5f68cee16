import ./item { Board, Item, Shape, Stand, Tower }
import ./plan { Headwear }
import ./samples { placed, plan_with, south_stand }

const pair = Stand { rows: 1, row_length: 2, base: 100 }

fn verdicts(points: [CourtPoint], items: [Item]) -> List<Verdict> {
  Survey(plan_with(points, items)).findings.map(finding => finding.verdict)
}

test "an arena with no stands has no findings" { expect verdicts([:net], []).is_empty() }

// The eyes are 220 cm up and 1045 cm back. The board's near face is 894 cm from the point, where
// the line is 220 × 894 / 1045 = 188.2 cm up.
test "a board restricts a seat from the very centimetre at which it reaches the line" {
  low = placed("Board", 400, -900, :board(Board { width: 50, height: 188 }))
  high = placed("Board", 400, -900, :board(Board { width: 50, height: 189 }))
  expect verdicts([:east_half, :net], [south_stand(pair), low])[1] == :clear
  expect verdicts([:east_half, :net], [south_stand(pair), high])[1]
    == :restricted([Blockage { point: :east_half, by: :item(2) }])
}

// The head in front reaches 232 cm, and its face is 1045 cm from the point. The eyes behind are
// 1125 cm from it, so they need to be above 232 × 1125 / 1045 = 249.8 cm, which is a rise of 30.
test "the head in front restricts a seat until the rise lifts the eyes over it" {
  shallow = Stand { ..pair, rows: 2, rise: 29 }
  head = Source.spectator(SeatId { stand: 1, row: 1, number: 2 })
  expect verdicts([:east_half], [south_stand(shallow)])[3]
    == :restricted([Blockage { point: :east_half, by: head }])
  expect verdicts([:east_half], [south_stand(Stand { ..shallow, rise: 30 })])[3] == :clear
  expect verdicts([:east_half], [south_stand(Stand { ..shallow, is_staggered: true })])[3] == :clear
}

// The verdict on row 2, seat 2 of a staggered stand, with its eyes this far east of the point. The
// spectator in row 1, seat 2 is 25 cm to its left, and from 60 to 80 cm in front.
fn staggered_verdict(east: Int, rise: Int, headwear: Headwear) -> Verdict {
  stand = Stand { ..pair, rows: 2, rise, is_staggered: true }
  var plan = plan_with([:east_half], [placed("South", 362 + east, -1000, :stand(stand))])
  plan.headwear = headwear
  Survey(plan).findings[3].verdict
}

const behind_neighbour = Verdict.restricted([
  Blockage { point: :east_half, by: :spectator(SeatId { stand: 1, row: 1, number: 2 }) },
])

// The side of the head is 25 - 9 = 16 cm to the left. The line gets that far within 80 cm if it
// slants by 16 × 1125 / 80 = 225 cm in all.
test "a slanting view between two heads ends at the side of one" {
  expect staggered_verdict(224, 10, :bare) == :clear
  expect staggered_verdict(225, 10, :bare) == behind_neighbour
}

// The brim's edge is 25 - 20 = 5 cm to the left. From eyes at 240 cm, the line drops below the
// brim, at 226 cm, after 14 / 240 of its length. So it has to slant by 5 × 240 / 14 = 85.7 cm.
test "a sun hat's brim hides what can be seen past a bare head" {
  expect staggered_verdict(85, 20, :sun_hats) == :clear
  expect staggered_verdict(86, 20, :sun_hats) == behind_neighbour
  expect staggered_verdict(86, 20, :bare) == :clear
}

// The line runs along x = 4 m. Turned by 60 degrees, a board that's 2 m by 12 cm reaches
// 100 × cos 60 + 6 × sin 60 = 55.2 cm to either side.
test "a turned board hides the point only if its corner reaches the line" {
  shape = Shape.board(Board { width: 200, height: 200 })
  board = placed("Board", 0, -700, shape, facing: each(60, 120, 240, 300))
  hidden = Verdict.restricted([Blockage { point: :east_half, by: :item(2) }])
  for (x, verdict) in [(344, Verdict.clear), (345, hidden), (455, hidden), (456, :clear)] {
    expect verdicts([:east_half, :net], [south_stand(pair), Item { ..board, x }])[1] == verdict
  }
}

// Facing 30 degrees, the eyes of seat 2 are 25 cm right of the stand's middle and 45 cm behind it,
// which is 0.8 cm west and 51.5 cm south. Those behind are 80 cm further back, and the point is
// straight ahead of both: 1201 cm from the first eyes, and 1281 cm from the second. To see over a
// head of 232 cm, those have to be above 232 × 1281 / 1201 = 247.5 cm, which is a rise of 28.
test "in a turned stand, the head in front restricts a seat until the rise lifts the eyes over it" {
  for (rise, verdict) in [(27, behind_neighbour), (28, :clear)] {
    stand = placed("Corner", -200, -989, :stand(Stand { ..pair, rows: 2, rise }), facing: 30)

    expect verdicts([:east_half], [stand])[3] == verdict
  }
}

// The free zone ends 9 m south, and the sand 22 m. A seat takes from 15 to 77 cm behind its row's
// edge.
test "a seat in the free zone or off the sand is unusable" {
  for (y, verdict) in [
    (-884, Verdict.unusable(:in_free_zone)), (-885, :clear), (-2123, :clear),
    (-2124, :unusable(:off_site)),
  ] {
    expect verdicts([:east_half], [Item { ..south_stand(pair), y }]) == [verdict, verdict]
  }
}

// The free zone ends 13 m east and west, and the sand 26 m. To the north, they're as to the south.
test "the free zone and the sand end at the very centimetre on the other three sides" {
  (east, north, facing, zone, sand) =
    each((1, 0, 270, 1300, 2600), (-1, 0, 90, 1300, 2600), (0, 1, 180, 900, 2200))
  for (out, verdict) in [
    (zone - 16, Verdict.unusable(:in_free_zone)),
    (zone - 15, Verdict.clear),
    (sand - 77, Verdict.clear),
    (sand - 76, Verdict.unusable(:off_site)),
  ] {
    stand = placed("Stand", east * out, north * out, :stand(pair), facing: facing)
    expect verdicts([:east_half], [stand]) == [verdict, verdict]
  }
}

test "the highest seat that can be built is usable" {
  highest = Stand { ..pair, rows: 24, base: 600, rise: 60, tread: 70 }
  var plan = plan_with([:net], [south_stand(highest)])
  plan.site.width = 60
  expect Survey(plan).findings[47].verdict == :clear
}

test "a seat with a tower in it is unusable, and leaves no head in the way" {
  stand = south_stand(Stand { ..pair, rows: 2, rise: 10 })
  tower = placed("Tower", 410, -1040, :tower(Tower { width: 50 }))
  found = verdicts([:east_half], [stand, tower])
  expect found[0] == :clear and found[1] == :unusable(:built_over([2]))
  expect found[3] == :clear
}

test "two stands in the same place both lose their seats" {
  found = verdicts([:net], [south_stand(pair), Item { ..south_stand(pair), name: "Twin" }])
  expect found == [2, 2, 1, 1].map(other => Verdict.unusable(:built_over([other])))
}

test "a seat is unusable if another stand leaves it less than 190 cm of headroom" {
  below = Item { ..south_stand(Stand { ..pair, base: 0 }), name: "Below" }
  expect verdicts([:net], [below, south_stand(Stand { ..pair, base: 189 })])[2]
    == :unusable(:built_over([1]))
  expect verdicts([:net], [below, south_stand(Stand { ..pair, base: 190 })])[2] == :clear
}

// The floor is 100 cm up, so these boards are at the sitter's feet, chest and head, and just in the
// top of the room, which ends at 290.
test "a seat with a board in it is unusable, but not one with a board over it or under its floor" {
  for lift in [71, 160, 210, 289] {
    board = placed("Board", 400, -1055, :board(Board { height: 30, lift }))
    expect verdicts([:net], [south_stand(pair), board])[1] == :unusable(:built_over([2]))
  }

  for lift in [70, 290, 600] {
    board = placed("Board", 400, -1055, :board(Board { height: 30, lift }))
    expect verdicts([:net], [south_stand(pair), board])[1] == :clear
  }
}

// The board's left leg is from 285 to 295 cm west of its middle, and seat 2 reaches to x = 423.
test "a raised board's leg may touch a seat's room, but not be in it" {
  for (x, verdict) in [(717, Verdict.unusable(:built_over([2]))), (718, :clear)] {
    board = placed("Board", x, -1055, :board(Board { lift: 600 }))
    expect verdicts([:net], [south_stand(pair), board]) == [:clear, verdict]
  }
}

test "nobody sits under an open tower, however wide and high it is" {
  tower = placed("Tower", 400, -1055, :tower(Tower { width: 500, height: 1500 }))
  expect verdicts([:net], [south_stand(pair), tower])[1] == :unusable(:built_over([2]))
}

// The seats are at x = 3.5 and 4 m, and the tower reaches 25 cm from its middle.
test "a seat needs 23 cm on each side of its middle" {
  for (x, taken) in [
    (302, [false, false]),
    (303, [true, false]),
    (447, [false, true]),
    (448, [false, false]),
  ] {
    tower = placed("Tower", x, -1040, :tower(Tower { width: 50 }))
    found = verdicts([:north_side], [south_stand(pair), tower])
    expect found.map(verdict => verdict is :unusable(:built_over(_))) == taken
  }
}

// The second stand is 61 × cos 30 + 90 × sin 30 = 97.8 cm to the right of the first, so its seat 1
// takes from 49.8 cm, and the first stand reaches to 50. A quick first test once missed this.
test "a seat that's only just in the middle row of another stand is unusable" {
  first = placed("First", 0, -1500, :stand(Stand { ..pair, rows: 3 }), facing: 30)
  second = Item { ..first, name: "Second", x: 61, y: -1590, shape: :stand(pair) }
  expect verdicts([:net], [first, second])[6] == :unusable(:built_over([1]))
}

test "a seat is unusable once what's built hides more than half of the points" {
  items = [south_stand(pair), placed("Wall", 400, -900, :board(Board { width: 900, height: 205 }))]
  expect verdicts([:east_half, :net], items)[1] is :restricted(_)
  expect verdicts([:east_half, :west_half, :net], items)[1] is :unusable(:walled_off(_))
}

// The stand is side on, and its rows' eyes are 45, 125 and 205 cm behind its edge.
test "each row faces away from the very centimetre at which its eyes pass the court's middle" {
  (east, north, facing) = each((0, 1, 0), (1, 0, 90), (0, -1, 180), (-1, 0, 270))
  for (past, rows) in [(45, 0), (46, 1), (125, 1), (126, 2), (205, 2), (206, 3)] {
    (x, y) = (east * past + north * 1500, north * past + east * 1500)
    stand = placed("Side on", x, y, :stand(Stand { ..pair, rows: 3 }), facing: facing)
    expect verdicts([:net], [stand]).map(verdict => verdict == :unusable(:facing_away))
      == List.filled_by(6, at => at < rows * 2)
  }
}

test "facing away comes after the site, the free zone and being built over, and before a wall" {
  stand = placed("North", 0, 1500, :stand(pair))
  tower = placed("Tower", 0, 1450, :tower(Tower {}))
  wall = placed("Wall", 0, 1000, :board(Board { height: 500 }))
  expect verdicts([:net], [Item { ..stand, y: 2300 }])[0] == :unusable(:off_site)
  expect verdicts([:net], [Item { ..stand, y: 800 }])[0] == :unusable(:in_free_zone)
  expect verdicts([:net], [stand, tower])[0] == :unusable(:built_over([2]))
  expect verdicts([:net], [stand, wall])[0] == :unusable(:facing_away)
  expect verdicts([:net], [Item { ..stand, facing: 180 }, wall])[0] is :unusable(:walled_off(_))
}

test "a net post can hide a point" {
  stand = placed("South", -25, -1000, :stand(pair))
  expect verdicts([:north_side, :east_half], [stand])[1]
    == :restricted([Blockage { point: :north_side, by: :net_post(:south) }])
}
