import random
import ./arenas { draw_plan }
import ./audit { Score }
import ./examples { Example }
import ./item { Board, Shape, Stand, Tower, max_items }
import ./samples { placed, usual_plan }

// The free zone ends 13 m east and west, and 9 m north and south. Each item faces the court, and
// reaches so far ahead of its position.
test "an outline may touch the free zone's edge, but not cross it by a centimetre" {
  (east, north, facing, edge) =
    each((1, 0, 270, 1300), (-1, 0, 90, 1300), (0, 1, 180, 900), (0, -1, 0, 900))
  for (shape, reach) in [
    (Shape.stand(Stand { rows: 1, base: 0 }), 0),
    (:board(Board {}), 6),
    (:board(Board { lift: 600 }), 6),
    (:tower(Tower {}), 100),
  ] {
    for inward in [0, 1] {
      out = edge + reach - inward
      item = placed("Thing", east * out, north * out, shape, facing: facing)
      expect trespassers(usual_plan([item])).size == inward
    }
  }
}

// Side on, the stand reaches 50 cm north of its position, 60 more with a gangway, and 5 with rails.
test "a stand's outline includes its gangways and the strips under its barriers" {
  stand = Stand { rows: 1, row_length: 2, gangways: 1, barriers: :rails }
  for (y, count) in [(-1015, 0), (-1014, 1)] {
    item = placed("Stand", 0, y, :stand(stand), facing: 90)
    expect trespassers(usual_plan([item])).size == count
  }
}

test "a raised board trespasses even if both its legs are outside the free zone" {
  banner = placed("Banner", 0, 0, :board(Board { width: 3000, lift: 600 }))
  expect trespassers(usual_plan([banner])) == [banner]
}

test "nothing in an example trespasses" {
  for example in Example.all { expect trespassers(example.plan()).is_empty() }
}

test "the audit agrees on what trespasses in drawn arenas" {
  var rng = random.new(9), score = Score {}, found = 0
  for _ in 0..30 {
    plan = draw_plan(edit rng, max_items)
    score.check_trespassers(plan, trespassers(plan))
    found += trespassers(plan).size
  }

  expect found > 300 and score.asked - found > 300 and score.close * 50 < score.asked
}
