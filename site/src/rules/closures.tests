import random
import ./arenas { draw_fitted_plan }
import ./audit { Score }
import ./item { Board, max_items }
import ./samples { main_stand, mast, placed, usual_plan }

// Its gangway is from 60 cm west to 60 cm east, and from 1100 to 1420 cm north.
const stand =
  main_stand(Stand { rows: 4, row_length: 20, rise: 46, gangways: 1, barriers: :panels })

fn is_shut_by(other: Item) -> Bool { not closures_of(usual_plan([stand, other])).is_empty() }

test "a tower may touch a gangway on any side, but not be in it by a centimetre" {
  expect not is_shut_by(mast(0, 1445)) and is_shut_by(mast(0, 1444))
  expect not is_shut_by(mast(0, 1075)) and is_shut_by(mast(0, 1076))
  expect not is_shut_by(mast(85, 1200)) and is_shut_by(mast(84, 1200))
  expect not is_shut_by(mast(-85, 1200)) and is_shut_by(mast(-84, 1200))
}

// The floor of row 2 is 146 cm up, so the gangway's room there ends at 336.
test "a board shuts a gangway only between the floor of its row and 190 cm above" {
  for (lift, is_shut) in [(116, false), (117, true), (335, true), (336, false)] {
    expect is_shut_by(placed("Board", 0, 1220, :board(Board { height: 30, lift }))) == is_shut
  }
}

test "the audit agrees on which gangways are shut in drawn arenas, and by what" {
  set_time_limit(120s)
  var rng = random.new(120), score = Score {}, shut = 0
  for _ in 0..40 {
    plan = draw_fitted_plan(edit rng, max_items / 2)
    score.check_closures(plan, closures_of(plan))
    shut += closures_of(plan).size
  }

  expect shut > 100 and score.asked - shut > 100 and score.close * 50 < score.asked
}
