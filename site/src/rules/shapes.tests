import ./samples { level_line, placed }
import ./scene { sources_on }
import ./item { Shape }

fn hides(shape: Shape, x: Int, z: Int) -> Bool {
  not sources_on([body_of(placed("Sample", 0, 0, shape))], level_line(x, z)).is_empty()
}

test "a board hides just its own width and height" {
  board = Shape.board(Board { width: 600, height: 100 })
  expect hides(board, 300, 100) and hides(board, -300, 0)
  expect not hides(board, 301, 50) and not hides(board, -301, 50) and not hides(board, 0, 101)
}

test "a raised board can be seen under, between its legs" {
  board = Shape.board(Board { width: 600, height: 100, lift: 200 })
  expect hides(board, 0, 200) and hides(board, 0, 300) and hides(board, 290, 50)
  expect not hides(board, 0, 199) and not hides(board, 0, 301)
}

test "an open tower can be seen through, and a wrapped one can't" {
  open = Tower { width: 200, height: 600 }
  expect not hides(:tower(open), 0, 489) and not hides(:tower(open), 0, 601)
  expect hides(:tower(open), 0, 490)
    and hides(:tower(open), 95, 100)
    and hides(:tower(open), -95, 100)
  expect hides(:tower(Tower { ..open, is_wrapped: true }), 0, 100)
}

test "the referee stands on the chair" {
  expect hides(:chair(Chair { height: 140 }), 0, 316)
  expect not hides(:chair(Chair { height: 140 }), 0, 317)
}

test "a stand is solid up to its back bench" {
  stand = Shape.stand(Stand { rows: 3, row_length: 4, base: 100, rise: 40 })
  expect hides(stand, 100, 1) and hides(stand, -100, 222)
  expect not hides(stand, 101, 1) and not hides(stand, 0, 223)
}
