import ./geometry { Line, Point }
import ./samples { placed }
import ./scene { sources_on }
import ./item { Shape }
import ./seating { SeatId, seats_of }

// What a level line from south to north touches.
fn met_by(scene: [Body], x: Int, z: Int) -> List<Source> {
  sources_on(scene, Line { from: Point { x, y: -2000, z }, to: Point { x, y: 2000, z } })
}

fn hides(shape: Shape, x: Int, z: Int) -> Bool {
  not met_by([body_of(placed("Sample", 0, 0, shape))], x, z).is_empty()
}

test "a board hides just its own width and height" {
  board = Shape.board(Board { width: 600, height: 100 })
  expect hides(board, 300, 100) and hides(board, -300, 0)
  expect not hides(board, 301, 50) and not hides(board, -301, 50) and not hides(board, 0, 101)
}

test "a raised board can be seen under, between its legs" {
  board = Shape.board(Board { width: 600, height: 100, lift: 200 })
  expect hides(board, 0, 200) and hides(board, 0, 300) and hides(board, 290, 50)
  expect not hides(board, 0, 199) and not hides(board, 0, 301)
}

test "an open tower can be seen through, and a wrapped one can't" {
  open = Tower { width: 200, height: 600 }
  expect not hides(:tower(open), 0, 489) and not hides(:tower(open), 0, 601)
  expect hides(:tower(open), 0, 490)
    and hides(:tower(open), 95, 100)
    and hides(:tower(open), -95, 100)
  expect hides(:tower(Tower { ..open, is_wrapped: true }), 0, 100)
}

test "the referee stands on the chair" {
  expect hides(:chair(Chair { height: 140 }), 0, 316)
  expect not hides(:chair(Chair { height: 140 }), 0, 317)
}

test "a stand is solid up to its back bench" {
  stand = Shape.stand(Stand { rows: 3, row_length: 4, base: 100, rise: 40 })
  expect hides(stand, 100, 1) and hides(stand, -100, 222)
  expect not hides(stand, 101, 1) and not hides(stand, 0, 223)
}

test "a head reaches 12 cm above the eyes, a cap 15 and a sun hat 18" {
  seats = seats_of(placed("Sample", 0, 0, :stand(Stand { rows: 1, row_length: 2, base: 0 })))
  second = Source.spectator(SeatId { stand: 1, row: 1, number: 2 })
  for (headwear, top) in [(Headwear.bare, 132), (:caps, 135), (:sun_hats, 138)] {
    crowd = crowd_in(seats, headwear)
    expect met_by(crowd, 25, top) == [second]
    expect met_by(crowd, 25, top + 1).is_empty()
    expect met_by(crowd, 0, 120).is_empty()
  }
}

// How many centimetres wide and deep someone is at this height above the floor, found by moving a
// level line across them from the front and from the side.
fn girth(headwear: Headwear, z: Int) -> (Int, Int) {
  seats = seats_of(placed("Sample", 0, 0, :stand(Stand { rows: 1, row_length: 2, base: 0 })))
  crowd = crowd_in(seats[..1], headwear)
  var wide = List<Int>(), deep = List<Int>()
  for at in -100..=100 {
    sideways = Line { from: Point { x: -2000, y: at, z }, to: Point { x: 2000, y: at, z } }
    if not met_by(crowd, at, z).is_empty() { wide.push(at) }
    if not sources_on(crowd, sideways).is_empty() { deep.push(at) }
  }

  (max(wide.size - 1, 0), max(deep.size - 1, 0))
}

test girth {
  :bare, 41      => (0, 0)
  :bare, 42      => (42, 24)
  :bare, 106     => (42, 24)
  :bare, 107     => (18, 20)
  :bare, 132     => (18, 20)
  :caps, 125     => (18, 20)
  :caps, 126     => (20, 27)
  :caps, 135     => (20, 27)
  :sun_hats, 125 => (18, 20)
  :sun_hats, 126 => (40, 40)
  :sun_hats, 128 => (40, 40)
  :sun_hats, 129 => (20, 22)
  :sun_hats, 138 => (20, 22)
}

test "the crowd has a body for each stand and a group for each row" {
  first = placed("Sample", 0, 0, :stand(Stand { rows: 3, row_length: 2 }))
  second = Item { ..first, id: 2, x: 900, shape: :stand(Stand { rows: 1, row_length: 5 }) }
  crowd = crowd_in(seats_of(first) + seats_of(second), :bare)
  expect crowd.map(body => body.frame.x) == [0, 900]
  expect crowd.map(body => body.groups.map(row => row.parts.size)) == [[4, 4, 4], [10]]
}

test "two stands of one row each keep their own crowds" {
  first = placed("Sample", 0, 0, :stand(Stand { rows: 1, row_length: 2, base: 0 }))
  crowd = crowd_in(seats_of(first) + seats_of(Item { ..first, id: 2, x: 900 }), :bare)
  expect met_by(crowd, 25, 120) == [Source.spectator(SeatId { stand: 1, row: 1, number: 2 })]
  expect met_by(crowd, 925, 120) == [Source.spectator(SeatId { stand: 2, row: 1, number: 2 })]
}
