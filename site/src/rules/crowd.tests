import ./geometry { Line, Point }
import ./item { Item, Stand }
import ./samples { level_line, placed }
import ./scene { Source, sources_on }
import ./seating { SeatId, seats_of }

fn met_by(crowd: [Body], x: Int, z: Int) -> List<Source> { sources_on(crowd, level_line(x, z)) }

test "a head reaches 12 cm above the eyes, a cap 15 and a sun hat 18" {
  seats = seats_of(placed("Sample", 0, 0, :stand(Stand { rows: 1, row_length: 2, base: 0 })))
  second = Source.spectator(SeatId { stand: 1, row: 1, number: 2 })
  for (headwear, top) in [(Headwear.bare, 132), (:caps, 135), (:sun_hats, 138)] {
    crowd = crowd_in(seats, headwear)
    expect met_by(crowd, 25, top) == [second]
    expect met_by(crowd, 25, top + 1).is_empty()
    expect met_by(crowd, 0, 120).is_empty()
  }
}

// How many centimetres wide and deep someone is at this height above the floor, found by moving a
// level line across them from the front and from the side.
fn girth(headwear: Headwear, z: Int) -> (Int, Int) {
  seats = seats_of(placed("Sample", 0, 0, :stand(Stand { rows: 1, row_length: 2, base: 0 })))
  crowd = crowd_in(seats[..1], headwear)
  var wide = List<Int>(), deep = List<Int>()
  for at in -100..=100 {
    sideways = Line { from: Point { x: -2000, y: at, z }, to: Point { x: 2000, y: at, z } }
    if not met_by(crowd, at, z).is_empty() { wide.push(at) }
    if not sources_on(crowd, sideways).is_empty() { deep.push(at) }
  }

  (max(wide.size - 1, 0), max(deep.size - 1, 0))
}

test girth {
  :bare, 41      => (0, 0)
  :bare, 42      => (42, 24)
  :bare, 106     => (42, 24)
  :bare, 107     => (18, 20)
  :bare, 132     => (18, 20)
  :caps, 125     => (18, 20)
  :caps, 126     => (20, 27)
  :caps, 135     => (20, 27)
  :sun_hats, 125 => (18, 20)
  :sun_hats, 126 => (40, 40)
  :sun_hats, 128 => (40, 40)
  :sun_hats, 129 => (20, 22)
  :sun_hats, 138 => (20, 22)
}

test "the crowd has a body for each stand and a group for each row" {
  first = placed("Sample", 0, 0, :stand(Stand { rows: 3, row_length: 2 }))
  second = Item { ..first, id: 2, x: 900, shape: :stand(Stand { rows: 1, row_length: 5 }) }
  crowd = crowd_in(seats_of(first) + seats_of(second), :bare)
  expect crowd.map(body => body.frame.x) == [0, 900]
  expect crowd.map(body => body.groups.map(row => row.parts.size)) == [[4, 4, 4], [10]]
}

test "two stands of one row each keep their own crowds" {
  first = placed("Sample", 0, 0, :stand(Stand { rows: 1, row_length: 2, base: 0 }))
  crowd = crowd_in(seats_of(first) + seats_of(Item { ..first, id: 2, x: 900 }), :bare)
  expect met_by(crowd, 25, 120) == [Source.spectator(SeatId { stand: 1, row: 1, number: 2 })]
  expect met_by(crowd, 925, 120) == [Source.spectator(SeatId { stand: 2, row: 1, number: 2 })]
}
