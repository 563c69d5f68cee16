import ./samples { on_north_side }

test "eyes go up by the rise and back by the tread, and seat 1 is on the spectators' left" {
  stand = Stand { rows: 2, row_length: 2, base: 100, rise: 40, tread: 80 }
  seats = seats_of(on_north_side("North", 1000, :stand(stand)))
  expect seats.map(seat => (seat.id.row, seat.id.number)) == [(1, 1), (1, 2), (2, 1), (2, 2)]
  expect seats.map(seat => seat.eye()) == [
    Point { x: 25, y: 1045, z: 220 },
    Point { x: -25, y: 1045, z: 220 },
    Point { x: 25, y: 1125, z: 260 },
    Point { x: -25, y: 1125, z: 260 },
  ]
}

test "a staggered stand has every second row half a seat along" {
  stand = Stand { rows: 3, row_length: 2, is_staggered: true }
  seats = seats_of(on_north_side("North", 1000, :stand(stand)))
  expect seats.map(seat => seat.across) == [-37, 13, -12, 38, -37, 13]
}

test "no two seats of a stand share any room" (stand: Stand) {
  rooms = seats_of(on_north_side("North", 1000, :stand(stand))).map(seat => seat.room().box)
  for at in 1..rooms.size {
    expect not rooms[at].overlaps(rooms[at - 1])
    if at >= stand.row_length { expect not rooms[at].overlaps(rooms[at - stand.row_length]) }
  }
}

fn gangways_after(row_length: Int, gangways: Int) -> List<Int> {
  List.filled_by(gangways, at => seats_before(Stand { row_length, gangways }, at + 1))
}

test gangways_after {
  2, 1  => [1]
  5, 1  => [2]
  10, 2 => [2, 7]
  8, 4  => [1, 3, 5, 7]
  60, 4 => [7, 22, 37, 52]
}

// The stand is 4 × 50 + 2 × 25 + 120 = 370 cm wide.
test "a staggered stand's gangway runs straight, between blocks that are each 25 cm wider" {
  stand = Stand { rows: 2, row_length: 4, is_staggered: true, gangways: 1 }
  expect gangway_span(stand, 1) == (-60, 60)
  expect seats_of(on_north_side("North", 1000, :stand(stand))).map(seat => seat.across)
    == [-160, -110, 85, 135, -135, -85, 110, 160]
}
