fn facing_south(stand: Stand) -> Item {
  Item { id: 3, name: "North", x: 0, y: 1000, facing: 180, shape: :stand(stand) }
}

test "eyes go up by the rise and back by the tread, and seat 1 is on the spectators' left" {
  seats = seats_of(facing_south(Stand { rows: 2, row_length: 2, base: 100, rise: 40, tread: 80 }))
  expect seats.map(seat => (seat.id.row, seat.id.number)) == [(1, 1), (1, 2), (2, 1), (2, 2)]
  expect seats.map(seat => seat.eye()) == [
    Point { x: 25, y: 1045, z: 220 },
    Point { x: -25, y: 1045, z: 220 },
    Point { x: 25, y: 1125, z: 260 },
    Point { x: -25, y: 1125, z: 260 },
  ]
}

test "a staggered stand has every second row half a seat along" {
  seats = seats_of(facing_south(Stand { rows: 3, row_length: 2, is_staggered: true }))
  expect seats.map(seat => seat.across) == [-37, 13, -12, 38, -37, 13]
}

test "no two seats of a stand share any room" (stand: Stand) {
  rooms = seats_of(facing_south(stand)).map(seat => seat.room().box)
  for at in 1..rooms.size {
    expect not rooms[at].overlaps(rooms[at - 1])
    if at >= stand.row_length { expect not rooms[at].overlaps(rooms[at - stand.row_length]) }
  }
}
