// Compares every box, eye and court point of the rules with the reference's.
import ./court { CourtPoint }
import ./crowd { spectator_parts }
import ./frame { steps_per_cm }
import ./geometry { Box }
import ./item { Item, Stand }
import ./plan { Headwear, Plan }
import ./reference {
  Slab, barriers_of, centring, drift, gangway_rooms, kept_by, rounding, sitters_of, slab, slabs_of,
  spot_of,
}
import ./rooms { room_of }
import ./samples { placed }
import ./seating { gangway_room, seats_of }
import ./shapes { body_of, structures_of }

fn is_alike(box: Box, slab: Slab) -> Bool {
  faces = [
    (box.low.x, slab.right - slab.width / 2.0),
    (box.high.x, slab.right + slab.width / 2.0),
    (box.low.y, slab.ahead - slab.depth / 2.0),
    (box.high.y, slab.ahead + slab.depth / 2.0),
    (box.low.z, slab.bottom),
    (box.high.z, slab.top),
  ]
  faces.all(((steps, cm)) => (F64(steps) / F64(steps_per_cm) - cm).abs() <= centring)
}

fn are_alike(boxes: [Box], slabs: [Slab]) -> Bool {
  boxes.size == slabs.size and slabs.all(slab => boxes.any(box => is_alike(box, slab)))
}

test "each item has the boxes, and keeps the room, that README.md gives it" (item: Item) {
  parts = body_of(item).groups.flat_map(group => group.parts)
  own = parts.filter(part => part.source == :item(item.id))
  barriers = parts.filter(part => part.source == :barrier(item.id))
  expect own.size + barriers.size == parts.size
  expect are_alike(own.map(part => part.box), slabs_of(item.shape))
  expect are_alike(barriers.map(part => part.box), barriers_of(item.shape))
  expect are_alike(room_of(item).map(solid => solid.box), kept_by(item.shape))
}

test "each seat has the room and the spectator that README.md gives it" (
  stand: Stand,
  headwear: Headwear,
) {
  item = placed("Stand", 0, 0, :stand(stand))
  (seats, sitters) = (seats_of(item), sitters_of(item))
  expect seats.map(seat => seat.id) == sitters.map(sitter => sitter.id)
  for at, seat in seats {
    boxes = spectator_parts(seat, headwear).map(part => part.box)
    expect are_alike(boxes, sitters[at].slabs(headwear))
    expect is_alike(seat.room().box, sitters[at].room())
  }
}

test "each gangway has the room that README.md gives it" (stand: Stand) {
  item = placed("Stand", 0, 0, :stand(stand))
  for gangway, rooms in gangway_rooms(item.shape) {
    for row, room in rooms {
      expect is_alike(gangway_room(stand, item.frame(), gangway + 1, row + 1).box, room)
    }
  }
}

test "at every bearing, the eyes in the largest stand are where trigonometry puts them" {
  largest = Stand {
    rows: 24,
    row_length: 60,
    base: 600,
    rise: 60,
    tread: 120,
    is_staggered: true,
    gangways: each(0, 4),
  }

  for facing in 0..360 {
    item = placed("Largest", 5000, -4321, :stand(largest), facing: facing)
    (seats, sitters) = (seats_of(item), sitters_of(item))
    for at in [0, 29, 59, 750, 1380, 1439] {
      (eye, sitter) = (seats[at].eye(), sitters[at])
      error = (F64(eye.x) - sitter.eye().x).hypot(F64(eye.y) - sitter.eye().y)
      expect error <= drift(sitter.right, sitter.back) + rounding and F64(eye.z) == sitter.eye().z
    }
  }
}

test "the net posts have the size and the places that README.md gives them" {
  [posts] = structures_of(Plan("Empty")) else panic("only the posts are on empty sand")
  expect (posts.frame.x, posts.frame.y, posts.frame.sin, posts.frame.cos) == (0, 0, 0, steps_per_cm)
  boxes = posts.groups.flat_map(group => group.parts).map(part => part.box)
  expect are_alike(boxes, [490.0, -490.0].map(north => slab((0.0, north), (12, 12), 0, 255)))
}

test "the court points are where their names say" {
  for point in CourtPoint.all {
    (position, spot) = (point.position(), spot_of(point))
    expect (F64(position.x), F64(position.y), F64(position.z)) == (spot.x, spot.y, spot.z)
  }
}
