// Where each seat is. Lengths are in centimetres, and positions in a stand are in its own frame.
import ./frame { Frame, Offset, Solid, around, box_cm, point_cm }
import ./geometry { Box, Point }
import ./item { Item, ItemId, Stand }
import ./plan { Plan }

pub const seat_width = 50
pub const gangway_width = 120
pub const barrier_thickness = 5
pub const eye_height = 120
pub const headroom = 190

// How far a spectator's middle and eyes are from the back of the row.
const sitting_offset = 25
const eye_offset = 35

// Rows count from the front, and seats from the spectators' left. Both start at 1.
pub data SeatId { stand: ItemId, row: Int, number: Int }

// The seat's middle is `across` to the right of the stand's, and its row ends at `back`.
pub data Seat { id: SeatId, frame: Frame, across: Offset, back: Offset, floor: Offset }

// How much wider each block is than its seats.
fn stagger_of(stand: Stand) -> Int {
  if stand.is_staggered { seat_width / 2 } else { 0 }
}

// What each gangway adds to a row, since it also makes one more block.
fn gap_of(stand: Stand) -> Int { gangway_width + stagger_of(stand) }

// The floor that's added at each end of a row, for a barrier to stand on.
pub fn strip_of(stand: Stand) -> Int {
  if stand.barriers == :absent { 0 } else { barrier_thickness }
}

pub fn width_of(stand: Stand) -> Int {
  stand.row_length * seat_width
    + stagger_of(stand)
    + stand.gangways * gap_of(stand)
    + 2 * strip_of(stand)
}

// Where the first block starts.
fn start_of(stand: Stand) -> Int { -width_of(stand) / 2 + strip_of(stand) }

// How many seats of each row come before this gangway. Gangways are numbered as seats are.
pub fn seats_before(stand: Stand, gangway: Int) -> Int {
  require 1 <= gangway <= stand.gangways

  // No block is empty, so no gangway is at a row's end.
  claim 1 <= result < stand.row_length

  stand.row_length * (2 * gangway - 1) / (2 * stand.gangways)
}

// Where a gangway starts and ends, from left to right.
pub fn gangway_span(stand: Stand, gangway: Int) -> (Int, Int) {
  claim start_of(stand) < result.0 < result.1 < -start_of(stand)

  end = start_of(stand) + seats_before(stand, gangway) * seat_width + gangway * gap_of(stand)
  (end - gangway_width, end)
}

// The same for the block that has so many gangways to its left, up to `inset` from the row's ends.
pub fn block_span(stand: Stand, block: Int, inset: Int = 0) -> (Int, Int) {
  left = -width_of(stand) / 2
  (
    if block == 0 { left + inset } else { gangway_span(stand, block).1 },
    if block == stand.gangways {
      left + width_of(stand) - inset
    } else {
      gangway_span(stand, block + 1).0
    },
  )
}

// How many gangways are to the left of the seat with this number.
pub fn block_of(stand: Stand, number: Int) -> Int {
  claim 0 <= result <= stand.gangways
  claim every gangway in 1..=stand.gangways {
    (seats_before(stand, gangway) < number) == (gangway <= result)
  }

  var passed = 0
  while passed < stand.gangways and seats_before(stand, passed + 1) < number { passed += 1 }
  passed
}

pub fn floor_of(stand: Stand, row: Int) -> Int { stand.base + (row - 1) * stand.rise }

pub fn back_of(stand: Stand, row: Int) -> Int { -row * stand.tread }

pub fn place_seat(id: SeatId, stand: Stand, frame: Frame) -> Seat {
  stagger = if id.row % 2 == 0 { stagger_of(stand) } else { 0 }
  shift = stagger + block_of(stand, id.number) * gap_of(stand)
  across = start_of(stand) + shift + (id.number - 1) * seat_width + seat_width / 2
  Seat { id, frame, across, back: back_of(stand, id.row), floor: floor_of(stand, id.row) }
}

pub fn Seat.middle(self) -> Int { @back + sitting_offset }

pub fn Seat.local_eye(self) -> Point { point_cm(@across, @back + eye_offset, @floor + eye_height) }

pub fn Seat.eye(self) -> Point { @frame.site_point(@local_eye()) }

// The room that someone needs to sit here, knees and all.
pub fn Seat.room(self) -> Solid {
  box = box_cm((@across - 23, @across + 23), (@back + 3, @back + 65), (@floor, @floor + headroom))
  Solid { frame: @frame, box }
}

// A whole row, from the sand to the top of its seats' room.
pub fn row_room(stand: Stand, row: Int) -> Box {
  (back, top) = (back_of(stand, row), floor_of(stand, row) + headroom)
  box_cm(around(0, width_of(stand)), (back, back + stand.tread), (0, top))
}

// The room that a gangway needs in one row.
pub fn gangway_room(stand: Stand, frame: Frame, gangway: Int, row: Int) -> Solid {
  (back, floor) = (back_of(stand, row), floor_of(stand, row))
  box = box_cm(gangway_span(stand, gangway), (back, back + stand.tread), (floor, floor + headroom))
  Solid { frame, box }
}

// Whether the item is a stand that has this seat.
pub spec fn has_seat(item: Item, id: SeatId) -> Bool {
  item.shape is :stand(stand)
    and id.stand == item.id
    and 1 <= id.row <= stand.rows
    and 1 <= id.number <= stand.row_length
}

// Whether the item has this seat, and has it in just this place.
pub spec fn is_seat_of(seat: Seat, item: Item) -> Bool {
  item.shape is :stand(stand)
    and has_seat(item, seat.id)
    and seat == place_seat(seat.id, stand, item.frame())
}

// How many times the list has this seat.
pub spec fn times_listed(seats: [Seat], id: SeatId) -> Int { seats.count(seat => seat.id == id) }

// Whether the seats of each stand all have the same frame.
pub spec fn is_framed_by_stand(seats: [Seat]) -> Bool {
  every seat in seats {
    every other in seats { seat.id.stand != other.id.stand or seat.frame == other.frame }
  }
}

pub fn seats_of(item: Item) -> List<Seat> {
  claim result.size == item.seat_count()
  claim every seat in result { is_seat_of(seat, item) }
  claim every id: SeatId {
    times_listed(result, id) == if has_seat(item, id) { 1 } else { 0 }
  }

  :stand(stand) = item.shape else return []
  frame = item.frame()
  var seats = List<Seat>()
  for row in 1..=stand.rows {
    for number in 1..=stand.row_length {
      invariant seats.size == (row - 1) * stand.row_length + number - 1
      invariant every id: SeatId {
        times_listed(seats, id)
          == if has_seat(item, id) and (id.row < row or (id.row == row and id.number < number)) {
            1
          } else {
            0
          }
      }

      seats.push(place_seat(SeatId { stand: item.id, row, number }, stand, frame))
    }
  }

  seats
}

pub fn all_seats(plan: Plan) -> List<Seat> {
  claim result.size == plan.seat_count()
  claim every seat in result {
    any item in plan.items { is_seat_of(seat, item) }
  }

  claim is_framed_by_stand(result)
  claim every id: SeatId {
    times_listed(result, id) == if plan.items.any(item => has_seat(item, id)) { 1 } else { 0 }
  }

  var seats = List<Seat>()
  for item in plan.items { seats.append(seats_of(item)) }

  seats
}
