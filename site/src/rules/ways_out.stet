// Which seats can be left by a gangway.
import ./closures { is_open, shutters_of }
import ./item { Item, Stand }
import ./plan { Plan }
import ./plots { Plots, intrudes }
import ./seating { SeatId, block_of, has_seat, place_seat, seats_before }

// A seat may be at most this many from its gangway, counting itself.
const longest_walk = 14

// This is what it means to have a way out.
pub spec fn has_way_out(seat: SeatId, plan: Plan) -> Bool {
  any item in plan.items { can_leave(seat, item, plan) }
}

spec fn can_leave(seat: SeatId, item: Item, plan: Plan) -> Bool {
  has_seat(item, seat)
    and item.shape is :stand(stand)
    and any gangway in 1..=stand.gangways { leads_out(gangway, seat, item, stand, plan) }
}

// The way takes in the seats from `first` to `last`. It crosses no other gangway, so this one is at
// an end of the seat's block.
spec fn leads_out(gangway: Int, seat: SeatId, item: Item, stand: Stand, plan: Plan) -> Bool {
  before = seats_before(stand, gangway)
  (first, last) = if seat.number <= before {
    (seat.number, before)
  } else {
    (before + 1, seat.number)
  }

  last - first + 1 <= 14
    and is_open(gangway, item, plan)
    and (every other in 1..=stand.gangways { not (first <= seats_before(stand, other) < last) })
    and every number in first..=last { is_free(SeatId { ..seat, number }, item, stand, plan) }
}

spec fn is_free(seat: SeatId, item: Item, stand: Stand, plan: Plan) -> Bool {
  opaque

  every other in plan.items { not intrudes(other, place_seat(seat, stand, item.frame())) }
}

pub fn seats_with_way_out(plan: Plan, plots: Plots) -> Set<SeatId> {
  proved require plots.plan == plan
  claim every seat: SeatId { result.has(seat) == has_way_out(seat, plan) }

  var seats = Set<SeatId>()
  for at, item in plan.items {
    invariant every seat: SeatId {
      seats.has(seat) == any done in plan.items[..at] { can_leave(seat, done, plan) }
    }

    if item.shape is :stand(stand) { add_leavers(edit seats, item, stand, plots) }
  }

  seats
}

fn add_leavers(edit seats: Set<SeatId>, item: Item, stand: Stand, plots: Plots) {
  proved require item.shape == :stand(stand)
  claim every seat: SeatId {
    seats.has(seat) == ((old seats).has(seat) or can_leave(seat, item, plots.plan))
  }

  open = List.filled_by(stand.gangways, at => shutters_of(item, stand, at + 1, plots).is_empty())
  if not open.has(true) { return }
  for row in 1..=stand.rows {
    free = free_seats(row, item, stand, plots)
    for number in 1..=stand.row_length {
      invariant every seat: SeatId {
        is_done = seat.row < row or (seat.row == row and seat.number < number)
        seats.has(seat)
          == ((old seats).has(seat) or (is_done and can_leave(seat, item, plots.plan)))
      }

      id = SeatId { stand: item.id, row, number }
      proof walking_is_leaving(id, item, stand, open, free, plots.plan)
      if reaches_gangway(number, stand, open, free) { seats.add(id) }
    }
  }
}

// Whether nothing is built in each seat of the row. Their verdicts can't say, since a seat that's
// built over may be given an earlier reason.
fn free_seats(row: Int, item: Item, stand: Stand, plots: Plots) -> List<Bool> {
  claim tells_free(result, row, item, stand, plots.plan)

  List.filled_by(
    stand.row_length,
    at => is_unbuilt(SeatId { stand: item.id, row, number: at + 1 }, item, stand, plots),
  )
}

fn is_unbuilt(id: SeatId, item: Item, stand: Stand, plots: Plots) -> Bool {
  claim result == is_free(id, item, stand, plots.plan)

  plots.intruders_in([place_seat(id, stand, item.frame()).room()], id.stand).is_empty()
}

spec fn tells_free(free: [Bool], row: Int, item: Item, stand: Stand, plan: Plan) -> Bool {
  free.size == stand.row_length and every number in 1..=stand.row_length {
    free[number - 1] == is_free(SeatId { stand: item.id, row, number }, item, stand, plan)
  }
}

proof fn walking_is_leaving(
  seat: SeatId,
  item: Item,
  stand: Stand,
  open: [Bool],
  free: [Bool],
  plan: Plan,
) {
  require item.shape == :stand(stand),
    has_seat(item, seat),
    tells_free(free, seat.row, item, stand, plan)
  require open.size == stand.gangways
  require every gangway in 1..=stand.gangways { open[gangway - 1] == is_open(gangway, item, plan) }
  claim reaches_gangway(seat.number, stand, open, free) == can_leave(seat, item, plan)
}

// `open` has a place for each gangway, and `free` for each seat of the row.
fn reaches_gangway(number: Int, stand: Stand, open: [Bool], free: [Bool]) -> Bool {
  block = block_of(stand, number)
  (block > 0 and open[block - 1] and can_walk(free[seats_before(stand, block)..number]))
    or (block < stand.gangways
      and open[block]
      and can_walk(free[number - 1..seats_before(stand, block + 1)]))
}

fn can_walk(free: [Bool]) -> Bool { free.size <= longest_walk and not free.has(false) }

pub proof fn same_items_same_ways_out(seat: SeatId, one: Plan, other: Plan) {
  require one.items == other.items
  claim has_way_out(seat, one) == has_way_out(seat, other)
}
