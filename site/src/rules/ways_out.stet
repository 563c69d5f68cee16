// Which seats can be left by a gangway.
import ./closures { shuts, shutters_of }
import ./item { Item, Stand }
import ./plan { Plan }
import ./plots { Plots, intrudes }
import ./seating { SeatId, block_of, has_seat, place_seat, seats_before }

// A seat may be at most this many from its gangway, counting itself.
const longest_walk = 14

// This is what it means to have a way out.
pub spec fn has_way_out(seat: SeatId, plan: Plan) -> Bool {
  any item in plan.items { can_leave(seat, item, plan) }
}

spec fn can_leave(seat: SeatId, item: Item, plan: Plan) -> Bool {
  has_seat(item, seat)
    and item.shape is :stand(stand)
    and any gangway in 1..=stand.gangways { leads_out(gangway, seat, item, stand, plan) }
}

// The way takes in the seats from `first` to `last`. It crosses no other gangway, so this one is at
// an end of the seat's block.
spec fn leads_out(gangway: Int, seat: SeatId, item: Item, stand: Stand, plan: Plan) -> Bool {
  before = seats_before(stand, gangway)
  (first, last) = if seat.number <= before {
    (seat.number, before)
  } else {
    (before + 1, seat.number)
  }

  last - first + 1 <= 14
    and is_open(gangway, item, plan)
    and (every other in 1..=stand.gangways { not (first <= seats_before(stand, other) < last) })
    and every number in first..=last { is_free(SeatId { ..seat, number }, item, stand, plan) }
}

spec fn is_open(gangway: Int, item: Item, plan: Plan) -> Bool {
  every other in plan.items { not shuts(other, item, gangway) }
}

spec fn is_free(seat: SeatId, item: Item, stand: Stand, plan: Plan) -> Bool {
  every other in plan.items { not intrudes(other, place_seat(seat, stand, item.frame())) }
}

pub fn seats_with_way_out(plan: Plan, plots: Plots) -> Set<SeatId> {
  proved require plots.plan == plan
  claim every seat: SeatId { result.has(seat) == has_way_out(seat, plan) }

  var seats = Set<SeatId>()
  for item in plan.items {
    :stand(stand) = item.shape else continue
    open = List.filled_by(stand.gangways, at => shutters_of(item, stand, at + 1, plots).is_empty())
    frame = item.frame()
    for row in 1..=stand.rows {
      ids = List.filled_by(stand.row_length, at => SeatId { stand: item.id, row, number: at + 1 })

      // A verdict can't say this, since a seat that's built over may be given an earlier reason.
      free =
        ids.map(id => plots.intruders_in([place_seat(id, stand, frame).room()], item.id).is_empty())
      for id in ids {
        if reaches_gangway(id.number, stand, open, free) { seats.add(id) }
      }
    }
  }

  seats
}

// `open` has a place for each gangway, and `free` for each seat of the row.
fn reaches_gangway(number: Int, stand: Stand, open: [Bool], free: [Bool]) -> Bool {
  block = block_of(stand, number)
  (block > 0 and open[block - 1] and can_walk(free[seats_before(stand, block)..number]))
    or (block < stand.gangways
      and open[block]
      and can_walk(free[number - 1..seats_before(stand, block + 1)]))
}

fn can_walk(free: [Bool]) -> Bool { free.size <= longest_walk and not free.has(false) }
