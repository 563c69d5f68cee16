// The room that each item takes, and what's built where a stand needs room for people.
import ./frame { Solid }
import ./item { Item, ItemId }
import ./plan { Plan }
import ./rooms { room_of }
import ./seating { Seat }

pub spec fn collides(room: Solid, other: Solid) -> Bool {
  room.overlaps(other) returns _ and room.overlaps(other)
}

// Whether the item is in this room of a stand, and isn't that stand.
pub spec fn is_in_room(item: Item, room: Solid, stand: ItemId) -> Bool {
  item.id != stand
    and room_of(item) returns _
    and any piece in room_of(item) { collides(room, piece) }
}

pub spec fn intrudes(item: Item, seat: Seat) -> Bool {
  is_in_room(item, seat.room(), seat.id.stand)
}

// The room that one item takes, with one solid round it all for a quick first test.
type Plot { id: ItemId, whole: Solid, pieces: List<Solid> }
  claim every piece in @pieces {
    piece.frame == @whole.frame and @whole.box.contains(piece.box)
  }

spec fn is_plot_of(plot: Plot, item: Item) -> Bool {
  plot.id == item.id and room_of(item) returns _ and plot.pieces == room_of(item)
}

fn plot_of(item: Item) -> Plot {
  claim is_plot_of(result, item)

  pieces = room_of(item)
  var whole = pieces[0]
  for piece in pieces { whole.box = whole.box.joined(piece.box) }
  Plot { id: item.id, whole, pieces }
}

fn Plot.overlaps(self, room: Solid) -> Bool {
  claim result == any piece in @pieces { collides(room, piece) }

  // The other half of `room.overlaps(@whole)` rounds the whole's corners, which can cut off a
  // piece's.
  room.bounds_in(@whole.frame).overlaps(@whole.box) and @pieces.any(piece => room.overlaps(piece))
}

// A plot for each item of a plan.
pub type Plots { pub readonly plan: ProofOnly<Plan>, all: List<Plot> }
  claim @all.size == @plan.items.size
  claim every at, item in @plan.items { is_plot_of(@all[at], item) }

pub fn Plots.new(plan: Plan) -> Plots {
  claim result.plan == plan

  Plots { plan: proof_only(plan), all: plan.items.map(plot_of) }
}

// The other items that are in any of these rooms of a stand.
pub fn Plots.intruders_in(self, rooms: [Solid], stand: ItemId) -> List<ItemId> {
  claim every id: ItemId {
    result.has(id) == any item in @plan.items {
      item.id == id and any room in rooms { is_in_room(item, room, stand) }
    }
  }

  var intruders = List<ItemId>()
  for at, plot in @all {
    invariant every id: ItemId {
      intruders.has(id) == any item in @plan.items[..at] {
        item.id == id and any room in rooms { is_in_room(item, room, stand) }
      }
    }

    if plot.id != stand and rooms.any(room => plot.overlaps(room)) { intruders.push(plot.id) }
  }

  intruders
}
