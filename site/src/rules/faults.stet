// Why a seat can't be used at all. None of this depends on the crowd, since it decides which seats
// the crowd sits in.
import ./court { CourtPoint }
import ./frame { Solid, box_cm, site_frame }
import ./geometry { Point }
import ./item { Item, ItemId }
import ./plan { Plan, Site }
import ./scene { Body }
import ./seating { Seat }
import ./shapes { room_of }
import ./sight { Blockage, blockages_of, blocks, is_hidden, names_all }

pub type Fault =
  | off_site
  | in_free_zone
  | built_over(List<ItemId>)
  | facing_away
  | walled_off(List<Blockage>)

// This is higher than anything can be built.
const sky = 5000

fn ground_plot(half_length: Int, half_width: Int) -> Solid {
  box = box_cm((-half_length, half_length), (-half_width, half_width), (0, sky))
  Solid { frame: site_frame, box }
}

pub fn sand_of(site: Site) -> Solid { ground_plot(site.length * 50, site.width * 50) }

pub const playing_area =
  ground_plot(court.half_length + court.free_zone, court.half_width + court.free_zone)

spec fn is_off_site(seat: Seat, site: Site) -> Bool {
  seat.room().bounds_in(site_frame) returns _
    and not sand_of(site).box.contains(seat.room().bounds_in(site_frame))
}

spec fn collides(room: Solid, other: Solid) -> Bool {
  room.overlaps(other) returns _ and room.overlaps(other)
}

spec fn is_in_free_zone(seat: Seat) -> Bool { collides(seat.room(), playing_area) }

// Whether the item is in the seat's room, and isn't the seat's own stand.
spec fn intrudes(item: Item, seat: Seat) -> Bool {
  item.id != seat.id.stand
    and room_of(item) returns _
    and any piece in room_of(item) { collides(seat.room(), piece) }
}

// The middle of the court is behind the line that runs through the eyes, along the row.
fn faces_away(seat: Seat) -> Bool {
  seat.frame.local_point(Point { x: 0, y: 0, z: 0 }).y < seat.local_eye().y
}

spec fn hide_most(blockages: [Blockage], points: [CourtPoint]) -> Bool {
  points.count(point => blockages.any(blockage => blockage.point == point)) * 2 > points.size
}

// All that's built, taken together, hides no more than half of the points.
spec fn has_view(seat: Seat, points: [CourtPoint], structures: [Body]) -> Bool {
  any all: List<Blockage> {
    names_all(all, seat, structures, points) and not hide_most(all, points)
  }
}

// The reason is so, and it names just the things that make it so.
pub spec fn is_true_of(fault: Fault, seat: Seat, plan: Plan, structures: [Body]) -> Bool {
  opaque

  match fault {
    :off_site => is_off_site(seat, plan.site)
    :in_free_zone => is_in_free_zone(seat)
    :built_over(named) => not named.is_empty() and every id: ItemId {
      named.has(id) == any item in plan.items { item.id == id and intrudes(item, seat) }
    }
    :facing_away => faces_away(seat)
    :walled_off(named) =>
      hide_most(named, plan.points) and names_all(named, seat, structures, plan.points)
  }
}

// None of the five reasons is so.
pub spec fn is_usable(seat: Seat, plan: Plan, structures: [Body]) -> Bool {
  opaque

  has_room(seat, plan) and not faces_away(seat) and has_view(seat, plan.points, structures)
}

spec fn has_room(seat: Seat, plan: Plan) -> Bool {
  not is_off_site(seat, plan.site)
    and not is_in_free_zone(seat)
    and every item in plan.items { not intrudes(item, seat) }
}

// The room that one item takes, with one solid round it all for a quick first test.
type Plot { id: ItemId, whole: Solid, pieces: List<Solid> }
  claim every piece in @pieces {
    piece.frame == @whole.frame and @whole.box.contains(piece.box)
  }

spec fn is_plot_of(plot: Plot, item: Item) -> Bool {
  plot.id == item.id and room_of(item) returns _ and plot.pieces == room_of(item)
}

fn plot_of(item: Item) -> Plot {
  claim is_plot_of(result, item)

  pieces = room_of(item)
  var whole = pieces[0]
  for piece in pieces { whole.box = whole.box.joined(piece.box) }
  Plot { id: item.id, whole, pieces }
}

fn Plot.overlaps(self, room: Solid) -> Bool {
  claim result == any piece in @pieces { collides(room, piece) }

  // The other half of `room.overlaps(@whole)` rounds the whole's corners, which can cut off a
  // piece's.
  room.bounds_in(@whole.frame).overlaps(@whole.box) and @pieces.any(piece => room.overlaps(piece))
}

// Says for each seat why it can't be used, if it can't.
pub fn faults_of(seats: [Seat], plan: Plan, structures: [Body]) -> List<Fault?> {
  claim result.size == seats.size
  claim every at, seat in seats {
    match result[at] {
      some(fault) => is_true_of(fault, seat, plan, structures)
      none => is_usable(seat, plan, structures)
    }
  }

  plots = plan.items.map(plot_of)
  seats.map(
    seat => fault_of_place(seat, plan, plots) else fault_of_view(seat, plan.points, structures)
  )
}

fn fault_of_place(seat: Seat, plan: Plan, plots: [Plot]) -> Fault? {
  proved require plots.size == plan.items.size
    and every at, item in plan.items { is_plot_of(plots[at], item) }

  claim match result {
    some(fault) => fault is not :walled_off(_) and is_true_of(fault, seat, plan, [])
    none => has_room(seat, plan) and not faces_away(seat)
  }

  room = seat.room()
  if not sand_of(plan.site).box.contains(room.bounds_in(site_frame)) { return :off_site }
  if room.overlaps(playing_area) { return :in_free_zone }
  var intruders = List<ItemId>()
  for at, plot in plots {
    invariant every id: ItemId {
      intruders.has(id) == any item in plan.items[..at] { item.id == id and intrudes(item, seat) }
    }

    if plot.id != seat.id.stand and plot.overlaps(room) { intruders.push(plot.id) }
  }

  if not intruders.is_empty() { return :built_over(intruders) }
  if faces_away(seat) { :facing_away } else { none }
}

// A seat isn't worth selling if it would miss most of the points even in an empty arena.
fn fault_of_view(seat: Seat, points: [CourtPoint], structures: [Body]) -> Fault? {
  claim match result {
    some(fault) => fault is :walled_off(named)
      and hide_most(named, points)
      and names_all(named, seat, structures, points)
    none => has_view(seat, points, structures)
  }

  // The box office must never lose a seat whose view nothing blocks.
  claim if result is some(:walled_off(named)) {
    not named.is_empty() and every blockage in named { blocks(blockage, seat, structures) }
  }

  blockages = blockages_of(seat, structures, points)
  hidden = points.count(point => is_hidden(point, blockages))
  if hidden * 2 > points.size { :walled_off(blockages) } else { none }
}
