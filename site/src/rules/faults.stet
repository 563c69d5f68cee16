// Why a seat can't be used at all. None of this depends on the crowd, since it decides which seats
// the crowd sits in.
import ./court { CourtPoint }
import ./frame { site_frame }
import ./geometry { Point }
import ./ground { playing_area, sand_of }
import ./item { ItemId }
import ./plan { Plan, Site, is_same_arena }
import ./plots { Plots, collides, intrudes }
import ./scene { Body }
import ./seating { Seat, SeatId }
import ./sight { Blockage, blockages_of, blocks, is_hidden, names_all }
import ./ways_out { has_way_out, same_items_same_ways_out, seats_with_way_out }

pub type Fault =
  | off_site
  | in_free_zone
  | built_over(List<ItemId>)
  | facing_away
  | walled_off(List<Blockage>)
  | no_way_out

spec fn is_off_site(seat: Seat, site: Site) -> Bool {
  seat.room().bounds_in(site_frame) returns _
    and not sand_of(site).box.contains(seat.room().bounds_in(site_frame))
}

spec fn is_in_free_zone(seat: Seat) -> Bool { collides(seat.room(), playing_area) }

// The middle of the court is behind the line that runs through the eyes, along the row.
fn faces_away(seat: Seat) -> Bool {
  seat.frame.local_point(Point { x: 0, y: 0, z: 0 }).y < seat.local_eye().y
}

spec fn hide_most(blockages: [Blockage], points: [CourtPoint]) -> Bool {
  points.count(point => blockages.any(blockage => blockage.point == point)) * 2 > points.size
}

// All that's built, taken together, hides no more than half of the points.
spec fn has_view(seat: Seat, points: [CourtPoint], structures: [Body]) -> Bool {
  any all: List<Blockage> {
    names_all(all, seat, structures, points) and not hide_most(all, points)
  }
}

spec fn is_trapped(seat: Seat, plan: Plan) -> Bool {
  plan.requires_way_out and not has_way_out(seat.id, plan)
}

// The reason is so, and it names just the things that make it so.
pub spec fn is_true_of(fault: Fault, seat: Seat, plan: Plan, structures: [Body]) -> Bool {
  opaque

  match fault {
    :off_site => is_off_site(seat, plan.site)
    :in_free_zone => is_in_free_zone(seat)
    :built_over(named) => not named.is_empty() and every id: ItemId {
      named.has(id) == any item in plan.items { item.id == id and intrudes(item, seat) }
    }
    :facing_away => faces_away(seat)
    :walled_off(named) =>
      hide_most(named, plan.points) and names_all(named, seat, structures, plan.points)
    :no_way_out => is_trapped(seat, plan)
  }
}

// None of the six reasons is so.
pub spec fn is_usable(seat: Seat, plan: Plan, structures: [Body]) -> Bool {
  opaque

  has_room(seat, plan)
    and not faces_away(seat)
    and has_view(seat, plan.points, structures)
    and not is_trapped(seat, plan)
}

spec fn has_room(seat: Seat, plan: Plan) -> Bool {
  not is_off_site(seat, plan.site)
    and not is_in_free_zone(seat)
    and every item in plan.items { not intrudes(item, seat) }
}

// Says for each seat why it can't be used, if it can't.
pub fn faults_of(seats: [Seat], plan: Plan, structures: [Body]) -> List<Fault?> {
  claim result.size == seats.size
  claim every at, seat in seats {
    match result[at] {
      some(fault) => is_true_of(fault, seat, plan, structures)
      none => is_usable(seat, plan, structures)
    }
  }

  plots = Plots(plan)
  leavers = if plan.requires_way_out { seats_with_way_out(plan, plots) } else { Set<SeatId>() }
  seats.map(seat => {
    fault = fault_of_place(seat, plan, plots) else fault_of_view(seat, plan.points, structures)
    if fault is none and plan.requires_way_out and not leavers.has(seat.id) {
      :no_way_out
    } else {
      fault
    }
  })
}

fn fault_of_place(seat: Seat, plan: Plan, plots: Plots) -> Fault? {
  proved require plots.plan == plan

  claim match result {
    some(fault) => fault is not :walled_off(_) and is_true_of(fault, seat, plan, [])
    none => has_room(seat, plan) and not faces_away(seat)
  }

  room = seat.room()
  if not sand_of(plan.site).box.contains(room.bounds_in(site_frame)) { return :off_site }
  if room.overlaps(playing_area) { return :in_free_zone }
  intruders = plots.intruders_in([room], seat.id.stand)
  if not intruders.is_empty() { return :built_over(intruders) }
  if faces_away(seat) { :facing_away } else { none }
}

// A seat isn't worth selling if it would miss most of the points even in an empty arena.
fn fault_of_view(seat: Seat, points: [CourtPoint], structures: [Body]) -> Fault? {
  claim match result {
    some(fault) => fault is :walled_off(named)
      and hide_most(named, points)
      and names_all(named, seat, structures, points)
    none => has_view(seat, points, structures)
  }

  // The box office must never lose a seat whose view nothing blocks. This follows from the claim
  // above only while `hide_most` and `names_all` are right, so it's here to catch a slip in those.
  claim if result is some(:walled_off(named)) {
    not named.is_empty() and every blockage in named { blocks(blockage, seat, structures) }
  }

  blockages = blockages_of(seat, structures, points)
  hidden = points.count(point => is_hidden(point, blockages))
  if hidden * 2 > points.size { :walled_off(blockages) } else { none }
}

pub proof fn fault_carries_over(
  fault: Fault,
  seat: Seat,
  plan: Plan,
  structures: [Body],
  other: Plan,
  other_structures: [Body],
) {
  require is_same_arena(plan, other), is_true_of(fault, seat, plan, structures)
  require every blockage: Blockage {
    blocks(blockage, seat, structures) == blocks(blockage, seat, other_structures)
  }

  claim not is_usable(seat, other, other_structures)

  same_items_same_ways_out(seat.id, plan, other)
  if fault is :walled_off(named) {
    prove names_all(named, seat, other_structures, plan.points)
    prove every all: List<Blockage> {
      if names_all(all, seat, other_structures, plan.points) { hide_most(all, plan.points) }
    } by {
      if names_all(all, seat, other_structures, plan.points) {
        prove every point in plan.points {
          all.any(it => it.point == point) == named.any(it => it.point == point)
        }
      }
    }
  }
}
