// Moving and turning things on the plan. Positions are centimetres east and north of the middle.
import math { pi }
import ./frame { Offset, nearest }
import ./ground { Reach, edge_of }
import ./item { Item, ItemId }
import ./plan { Site }
import ./seating { SeatId }
import ./survey { Finding }

const grid = 10
const turn_step = 5

fn snapped(value: F64, step: Int) -> Int { nearest(value / F64(step)) * step }

// The item goes to the nearest point of the grid that's on the site, so that it can't be lost.
pub fn moved_to(item: Item, x: F64, y: F64, site: Site) -> Item {
  Reach { east, north } = edge_of(site)
  Item { ..item, x: snapped(x, grid).clamp(-east, east), y: snapped(y, grid).clamp(-north, north) }
}

// It goes no further than the step, and no other way. It goes the whole step unless that would take
// it off the site, or further off.
spec fn is_step(from: Int, to: Int, step: Int, edge: Int) -> Bool {
  is_allowed = (from + step).abs() <= edge or (from + step).abs() <= from.abs()
  (from <= to <= from + step or from + step <= to <= from)
    and if is_allowed { to == from + step } else { to.abs() == edge or to.abs() == from.abs() }
}

pub fn nudged(item: Item, east: Offset, north: Offset, site: Site) -> Item {
  // These work out the site's edge for themselves, so that they check `edge_of` too.
  claim is_step(item.x, result.x, east, site.length * 50)
  claim is_step(item.y, result.y, north, site.width * 50)
  claim result == Item { ..item, x: result.x, y: result.y }

  edge = edge_of(site)
  Item { ..item, x: stepped(item.x, east, edge.east), y: stepped(item.y, north, edge.north) }
}

fn stepped(from: Offset, step: Offset, edge: Offset) -> Offset {
  limit = max(edge, from.abs())
  (from + step).clamp(-limit, limit)
}

pub fn turned_toward(item: Item, x: F64, y: F64) -> Item {
  degrees = (x - F64(item.x)).atan2(y - F64(item.y)) * 180.0 / pi
  Item { ..item, facing: snapped(degrees, turn_step).floor_mod(360) }
}

pub fn turned_by(item: Item, degrees: Int) -> Item {
  Item { ..item, facing: (item.facing + degrees).floor_mod(360) }
}

// This is none if the item isn't a stand.
pub fn seat_nearest(findings: [Finding], stand: ItemId, x: F64, y: F64) -> SeatId? {
  var closest: SeatId? = none, least = F64.infinity()
  for finding in findings {
    if finding.seat.id.stand != stand { continue }
    eye = finding.seat.eye()
    distance = (F64(eye.x) - x).hypot(F64(eye.y) - y)
    if distance < least { (closest, least) = (finding.seat.id, distance) }
  }

  closest
}
