// Small arenas whose answers can be worked out by hand.
import ./court { CourtPoint }
import ./frame { Bearing }
import ./geometry { Line, Point }
import ./item { Item, Shape, Stand, Tower }
import ./plan { Plan }

pub fn plan_with(points: [CourtPoint], items: [Item]) -> Plan {
  var plan = Plan("Sample")
  for point in points {
    if not plan.points.has(point) {
      plan.toggle_point(point) catch _ { panic("can't add a point") }
    }
  }

  for point in copy plan.points {
    if not points.has(point) {
      plan.toggle_point(point) catch _ { panic("no points") }
    }
  }

  for item in items {
    _ = plan.add(item) catch e { panic("the sample is too large") }
  }

  plan
}

// An item at any place, in centimetres east and north. It faces north unless it's told otherwise,
// and gets an id of its own when it's added to a plan.
pub fn placed(name: Str, x: Int, y: Int, shape: Shape, facing: Bearing = 0) -> Item {
  Item { id: 1, name, x, y, facing, shape }
}

// A stand whose right-hand seats are in line with the middle of the east half, at x = 4 m.
pub fn south_stand(stand: Stand) -> Item {
  placed("South", 425 - stand.row_length * 25, -1000, :stand(stand))
}

// Something on the north side that faces the court.
pub fn on_north_side(name: Str, y: Int, shape: Shape) -> Item {
  placed(name, 0, y, shape, facing: 180)
}

// A plan with the seven usual points.
pub fn usual_plan(items: [Item]) -> Plan { plan_with(Plan("Sample").points, items) }

// A stand named Main, in the middle of the north side and 2 m outside the free zone.
pub fn main_stand(stand: Stand) -> Item { on_north_side("Main", 1100, :stand(stand)) }

pub fn mast(x: Int, y: Int) -> Item {
  placed("Mast", x, y, :tower(Tower { width: 50, height: 600 }))
}

pub fn requiring_way_out(items: [Item]) -> Plan {
  var plan = usual_plan(items)
  plan.requires_way_out = true
  plan
}

pub fn showing_only_movable(take plan: Plan) -> Plan {
  plan.shows_only_movable = true
  plan
}

// It runs from south to north, at this distance east and this height.
pub fn level_line(x: Int, z: Int) -> Line {
  Line { from: Point { x, y: -2000, z }, to: Point { x, y: 2000, z } }
}
