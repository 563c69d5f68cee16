// Finds a name and some empty sand for something new.
import ./court { half_length, half_width }
import ./frame { Bearing, Frame, Solid, site_frame }
import ./geometry { Box, Point }
import ./ground { free_zone, playing_area, sand_of }
import ./item { Board, Chair, Item, Shape, Stand, Tower }
import ./plan { Plan, Site }
import ./rooms { bulk_of, net_bulk }

pub table Kind | noun: Str {
  stand        | "Stand"
  board        | "Board"
  tower        | "Tower"
  chair        | "Chair"
}

pub fn kind_of(shape: Shape) -> Kind {
  match shape {
    :stand(_) => :stand
    :board(_) => :board
    :tower(_) => :tower
    :chair(_) => :chair
  }
}

data Spot { x: Int, y: Int, facing: Bearing }

fn Spot.frame(self) -> Frame { Frame(@x, @y, @facing) }

// Where the middle of the court is, for something at this spot.
fn Spot.to_court(self) -> Point { @frame().local_point(Point { x: 0, y: 0, z: 0 }) }

fn Spot.distance_squared(self) -> Int { @x * @x + @y * @y }

pub fn new_item(kind: Kind, plan: Plan) -> Item {
  shape: Shape = match kind {
    :stand => :stand(Stand {})
    :board => :board(Board {})
    :tower => :tower(Tower {})
    :chair => :chair(Chair {})
  }

  settle(shape, usual_spots(kind), plan)
}

// Arenas are mostly symmetrical, so a copy goes across the court from its original if it can.
pub fn copy_of(item: Item, plan: Plan) -> Item {
  opposite = Spot { x: -item.x, y: -item.y, facing: (item.facing + 180) % 360 }
  settle(item.shape, [opposite] + usual_spots(kind_of(item.shape)), plan)
}

// Three kinds of spot are tried, from the best to the worst. The preferred ones are where a site
// manager would put the thing. The roomy ones look tidy too, but they're far apart and can miss a
// gap. The tight ones miss no gap at a whole metre, but they crowd the free zone and don't turn
// toward the court from a corner. With no room at all, the site manager is left to sort it out.
fn settle(shape: Shape, preferred: [Spot], plan: Plan) -> Item {
  item = Item { id: 1, name: unused_name(kind_of(shape), plan), x: 0, y: 0, facing: 0, shape }
  search = search_for(item, plan)
  spot = search.first_fit(preferred)
    else search.first_fit(roomy_spots(plan.site))
    else search.first_fit(tight_spots(plan.site))
    else preferred[0]
  Item { ..item, x: spot.x, y: spot.y, facing: spot.facing }
}

// The box that needs room, in its own frame, the sand that it has to be on, and what it must avoid.
data Search { box: Box, sand: Box, taken: List<Solid> }

fn search_for(item: Item, plan: Plan) -> Search {
  var taken = plan.items.map(bulk_of)
  taken.push(if item.shape is :chair(_) { net_bulk() } else { playing_area })
  Search { box: bulk_of(item).box, sand: sand_of(plan.site).box, taken }
}

fn Search.first_fit(self, spots: [Spot]) -> Spot? {
  spots.first_where(spot => {
    room = Solid { frame: spot.frame(), box: @box }
    @sand.contains(room.bounds_in(site_frame)) and not @taken.any(other => room.overlaps(other))
  })
}

fn unused_name(kind: Kind, plan: Plan) -> Text {
  var number = 1
  while plan.items.any(item => item.name == "{kind.noun} {number}") { number += 1 }
  "{kind.noun} {number}"
}

fn usual_spots(kind: Kind) -> List<Spot> {
  match kind {
    :stand => ring(gap: 200, spacing: 850)
    :board => ring(gap: 20, spacing: 650)
    :tower => [
      facing_court(1450, 1050), facing_court(-1450, 1050), facing_court(1450, -1050),
      facing_court(-1450, -1050),
    ]
    :chair => [Spot { x: 0, y: -550, facing: 0 }, Spot { x: 0, y: 550, facing: 180 }]
  }
}

// Three spots along each side of the free zone and one at each end, all `gap` outside it.
fn ring(gap: Int, spacing: Int) -> List<Spot> {
  (x, y) = (free_zone.east + gap, free_zone.north + gap)
  places = [
    (0, y),
    (0, -y),
    (-x, 0),
    (x, 0),
    (-spacing, y),
    (spacing, y),
    (-spacing, -y),
    (spacing, -y),
  ]
  places.map(((east, north)) => facing_court(east, north))
}

// A roomy spot is more than this far outside the free zone. That leaves the strip along its edge,
// where the boards usually go, in front of whatever is put there.
const board_strip = 150

// Every second metre beyond that strip, turned toward the court, and nearest to it first.
fn roomy_spots(site: Site) -> List<Spot> {
  var spots = List<Spot>()
  for east in -site.length / 4..=site.length / 4 {
    for north in -site.width / 4..=site.width / 4 {
      (x, y) = (east * 200, north * 200)
      if x.abs() > free_zone.east + board_strip or y.abs() > free_zone.north + board_strip {
        spots.push(facing_court(x, y))
      }
    }
  }

  spots.sorted_by(spot => spot.distance_squared())
}

// Every whole metre, square to the site, with the middle of the court not behind it.
fn tight_spots(site: Site) -> List<Spot> {
  var spots = List<Spot>()
  for east in -site.length / 2..=site.length / 2 {
    for north in -site.width / 2..=site.width / 2 {
      for facing in [0, 90, 180, 270] {
        spot = Spot { x: east * 100, y: north * 100, facing }
        if spot.to_court().y >= 0 { spots.push(spot) }
      }
    }
  }

  spots.sorted_by(awkwardness)
}

// What's wrong with a spot, worst first, which is the order in which two of these are compared.
// Only a chair can fit on the court, and a spot is side on if the court is more beside it than
// ahead.
data Awkwardness { is_on_court: Bool, is_side_on: Bool, distance_squared: Int }
Awkwardness is Ordered

fn awkwardness(spot: Spot) -> Awkwardness {
  middle = spot.to_court()
  Awkwardness {
    is_on_court: spot.x.abs() <= half_length and spot.y.abs() <= half_width,
    is_side_on: middle.x.abs() > middle.y,
    distance_squared: spot.distance_squared(),
  }
}

fn facing_court(x: Int, y: Int) -> Spot {
  (east, north) = (side_of(x, free_zone.east), side_of(y, free_zone.north))
  Spot { x, y, facing: bearing_from(east, north) }
}

fn side_of(position: Int, edge: Int) -> Int {
  if position.abs() > edge { position.clamp(-1, 1) } else { 0 }
}

table bearing_from(east: Int, north: Int) -> Bearing {
  -1 | -1 => 45
  -1 | 0  => 90
  -1 | 1  => 135
  0  | 1  => 180
  1  | 1  => 225
  1  | 0  => 270
  1  | -1 => 315
  _  | _  => 0
}
