// One week's arena: the sand that there is, what's built on it, and what a spectator has to see.
import json { Json }
import ./court { CourtPoint }
import ./item { Item, ItemId, Name, max_items }

// Every seat is checked again at each change, and this keeps that quick.
pub const max_seats = 8000

// In whole metres.
pub type SiteLength = Int where 30 <= it <= 100, "must be from 30 to 100 m"
pub data Site { length: SiteLength = 52, width: SiteLength = 44 }

pub table Headwear | label: Str {
  bare             | "No hats"
  caps             | "Caps"
  sun_hats         | "Sun hats"
}

pub type Refusal =
  | too_many_items
  | too_many_seats
  | no_such_item
  | last_point
  | name_taken
  | too_many_gangways

pub type Plan {
  pub name: Name,
  pub site: Site,
  pub headwear: Headwear,
  pub requires_way_out: Bool = false,
  pub shows_only_movable: Bool = false,
  pub readonly points: List<CourtPoint>,
  pub readonly items: List<Item>,
}
  // With nothing to see, a seat behind a wall would count as clear.
  claim not @points.is_empty(), "needs at least one court point"
  // allow(slow-guard): there are only 13 points, so a longer list fails early.
  claim every later in 0..@points.size {
    every earlier in 0..later { @points[earlier] != @points[later] }
  },
    "has a court point twice"
  // allow(slow-guard): there are only 60 ids, so a longer list fails early.
  claim every later in 0..@items.size {
    every earlier in 0..later { @items[earlier].id != @items[later].id }
  },
    "has two items with the same id"
  // People, and the box office's list, know an item only by its name.
  // allow(slow-guard): the claim above has already limited the list to 60.
  claim every later in 0..@items.size {
    every earlier in 0..later { @items[earlier].name != @items[later].name }
  },
    "has two items with the same name"
  claim @items.sum(item => item.seat_count()) <= max_seats, "has too many seats"

pub Plan is Json

pub fn Plan.new(name: Name) -> Plan {
  points: List<CourtPoint> = [
    :north_west, :north_east, :south_west, :south_east, :west_half, :east_half, :net,
  ]
  Plan { name, site: Site {}, headwear: :bare, points, items: [] }
}

// The plans differ at most in their names, and in what they show.
pub spec fn is_same_arena(one: Plan, other: Plan) -> Bool {
  one.site == other.site
    and one.headwear == other.headwear
    and one.requires_way_out == other.requires_way_out
    and one.points == other.points
    and one.items == other.items
}

pub fn Plan.item(self, id: ItemId) -> Item? { @items.first_where(item => item.id == id) }

pub fn Plan.seat_count(self) -> Int { @items.sum(item => item.seat_count()) }

// Adds the item under an id that's free, whatever id it came with, and returns that id.
pub fn Plan.add(edit self, item: Item) -> ItemId {
  claim if succeeds { @items == old @items + [Item { ..item, id: result }] }
  claim if fails { identical(self, old self) }

  if @items.any(other => other.name == item.name) { fail Refusal.name_taken }
  if @seat_count() + item.seat_count() > max_seats { fail Refusal.too_many_seats }
  for id in 1..=max_items {
    if @items.all(other => other.id != id) {
      @items.push(Item { ..item, id })
      return id
    }
  }

  fail Refusal.too_many_items
}

// Puts the item in place of the one that has its id.
pub fn Plan.update(edit self, item: Item) {
  claim if succeeds {
    @items == (old @items).map(other => if other.id == item.id { item } else { other })
  }

  claim if fails { identical(self, old self) }

  at = @items.find_where(other => other.id == item.id) else fail Refusal.no_such_item
  if @items.any(other => other.id != item.id and other.name == item.name) {
    fail Refusal.name_taken
  }

  seats = @seat_count() - @items[at].seat_count() + item.seat_count()
  if seats > max_seats { fail Refusal.too_many_seats }
  @items[at] = item
}

pub fn Plan.remove(edit self, id: ItemId) {
  claim every item in @items { item.id != id }
  claim every item in old @items { item.id == id or @items.has(item) }

  at = @items.find_where(item => item.id == id) else return
  _ = @items.remove(at)
}

pub fn Plan.toggle_point(edit self, point: CourtPoint) {
  claim fails == (old @points == [point])
  claim every other: CourtPoint {
    @points.has(other) == ((old @points).has(other) != (succeeds and other == point))
  }

  at = @points.find(point) else return @points.push(point)
  if @points.size == 1 { fail Refusal.last_point }
  _ = @points.remove(at)
}
