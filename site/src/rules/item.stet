// The things that the site manager places. Lengths are in centimetres.
import ./frame { Bearing, Frame, Offset }

pub const max_items = 60
pub const max_name_size = 120

pub type ItemId = Int where 1 <= it <= max_items

pub type Name = Text
  where 1 <= it.size <= max_name_size and not it.is_blank(), "must be 1 to 120 bytes"

pub type RowCount = Int where 1 <= it <= 24, "must be from 1 to 24"
pub type RowLength = Int where 2 <= it <= 60, "must be from 2 to 60"
pub type Elevation = Int where 0 <= it <= 600, "must be from 0 to 6 m"
pub type Rise = Int where 10 <= it <= 60, "must be from 10 to 60 cm"
pub type Tread = Int where 70 <= it <= 120, "must be from 70 to 120 cm"
pub type GangwayCount = Int where 0 <= it <= 4, "must be from 0 to 4"
pub type BarrierHeight = Int where 80 <= it <= 110, "must be from 0.8 to 1.1 m"
pub type BoardWidth = Int where 50 <= it <= 3000, "must be from 0.5 to 30 m"
pub type BoardHeight = Int where 30 <= it <= 500, "must be from 0.3 to 5 m"
pub type TowerWidth = Int where 50 <= it <= 500, "must be from 0.5 to 5 m"
pub type TowerHeight = Int where 200 <= it <= 1500, "must be from 2 to 15 m"
pub type ChairHeight = Int where 80 <= it <= 220, "must be from 0.8 to 2.2 m"

pub table Barriers | label: Str {
  absent           | "None"
  rails            | "Rails"
  panels           | "Panels"
}

// `base` is the height of the front row's floor. Each row is `rise` above the one in front, and
// `tread` behind it. If it's staggered, every second row is half a seat to the right.
pub data Stand {
  rows: RowCount = 8,
  row_length: RowLength = 16,
  base: Elevation = 100,
  rise: Rise = 40,
  tread: Tread = 80,
  is_staggered: Bool = false,
  gangways: GangwayCount = 0,
  barriers: Barriers = :absent,
  front_barrier: BarrierHeight = 80,
} where row_length >= 2 * gangways, "needs two seats in a row for each gangway"

// A board with some `lift` stands on two legs, as a scoreboard does.
pub data Board { width: BoardWidth = 600, height: BoardHeight = 100, lift: Elevation = 0 }

// An open tower can be seen through, between its legs. A wrapped one can't.
pub data Tower { width: TowerWidth = 200, height: TowerHeight = 600, is_wrapped: Bool = false }

// `height` is that of the platform, on which the referee stands.
pub data Chair { height: ChairHeight = 140 }

pub type Shape = stand(Stand) | board(Board) | tower(Tower) | chair(Chair)

// A stand's position is the middle of its front edge, and any other item's is its middle.
pub data Item { key id: ItemId, name: Name, x: Offset, y: Offset, facing: Bearing, shape: Shape }

pub fn Item.frame(self) -> Frame { Frame(@x, @y, @facing) }

pub fn Item.seat_count(self) -> Size {
  if @shape is :stand(stand) { stand.rows * stand.row_length } else { 0 }
}
