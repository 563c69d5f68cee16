// The numbers that can be set on an item, so that one kind of control serves them all.
import ./item { Item, Shape }
import ./plan { Refusal }

// A value is kept as a whole number, and shown divided by `scale`.
pub table Unit | symbol: Str | scale: Int {
  count        | ""          | 1
  centimetres  | "cm"        | 1
  metres       | "m"         | 100
  whole_metres | "m"         | 1
  degrees      | "°"         | 1
}

pub data Range { least: Int, most: Int, step: Int, unit: Unit }

pub table Setting | label: Str             | unit: Unit   | least: Int | most: Int | step: Int {
  east            | "East of centre"       | :metres      | -5000      | 5000      | 10
  north           | "North of centre"      | :metres      | -5000      | 5000      | 10
  facing          | "Facing"               | :degrees     | 0          | 359       | 1
  rows            | "Rows"                 | :count       | 1          | 24        | 1
  row_length      | "Seats in a row"       | :count       | 2          | 60        | 1
  base            | "Front row height"     | :metres      | 0          | 600       | 5
  rise            | "Rise per row"         | :centimetres | 10         | 60        | 1
  tread           | "Row depth"            | :centimetres | 70         | 120       | 1
  gangways        | "Gangways"             | :count       | 0          | 4         | 1
  front_barrier   | "Front barrier height" | :metres      | 80         | 110       | 5
  board_width     | "Width"                | :metres      | 50         | 3000      | 10
  board_height    | "Height"               | :metres      | 30         | 500       | 5
  lift            | "Off the ground"       | :metres      | 0          | 600       | 5
  tower_width     | "Width"                | :metres      | 50         | 500       | 10
  tower_height    | "Height"               | :metres      | 200        | 1500      | 10
  chair_height    | "Platform height"      | :metres      | 80         | 220       | 5
}

pub fn Setting.range(self) -> Range {
  Range { least: @least, most: @most, step: @step, unit: @unit }
}

pub fn Range.shown(self, value: Int) -> F64 { F64(value) / F64(@unit.scale) }

// The value that a typed number stands for, if it's in the range.
pub fn Range.read(self, typed: F64) -> Int? {
  value = try (typed * F64(@unit.scale)).round().to_int()
  if @least <= value <= @most { value } else { none }
}

// The settings that belong to a shape, with their values.
pub fn sizes_of(shape: Shape) -> List<(Setting, Int)> {
  match shape {
    :stand(it) => [
      (:base, it.base),
      (:rise, it.rise),
      (:rows, it.rows),
      (:row_length, it.row_length),
      (:tread, it.tread),
      (:gangways, it.gangways),
    ]
    :board(it) => [(:board_height, it.height), (:board_width, it.width), (:lift, it.lift)]
    :tower(it) => [(:tower_height, it.height), (:tower_width, it.width)]
    :chair(it) => [(:chair_height, it.height)]
  }
}

// The settings that only a stand with barriers has.
pub fn barrier_sizes_of(shape: Shape) -> List<(Setting, Int)> {
  if shape is :stand(it) and it.barriers != :absent {
    [(:front_barrier, it.front_barrier)]
  } else {
    []
  }
}

pub fn position_of(item: Item) -> List<(Setting, Int)> {
  [(:east, item.x), (:north, item.y), (:facing, item.facing)]
}

// A setting that the item doesn't have changes nothing.
pub fn with_setting(take item: Item, setting: Setting, value: Int) -> Item {
  require setting.least <= value <= setting.most

  match setting {
    :east => item.x = value
    :north => item.y = value
    :facing => item.facing = value
    :rows => if edit item.shape is :stand(stand) { stand.rows = value }
    :row_length => if edit item.shape is :stand(stand) {
      if value < 2 * stand.gangways { fail Refusal.too_many_gangways }
      stand.row_length = value
    }
    :base => if edit item.shape is :stand(stand) { stand.base = value }
    :rise => if edit item.shape is :stand(stand) { stand.rise = value }
    :tread => if edit item.shape is :stand(stand) { stand.tread = value }
    :gangways => if edit item.shape is :stand(stand) {
      if stand.row_length < 2 * value { fail Refusal.too_many_gangways }
      stand.gangways = value
    }
    :front_barrier => if edit item.shape is :stand(stand) { stand.front_barrier = value }
    :board_width => if edit item.shape is :board(board) { board.width = value }
    :board_height => if edit item.shape is :board(board) { board.height = value }
    :lift => if edit item.shape is :board(board) { board.lift = value }
    :tower_width => if edit item.shape is :tower(tower) { tower.width = value }
    :tower_height => if edit item.shape is :tower(tower) { tower.height = value }
    :chair_height => if edit item.shape is :chair(chair) { chair.height = value }
  }

  item
}
