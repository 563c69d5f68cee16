// A second, slow account of an arena, written from the sizes in README.md. It uses floats and true
// angles, and takes only types from the rules, so that no slip there is repeated here.
import math { pi }
import ./court { CourtPoint }
import ./item { Barriers, Item, Shape, Stand }
import ./plan { Headwear }
import ./seating { SeatId }

// Centimetres east, north and up.
pub data Spot { x: F64, y: F64, z: F64 }

pub table spot_of(point: CourtPoint) -> Spot {
  :north_west => Spot { x: -800.0, y: 400.0, z: 0.0 }
  :north_east => Spot { x: 800.0, y: 400.0, z: 0.0 }
  :south_west => Spot { x: -800.0, y: -400.0, z: 0.0 }
  :south_east => Spot { x: 800.0, y: -400.0, z: 0.0 }
  :north_side => Spot { x: 0.0, y: 400.0, z: 0.0 }
  :south_side => Spot { x: 0.0, y: -400.0, z: 0.0 }
  :west_end   => Spot { x: -800.0, y: 0.0, z: 0.0 }
  :east_end   => Spot { x: 800.0, y: 0.0, z: 0.0 }
  :west_half  => Spot { x: -400.0, y: 0.0, z: 0.0 }
  :east_half  => Spot { x: 400.0, y: 0.0, z: 0.0 }
  :net        => Spot { x: 0.0, y: 0.0, z: 243.0 }
  :west_serve => Spot { x: -950.0, y: 0.0, z: 280.0 }
  :east_serve => Spot { x: 950.0, y: 0.0, z: 280.0 }
}

// Where an item stands, and how far east and north one step ahead takes it.
pub data Pose { x: F64, y: F64, east: F64, north: F64 }

pub fn pose_of(item: Item) -> Pose {
  angle = F64(item.facing) / 360.0 * 2.0 * pi
  Pose { x: F64(item.x), y: F64(item.y), east: angle.sin(), north: angle.cos() }
}

pub fn Pose.spot(self, right: F64, ahead: F64, z: F64) -> Spot {
  Spot { x: @x + ahead * @east + right * @north, y: @y + ahead * @north - right * @east, z }
}

// A box, whose middle is so far to the right of its item and ahead of it.
pub data Slab { right: F64, ahead: F64, width: F64, depth: F64, bottom: F64, top: F64 }

pub fn slab(middle: (F64, F64), size: (Int, Int), bottom: Int, top: Int) -> Slab {
  (right, ahead) = middle
  Slab { right, ahead, width: F64(size.0), depth: F64(size.1), bottom: F64(bottom), top: F64(top) }
}

const centred = (0.0, 0.0)

fn four_legs(square: Int, thickness: Int, top: Int) -> List<Slab> {
  out = F64(square - thickness) / 2.0
  corners = [(out, out), (out, -out), (-out, out), (-out, -out)]
  corners.map(corner => slab(corner, (thickness, thickness), 0, top))
}

// What's met along a row, from left to right: a block of so many seats, or a gangway.
pub type Stretch = block(seats: Int) | gangway

pub fn stretches_of(stand: Stand) -> List<Stretch> {
  var stretches = List<Stretch>(), seats = 0, next = 1
  for number in 1..=stand.row_length {
    seats += 1
    share = F64(stand.row_length * (2 * next - 1)) / F64(2 * stand.gangways)
    if next <= stand.gangways and share.floor() == F64(number) {
      stretches.append([:block(seats), :gangway])
      (seats, next) = (0, next + 1)
    }
  }

  stretches + [:block(seats)]
}

fn length_of(stretch: Stretch, stand: Stand) -> Int {
  :block(seats) = stretch else return 120
  50 * seats + if stand.is_staggered { 25 } else { 0 }
}

table strip_of(barriers: Barriers) -> Int {
  :absent           => 0
  :rails or :panels => 5
}

// The part of the row that each stretch takes. The strips under the barriers either go with the
// first and last blocks, or are left out.
fn divided(row: Slab, stand: Stand, has_strips: Bool = true) -> List<(Stretch, Slab)> {
  (stretches, strip) = (stretches_of(stand), F64(strip_of(stand.barriers)))
  var parts = List<(Stretch, Slab)>()
  var left = -row.width / 2.0 + if has_strips { 0.0 } else { strip }
  for at, stretch in stretches {
    ends = [0, stretches.size - 1].count(end => has_strips and end == at)
    width = F64(length_of(stretch, stand)) + F64(ends) * strip
    parts.push((stretch, Slab { ..row, right: left + width / 2.0, width }))
    left += width
  }

  parts
}

// The ground that each row covers, up to `above` its floor.
fn rows_of(shape: Shape, above: Int) -> List<Slab> {
  :stand(stand) = shape else return []
  width =
    stretches_of(stand).sum(stretch => length_of(stretch, stand)) + 2 * strip_of(stand.barriers)
  List.filled_by(stand.rows, at => {
    middle = (0.0, -(F64(at) + 0.5) * F64(stand.tread))
    slab(middle, (width, stand.tread), 0, stand.base + at * stand.rise + above)
  })
}

fn bench_on(row: Slab) -> Slab {
  ahead = row.ahead - row.depth / 2.0 + 5.0 + 18.5
  Slab { ..row, ahead, depth: 37.0, bottom: row.top, top: row.top + 42.0 }
}

// What can't be seen through, apart from barriers.
pub fn slabs_of(shape: Shape) -> List<Slab> {
  match shape {
    :stand(stand) => {
      floors = rows_of(shape, 0).flat_map(row => divided(row, stand, has_strips: true))
      seating = rows_of(shape, 0).flat_map(row => divided(row, stand, has_strips: false))
      floors.map(it => it.1) + seating.filter(it => it.0 is :block(_)).map(it => bench_on(it.1))
    }
    :board(board) => {
      face = slab(centred, (board.width, 12), board.lift, board.lift + board.height)
      out = F64(board.width) / 2.0 - 10.0
      legs = [-out, out].map(right => slab((right, 0.0), (10, 10), 0, board.lift))
      if board.lift == 0 { [face] } else { legs + [face] }
    }
    :tower(tower) => {
      size = (tower.width, tower.width)
      top = tower.height
      if tower.is_wrapped { return [slab(centred, size, 0, top)] }
      four_legs(tower.width, 10, top - 110) + [slab(centred, size, top - 110, top)]
    }
    :chair(chair) => {
      top = chair.height
      four_legs(70, 6, top - 30) + [
        slab(centred, (80, 80), top - 30, top),
        slab(centred, (34, 20), top, top + 85),
        slab(centred, (48, 26), top + 85, top + 150),
        slab(centred, (18, 20), top + 150, top + 176),
      ]
    }
  }
}

pub fn barriers_of(shape: Shape) -> List<Slab> {
  :stand(stand) = shape else return []
  rows = rows_of(shape, 0)
  var panels = List<Slab>()
  for row in rows {
    for side in [-1.0, 1.0] {
      right = side * (row.width / 2.0 - 2.5)
      panels.push(Slab { ..row, right, width: 5.0, bottom: row.top, top: row.top + 110.0 })
    }
  }

  for (stretch, floor) in divided(rows[0], stand) {
    height = if stretch == :gangway { 110.0 } else { F64(stand.front_barrier) }
    panels.push(Slab {
      ..floor,
      ahead: -2.5,
      depth: 5.0,
      bottom: floor.top,
      top: floor.top + height,
    })
  }

  match stand.barriers {
    :absent => []
    :rails => panels.map(panel => Slab { ..panel, bottom: panel.top - 5.0 })
    :panels => panels
  }
}

// Where no other stand may have a seat.
pub fn kept_by(shape: Shape) -> List<Slab> {
  match shape {
    :stand(_) => rows_of(shape, 190)
    :board(_) => slabs_of(shape)
    :tower(tower) => [slab(centred, (tower.width, tower.width), 0, tower.height)]
    :chair(chair) => [slab(centred, (80, 80), 0, chair.height + 176)]
  }
}

// The room of each gangway, a row at a time.
pub fn gangway_rooms(shape: Shape) -> List<List<Slab>> {
  :stand(stand) = shape else return []
  List.filled_by(stand.gangways, at => rows_of(shape, 0).map(row => {
    floor = divided(row, stand).filter(it => it.0 == :gangway)[at].1
    Slab { ..floor, bottom: floor.top, top: floor.top + 190.0 }
  }))
}

// A seat, whose row ends at `back`.
pub data Sitter { id: SeatId, pose: Pose, right: F64, back: F64, floor: Int }

pub fn sitters_of(item: Item) -> List<Sitter> {
  :stand(stand) = item.shape else return []
  var sitters = List<Sitter>()
  for at, row in rows_of(item.shape, 0) {
    (back, floor) = (row.ahead - row.depth / 2.0, stand.base + at * stand.rise)
    var id = SeatId { stand: item.id, row: at + 1, number: 0 }
    for (stretch, part) in divided(row, stand, has_strips: false) {
      :block(seats) = stretch else continue
      var right = part.right
        - part.width / 2.0
        + if stand.is_staggered and at % 2 == 1 { 50.0 } else { 25.0 }
      for _ in 0..seats {
        id.number += 1
        sitters.push(Sitter { id, pose: pose_of(item), right, back, floor })
        right += 50.0
      }
    }
  }

  sitters
}

pub fn Sitter.eye(self) -> Spot { @pose.spot(@right, @back + 35.0, F64(@floor + 120)) }

pub fn Sitter.room(self) -> Slab { slab((@right, @back + 34.0), (46, 62), @floor, @floor + 190) }

pub fn Sitter.slabs(self, headwear: Headwear) -> List<Slab> {
  middle = (@right, @back + 25.0)
  hat: List<Slab> = match headwear {
    :bare => []
    :caps => [slab((@right, @back + 27.5), (20, 27), @floor + 126, @floor + 135)]
    :sun_hats => [
      slab(middle, (40, 40), @floor + 126, @floor + 128),
      slab(middle, (20, 22), @floor + 128, @floor + 138),
    ]
  }

  hat + [
    slab(middle, (42, 24), @floor + 42, @floor + 106),
    slab(middle, (18, 20), @floor + 106, @floor + 132),
  ]
}

// The rules centre a thing of odd width to the nearest centimetre.
pub const centring = 0.501

// The furthest that the rules may put something from its true place, when it's this far from its
// item's position. They round a sine and a cosine to a thousandth, which is 0.71 mm in a metre.
pub fn drift(right: F64, ahead: F64) -> F64 { centring + 0.00072 * right.hypot(ahead) }

// Rounding east and north to whole centimetres moves a point by up to this much more.
pub const rounding = 0.71
