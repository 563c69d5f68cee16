// The boxes that each thing is made of. The survey and the pictures both use these, so what's drawn
// in the way of a view is what was counted. Lengths are in centimetres.
import ./court { Post }
import ./frame { Frame, Solid, box_cm, point_cm, site_frame }
import ./geometry { Box }
import ./item { Board, Chair, Item, Shape, Stand, Tower }
import ./plan { Headwear, Plan }
import ./scene { Body, Group, Material, Part, Source, is_in_scene }
import ./seating {
  Seat, back_of, barrier_thickness, block_span, eye_height, floor_of, gangway_span, headroom,
  is_framed_by_stand, strip_of, width_of,
}

// The top of a bare head is this far above the eyes, as the usual guides to sightlines have it.
const crown_height = 12
const cabin_height = 110
const full_barrier = 110
const rail_height = 5

type Piece = (Material, Box)

fn parts_of(source: Source, pieces: [Piece]) -> List<Part> {
  claim every part: Part {
    result.has(part) == (part.source == source and pieces.has((part.material, part.box)))
  }

  pieces.map(((material, box)) => Part { source, material, box })
}

// From one side to the other of something that's centred on `middle`.
fn around(middle: Int, width: Int) -> (Int, Int) {
  (middle - width / 2, middle - width / 2 + width)
}

fn row_pieces(stand: Stand, row: Int) -> List<Piece> {
  require 1 <= row <= stand.rows
  claim every piece in result { row_room(stand, row).contains(piece.1) }

  blocks = List.filled_by(stand.gangways + 1, block => block_span(stand, block))
  gangways = List.filled_by(stand.gangways, at => gangway_span(stand, at + 1))
  blocks.map(across => floor_piece(:deck, stand, row, across))
    + List.filled_by(blocks.size, block => bench(stand, row, block))
    + gangways.map(across => floor_piece(:gangway, stand, row, across))
}

fn floor_piece(material: Material, stand: Stand, row: Int, across: (Int, Int)) -> Piece {
  back = back_of(stand, row)
  (material, box_cm(across, (back, back + stand.tread), (0, floor_of(stand, row))))
}

fn bench(stand: Stand, row: Int, block: Int) -> Piece {
  (back, floor) = (back_of(stand, row), floor_of(stand, row))
  across = block_span(stand, block, inset: strip_of(stand))
  (:bench, box_cm(across, (back + 5, back + 42), (floor, floor + 42)))
}

fn barrier(stand: Stand, across: (Int, Int), ahead: (Int, Int), row: Int, height: Int) -> Piece {
  floor = floor_of(stand, row)
  bottom = if stand.barriers == :rails { floor + height - rail_height } else { floor }
  (:barrier, box_cm(across, ahead, (bottom, floor + height)))
}

// The barrier at one end of every row, whose left side is at `left`.
fn end_barrier(stand: Stand, left: Int) -> List<Piece> {
  require -width_of(stand) / 2 <= left <= -width_of(stand) / 2 + width_of(stand) - barrier_thickness
  claim every at, piece in result { row_room(stand, at + 1).contains(piece.1) }
  claim result.size == stand.rows

  across = (left, left + barrier_thickness)
  List.filled_by(stand.rows, at => {
    back = back_of(stand, at + 1)
    barrier(stand, across, (back, back + stand.tread), at + 1, full_barrier)
  })
}

fn front_barrier(stand: Stand) -> List<Piece> {
  claim every piece in result { row_room(stand, 1).contains(piece.1) }

  edge = (-barrier_thickness, 0)
  blocks = List.filled_by(stand.gangways + 1, block => block_span(stand, block))
  gangways = List.filled_by(stand.gangways, at => gangway_span(stand, at + 1))
  blocks.map(across => barrier(stand, across, edge, 1, stand.front_barrier))
    + gangways.map(across => barrier(stand, across, edge, 1, full_barrier))
}

// Each side is a thin bundle of its own, which most lines miss.
fn barrier_bundles(shape: Shape) -> List<List<Piece>> {
  :stand(stand) = shape else return []
  if stand.barriers == :absent { return [] }
  (left, right) = around(0, width_of(stand))
  [end_barrier(stand, left), end_barrier(stand, right - barrier_thickness), front_barrier(stand)]
}

fn board_pieces(board: Board) -> List<Piece> {
  face = box_cm(around(0, board.width), (-6, 6), (board.lift, board.lift + board.height))
  var pieces: List<Piece> = [(:banner, face)]
  if board.lift == 0 { return pieces }
  for across in [10 - board.width / 2, board.width / 2 - 10] {
    pieces.push((:steel, box_cm(around(across, 10), (-5, 5), (0, board.lift))))
  }

  pieces
}

fn legs(width: Int, thickness: Int, height: Int) -> List<Piece> {
  reach = (width - thickness) / 2
  var pieces = List<Piece>()
  for across in [-reach, reach] {
    for ahead in [-reach, reach] {
      pieces.push(
        (:steel, box_cm(around(across, thickness), around(ahead, thickness), (0, height)))
      )
    }
  }

  pieces
}

fn tower_pieces(tower: Tower) -> List<Piece> {
  side = around(0, tower.width)
  if tower.is_wrapped { return [(:canvas, box_cm(side, side, (0, tower.height)))] }
  floor = tower.height - cabin_height
  legs(tower.width, 10, floor) + [(:canvas, box_cm(side, side, (floor, tower.height)))]
}

fn chair_pieces(chair: Chair) -> List<Piece> {
  top = chair.height
  var pieces = legs(70, 6, top - 30)
  pieces.push((:padding, box_cm((-40, 40), (-40, 40), (top - 30, top))))
  pieces.push((:steel, box_cm((-17, 17), (-10, 10), (top, top + 85))))
  pieces.push((:uniform, box_cm((-24, 24), (-13, 13), (top + 85, top + 150))))
  pieces.push((:head, box_cm((-9, 9), (-10, 10), (top + 150, top + 176))))
  pieces
}

spec fn is_piece_of(piece: Piece, shape: Shape) -> Bool {
  opaque

  match shape {
    :stand(stand) => any row in 1..=stand.rows { row_pieces(stand, row).has(piece) }
    :board(board) => board_pieces(board).has(piece)
    :tower(tower) => tower_pieces(tower).has(piece)
    :chair(chair) => chair_pieces(chair).has(piece)
  }
}

spec fn is_barrier_of(piece: Piece, shape: Shape) -> Bool {
  opaque

  barrier_bundles(shape).any(bundle => bundle.has(piece))
}

pub spec fn is_part_of(part: Part, item: Item) -> Bool {
  piece = (part.material, part.box)
  (part.source == :item(item.id) and is_piece_of(piece, item.shape))
    or (part.source == :barrier(item.id) and is_barrier_of(piece, item.shape))
}

// Apart from its barriers, a stand has a bundle for each row. Anything else has just one.
fn bundles_of(shape: Shape) -> List<List<Piece>> {
  claim every piece: Piece {
    result.any(bundle => bundle.has(piece)) == is_piece_of(piece, shape)
  }

  match shape {
    :stand(stand) => List.filled_by(stand.rows, at => row_pieces(stand, at + 1))
    :board(board) => [board_pieces(board)]
    :tower(tower) => [tower_pieces(tower)]
    :chair(chair) => [chair_pieces(chair)]
  }
}

pub fn body_of(item: Item) -> Body {
  claim result.frame == item.frame()
  claim every part: Part { result.has(part) == is_part_of(part, item) }

  groups = bundles_of(item.shape).map(pieces => Group(parts_of(:item(item.id), pieces)))
  barriers = barrier_bundles(item.shape).map(pieces => Group(parts_of(:barrier(item.id), pieces)))
  Body(item.frame(), groups + barriers)
}

// The net itself is mesh, and hides nothing.
fn post_part(post: Post) -> Part {
  box = box_cm((-6, 6), around(post.y, 12), (0, 255))
  Part { source: :net_post(post), material: :padding, box }
}

fn net_posts() -> Body { Body(site_frame, [Group(Post.all.map(post_part))]) }

// The net and its posts, made solid.
pub fn net_bulk() -> Solid { Solid { frame: site_frame, box: net_posts().bounds } }

// Whether the part belongs to a net post or to an item of the plan, and is in that thing's frame.
pub spec fn is_built(part: Part, frame: Frame, plan: Plan) -> Bool {
  opaque

  (frame == site_frame and (part == post_part(:north) or part == post_part(:south)))
    or any item in plan.items { frame == item.frame() and is_part_of(part, item) }
}

// Everything but the crowd.
pub fn structures_of(plan: Plan) -> List<Body> {
  claim every part: Part, frame: Frame {
    is_in_scene(part, frame, result) == is_built(part, frame, plan)
  }

  plan.items.map(body_of) + [net_posts()]
}

// The room that an item keeps to itself, which for a stand includes the room above each row.
pub fn room_of(item: Item) -> List<Solid> {
  claim every solid in result { solid.frame == item.frame() }

  // Nothing of the item sticks out of its room, where it could be in a usable seat.
  claim every part: Part {
    if is_part_of(part, item) {
      any solid in result { solid.box.contains(part.box) }
    }
  }

  // A board keeps no empty air, so it can't take a seat that it isn't in.
  claim if item.shape is :board(_) {
    every solid in result {
      any material: Material { is_piece_of((material, solid.box), item.shape) }
    }
  }

  frame = item.frame()
  if item.shape is :board(board) {
    return board_pieces(board).map(piece => Solid { frame, box: piece.1 })
  }

  // Nobody may sit between the legs of a tower or a chair.
  :stand(stand) = item.shape else return [bulk_of(item)]
  rooms = List.filled_by(stand.rows, at => Solid { frame, box: row_room(stand, at + 1) })

  rooms
}

fn row_room(stand: Stand, row: Int) -> Box {
  (back, top) = (back_of(stand, row), floor_of(stand, row) + headroom)
  box_cm(around(0, width_of(stand)), (back, back + stand.tread), (0, top))
}

// The item's outline on the plan, made solid from the sand to its top.
pub fn bulk_of(item: Item) -> Solid { Solid { frame: item.frame(), box: body_of(item).bounds } }

pub fn spectator_parts(seat: Seat, headwear: Headwear) -> List<Part> {
  claim every part in result { part.source == :spectator(seat.id) }

  // The room that a usable seat is sure of is enough for its spectator, whatever their hat.
  claim every part in result { seat.room().box.contains(part.box) }

  // Nobody can be seen through: there's a head over the seat, at the height of the eyes.
  claim any part in result {
    middle = point_cm(seat.across, seat.middle(), seat.floor + eye_height)
    part.box.contains(Box { low: middle, high: middle })
  }

  (x, y, eye) = (seat.across, seat.middle(), seat.floor + eye_height)
  (chin, crown) = (eye - 14, eye + crown_height)
  var pieces: List<Piece> = [
    (:shirt, box_cm(around(x, 42), around(y, 24), (seat.floor + 42, chin))),
    (:head, box_cm(around(x, 18), around(y, 20), (chin, crown))),
  ]
  match headwear {
    :bare => {}
    :caps => pieces.push((:cap, box_cm(around(x, 20), (y - 11, y + 16), (eye + 6, crown + 3))))
    :sun_hats => {
      pieces.push((:straw, box_cm(around(x, 40), around(y, 40), (eye + 6, eye + 8))))
      pieces.push((:straw, box_cm(around(x, 20), around(y, 22), (eye + 8, crown + 6))))
    }
  }

  parts_of(:spectator(seat.id), pieces)
}

// Whether the part belongs to the spectator in this seat, and is in the seat's frame.
pub spec fn is_seated_in(part: Part, frame: Frame, seat: Seat, headwear: Headwear) -> Bool {
  opaque

  frame == seat.frame and spectator_parts(seat, headwear).has(part)
}

// Someone in each of these seats, which come a stand at a time and a row at a time.
pub fn crowd_in(seats: [Seat], headwear: Headwear) -> List<Body> {
  proved require is_framed_by_stand(seats)
  claim every part: Part, frame: Frame {
    is_in_scene(part, frame, result)
      == any seat in seats { is_seated_in(part, frame, seat, headwear) }
  }

  var crowd = List<Body>(), rows = List<Group>(), parts = List<Part>()
  for at, seat in seats {
    // What's not yet in the crowd is waiting in `rows` or `parts`, and is in the next seat's frame.
    invariant at < seats.size or (rows.is_empty() and parts.is_empty())
    invariant every part: Part, frame: Frame {
      is_waiting = at < seats.size
        and frame == seats[at].frame
        and (parts.has(part) or any row in rows { row.parts.has(part) })
      (is_in_scene(part, frame, crowd) or is_waiting)
        == any done in seats[..at] { is_seated_in(part, frame, done, headwear) }
    }

    parts.append(spectator_parts(seat, headwear))
    next = seats.get(at + 1)?.id
    ends_stand = next?.stand != seat.id.stand
    if ends_stand or next?.row != seat.id.row { rows.push(Group(replace(edit parts, []))) }
    if ends_stand { crowd.push(Body(seat.frame, replace(edit rows, []))) }
  }

  crowd
}
