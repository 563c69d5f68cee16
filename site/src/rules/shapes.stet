// The boxes that each built thing is made of. The survey and the pictures both use these, so what's
// drawn in the way of a view is what was counted. Lengths are in centimetres.
import ./court { Post }
import ./frame { Frame, around, box_cm, site_frame }
import ./item { Board, Chair, Item, Shape, Stand, Tower }
import ./plan { Plan }
import ./scene { Body, Group, Material, Part, Piece, is_in_scene, parts_of }
import ./seating {
  back_of, barrier_thickness, block_span, floor_of, gangway_span, row_room, strip_of, width_of,
}

const cabin_height = 110
const full_barrier = 110
const rail_height = 5

// These two are inline so that the proof of `bundles_of` can follow them.
inline fn block_spans(stand: Stand) -> List<(Int, Int)> {
  List.filled_by(stand.gangways + 1, block => block_span(stand, block))
}

inline fn gangway_spans(stand: Stand) -> List<(Int, Int)> {
  List.filled_by(stand.gangways, at => gangway_span(stand, at + 1))
}

fn row_pieces(stand: Stand, row: Int) -> List<Piece> {
  require 1 <= row <= stand.rows
  claim every piece in result { row_room(stand, row).contains(piece.1) }

  block_spans(stand).map(across => floor_piece(:deck, stand, row, across))
    + List.filled_by(stand.gangways + 1, block => bench(stand, row, block))
    + gangway_spans(stand).map(across => floor_piece(:gangway, stand, row, across))
}

fn floor_piece(material: Material, stand: Stand, row: Int, across: (Int, Int)) -> Piece {
  back = back_of(stand, row)
  (material, box_cm(across, (back, back + stand.tread), (0, floor_of(stand, row))))
}

fn bench(stand: Stand, row: Int, block: Int) -> Piece {
  (back, floor) = (back_of(stand, row), floor_of(stand, row))
  across = block_span(stand, block, inset: strip_of(stand))
  (:bench, box_cm(across, (back + 5, back + 42), (floor, floor + 42)))
}

fn barrier(stand: Stand, across: (Int, Int), ahead: (Int, Int), row: Int, height: Int) -> Piece {
  floor = floor_of(stand, row)
  bottom = if stand.barriers == :rails { floor + height - rail_height } else { floor }
  (:barrier, box_cm(across, ahead, (bottom, floor + height)))
}

// The barrier at one end of every row, whose left side is at `left`.
fn end_barrier(stand: Stand, left: Int) -> List<Piece> {
  require -width_of(stand) / 2 <= left <= -width_of(stand) / 2 + width_of(stand) - barrier_thickness
  claim every at, piece in result { row_room(stand, at + 1).contains(piece.1) }
  claim result.size == stand.rows

  across = (left, left + barrier_thickness)
  List.filled_by(stand.rows, at => {
    back = back_of(stand, at + 1)
    barrier(stand, across, (back, back + stand.tread), at + 1, full_barrier)
  })
}

fn front_barrier(stand: Stand) -> List<Piece> {
  claim every piece in result { row_room(stand, 1).contains(piece.1) }

  edge = (-barrier_thickness, 0)
  block_spans(stand).map(across => barrier(stand, across, edge, 1, stand.front_barrier))
    + gangway_spans(stand).map(across => barrier(stand, across, edge, 1, full_barrier))
}

// Each side is a thin bundle of its own, which most lines miss.
fn barrier_bundles(shape: Shape) -> List<List<Piece>> {
  :stand(stand) = shape else return []
  if stand.barriers == :absent { return [] }
  (left, right) = around(0, width_of(stand))
  [end_barrier(stand, left), end_barrier(stand, right - barrier_thickness), front_barrier(stand)]
}

pub fn board_pieces(board: Board) -> List<Piece> {
  face = box_cm(around(0, board.width), (-6, 6), (board.lift, board.lift + board.height))
  var pieces: List<Piece> = [(:banner, face)]
  if board.lift == 0 { return pieces }
  for across in [10 - board.width / 2, board.width / 2 - 10] {
    pieces.push((:steel, box_cm(around(across, 10), (-5, 5), (0, board.lift))))
  }

  pieces
}

fn legs(width: Int, thickness: Int, height: Int) -> List<Piece> {
  reach = (width - thickness) / 2
  var pieces = List<Piece>()
  for across in [-reach, reach] {
    for ahead in [-reach, reach] {
      pieces.push(
        (:steel, box_cm(around(across, thickness), around(ahead, thickness), (0, height)))
      )
    }
  }

  pieces
}

fn tower_pieces(tower: Tower) -> List<Piece> {
  side = around(0, tower.width)
  if tower.is_wrapped { return [(:canvas, box_cm(side, side, (0, tower.height)))] }
  floor = tower.height - cabin_height
  legs(tower.width, 10, floor) + [(:canvas, box_cm(side, side, (floor, tower.height)))]
}

fn chair_pieces(chair: Chair) -> List<Piece> {
  top = chair.height
  var pieces = legs(70, 6, top - 30)
  pieces.push((:padding, box_cm((-40, 40), (-40, 40), (top - 30, top))))
  pieces.push((:steel, box_cm((-17, 17), (-10, 10), (top, top + 85))))
  pieces.push((:uniform, box_cm((-24, 24), (-13, 13), (top + 85, top + 150))))
  pieces.push((:head, box_cm((-9, 9), (-10, 10), (top + 150, top + 176))))
  pieces
}

pub spec fn is_piece_of(piece: Piece, shape: Shape) -> Bool {
  opaque

  match shape {
    :stand(stand) => any row in 1..=stand.rows { row_pieces(stand, row).has(piece) }
    :board(board) => board_pieces(board).has(piece)
    :tower(tower) => tower_pieces(tower).has(piece)
    :chair(chair) => chair_pieces(chair).has(piece)
  }
}

spec fn is_barrier_of(piece: Piece, shape: Shape) -> Bool {
  opaque

  barrier_bundles(shape).any(bundle => bundle.has(piece))
}

pub spec fn is_part_of(part: Part, item: Item) -> Bool {
  piece = (part.material, part.box)
  (part.source == :item(item.id) and is_piece_of(piece, item.shape))
    or (part.source == :barrier(item.id) and is_barrier_of(piece, item.shape))
}

// Apart from its barriers, a stand has a bundle for each row. Anything else has just one.
fn bundles_of(shape: Shape) -> List<List<Piece>> {
  claim every piece: Piece {
    result.any(bundle => bundle.has(piece)) == is_piece_of(piece, shape)
  }

  match shape {
    :stand(stand) => List.filled_by(stand.rows, at => row_pieces(stand, at + 1))
    :board(board) => [board_pieces(board)]
    :tower(tower) => [tower_pieces(tower)]
    :chair(chair) => [chair_pieces(chair)]
  }
}

pub fn body_of(item: Item) -> Body {
  claim result.frame == item.frame()
  claim every part: Part { result.has(part) == is_part_of(part, item) }

  groups = bundles_of(item.shape).map(pieces => Group(parts_of(:item(item.id), pieces)))
  barriers = barrier_bundles(item.shape).map(pieces => Group(parts_of(:barrier(item.id), pieces)))
  Body(item.frame(), groups + barriers)
}

// The net itself is mesh, and hides nothing.
fn post_part(post: Post) -> Part {
  box = box_cm((-6, 6), around(post.y, 12), (0, 255))
  Part { source: :net_post(post), material: :padding, box }
}

pub fn net_posts() -> Body { Body(site_frame, [Group(Post.all.map(post_part))]) }

// Whether the part belongs to a net post or to an item of the plan, and is in that thing's frame.
pub spec fn is_built(part: Part, frame: Frame, plan: Plan) -> Bool {
  opaque

  (frame == site_frame and (part == post_part(:north) or part == post_part(:south)))
    or any item in plan.items { frame == item.frame() and is_part_of(part, item) }
}

// Everything but the crowd.
pub fn structures_of(plan: Plan) -> List<Body> {
  claim every part: Part, frame: Frame {
    is_in_scene(part, frame, result) == is_built(part, frame, plan)
  }

  plan.items.map(body_of) + [net_posts()]
}
