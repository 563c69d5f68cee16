// The room that a built thing takes up, which may be more than its own boxes.
import ./frame { Solid, site_frame }
import ./item { Item }
import ./scene { Material, Part }
import ./seating { row_room }
import ./shapes { board_pieces, body_of, is_part_of, is_piece_of, net_posts }

// The room that an item keeps to itself, which for a stand includes the room above each row.
pub fn room_of(item: Item) -> List<Solid> {
  claim every solid in result { solid.frame == item.frame() }

  // Nothing of the item sticks out of its room, where it could be in a usable seat.
  claim every part: Part {
    if is_part_of(part, item) {
      any solid in result { solid.box.contains(part.box) }
    }
  }

  // A board keeps no empty air, so it can't take a seat that it isn't in.
  claim if item.shape is :board(_) {
    every solid in result {
      any material: Material { is_piece_of((material, solid.box), item.shape) }
    }
  }

  frame = item.frame()
  if item.shape is :board(board) {
    return board_pieces(board).map(piece => Solid { frame, box: piece.1 })
  }

  // Nobody may sit between the legs of a tower or a chair.
  :stand(stand) = item.shape else return [bulk_of(item)]
  List.filled_by(stand.rows, at => Solid { frame, box: row_room(stand, at + 1) })
}

// The item's outline on the plan, made solid from the sand to its top.
pub fn bulk_of(item: Item) -> Solid { Solid { frame: item.frame(), box: body_of(item).bounds } }

// The net and its posts, made solid.
pub fn net_bulk() -> Solid { Solid { frame: site_frame, box: net_posts().bounds } }
