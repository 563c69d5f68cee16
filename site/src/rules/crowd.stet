// The boxes that the spectators are made of. Lengths are in centimetres.
import ./frame { Frame, around, box_cm, point_cm }
import ./geometry { Box }
import ./plan { Headwear }
import ./scene { Body, Group, Part, Piece, is_in_scene, parts_of }
import ./seating { Seat, eye_height, is_framed_by_stand }

// The top of a bare head is this far above the eyes, as the usual guides to sightlines have it.
const crown_height = 12

pub fn spectator_parts(seat: Seat, headwear: Headwear) -> List<Part> {
  claim every part in result { part.source == :spectator(seat.id) }

  // The room that a usable seat is sure of is enough for its spectator, whatever their hat.
  claim every part in result { seat.room().box.contains(part.box) }

  // Nobody can be seen through: there's a head over the seat, at the height of the eyes.
  claim any part in result {
    middle = point_cm(seat.across, seat.middle(), seat.floor + eye_height)
    part.box.contains(Box { low: middle, high: middle })
  }

  (x, y, eye) = (seat.across, seat.middle(), seat.floor + eye_height)
  (chin, crown) = (eye - 14, eye + crown_height)
  var pieces: List<Piece> = [
    (:shirt, box_cm(around(x, 42), around(y, 24), (seat.floor + 42, chin))),
    (:head, box_cm(around(x, 18), around(y, 20), (chin, crown))),
  ]
  match headwear {
    :bare => {}
    :caps => pieces.push((:cap, box_cm(around(x, 20), (y - 11, y + 16), (eye + 6, crown + 3))))
    :sun_hats => {
      pieces.push((:straw, box_cm(around(x, 40), around(y, 40), (eye + 6, eye + 8))))
      pieces.push((:straw, box_cm(around(x, 20), around(y, 22), (eye + 8, crown + 6))))
    }
  }

  parts_of(:spectator(seat.id), pieces)
}

// Whether the part belongs to the spectator in this seat, and is in the seat's frame.
pub spec fn is_seated_in(part: Part, frame: Frame, seat: Seat, headwear: Headwear) -> Bool {
  opaque

  frame == seat.frame and spectator_parts(seat, headwear).has(part)
}

// Someone in each of these seats, which come a stand at a time and a row at a time.
pub fn crowd_in(seats: [Seat], headwear: Headwear) -> List<Body> {
  proved require is_framed_by_stand(seats)
  claim every part: Part, frame: Frame {
    is_in_scene(part, frame, result)
      == any seat in seats { is_seated_in(part, frame, seat, headwear) }
  }

  var crowd = List<Body>(), rows = List<Group>(), parts = List<Part>()
  for at, seat in seats {
    // What's not yet in the crowd is waiting in `rows` or `parts`, and is in the next seat's frame.
    invariant at < seats.size or (rows.is_empty() and parts.is_empty())
    invariant every part: Part, frame: Frame {
      is_waiting = at < seats.size
        and frame == seats[at].frame
        and (parts.has(part) or any row in rows { row.parts.has(part) })
      (is_in_scene(part, frame, crowd) or is_waiting)
        == any done in seats[..at] { is_seated_in(part, frame, done, headwear) }
    }

    parts.append(spectator_parts(seat, headwear))
    next = seats.get(at + 1)?.id
    ends_stand = next?.stand != seat.id.stand
    if ends_stand or next?.row != seat.id.row { rows.push(Group(replace(edit parts, []))) }
    if ends_stand { crowd.push(Body(seat.frame, replace(edit rows, []))) }
  }

  crowd
}
