// The arena as a model on a table, with each spectator in the colour of their seat's status.
import ../rules/frame { Solid, box_cm }
import ../rules/seating { Seat, SeatId }
import ../rules/survey { Finding }
import ../rules/tally { Culprit, Status, culprits_of, status_of }
import ./camera { Camera, vector }
import ./painter { Styling }
import ./raster { Color, rgb }

table color_of(status: Status) -> Color {
  :clear      => rgb(0x1fb899)
  :restricted => rgb(0xffab0f)
  :unusable   => rgb(0xe0386f)
}

// Under a spotlight, the seats that it doesn't pick out are pale.
pub fn model_styling(findings: [Finding], spotlight: Culprit?) -> Styling {
  var styling = Styling {}
  for finding in findings {
    is_pale = spotlight is some(culprit) and not culprits_of(finding).has(culprit)
    color = color_of(status_of(finding)).mixed(rgb(0xffffff), if is_pale { 0.85 } else { 0.0 })
    if finding.verdict is :unusable(_) {
      styling.extras.push((cushion_on(finding.seat), color))
    } else {
      styling.marked[:spectator(finding.seat.id)] = color
    }
  }

  styling
}

// An unusable seat has nobody in it to colour, so this marks it.
fn cushion_on(seat: Seat) -> Solid {
  (x, y, z) = (seat.across, seat.middle(), seat.floor)
  Solid { frame: seat.frame, box: box_cm((x - 20, x + 20), (y - 20, y + 20), (z + 42, z + 54)) }
}

// The seat whose head is nearest to a place in a square picture, if there's one close by.
pub fn seat_at(findings: [Finding], camera: Camera, x: F64, y: F64, side: F64) -> SeatId? {
  var found: SeatId? = none, least = side / 40.0
  for finding in findings {
    (seat_x, seat_y) = camera.project(vector(finding.seat.eye()), side, side) else continue
    distance = (seat_x - x).hypot(seat_y - y)
    if distance < least { (found, least) = (finding.seat.id, distance) }
  }

  found
}
