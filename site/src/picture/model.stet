// The arena as a model on a table, with each spectator in the colour of their seat's status.
import ../rules/crowd { spectator_parts }
import ../rules/frame { Solid, box_cm }
import ../rules/geometry { Box }
import ../rules/plan { Headwear, Plan }
import ../rules/seating { Seat, SeatId }
import ../rules/survey { Finding, Survey }
import ../rules/tally { Culprit, Status, culprits_of, status_of }
import ./blocks { block_of }
import ./camera { Camera }
import ./painter { Styling, paint_arena }
import ./raster { Color, Raster, rgb }

table color_of(status: Status) -> Color {
  :clear      => rgb(0x1fb899)
  :restricted => rgb(0xffab0f)
  :unusable   => rgb(0xe0386f)
}

// Under a spotlight, the seats that it doesn't pick out are pale.
pub fn model_styling(findings: [Finding], spotlight: Culprit?) -> Styling {
  var styling = Styling {}
  for finding in findings {
    is_pale = spotlight is some(culprit) and not culprits_of(finding).has(culprit)
    color = color_of(status_of(finding)).mixed(rgb(0xffffff), if is_pale { 0.85 } else { 0.0 })
    if finding.verdict is :unusable(_) {
      styling.extras.push((cushion_on(finding.seat), color))
    } else {
      styling.marked[:spectator(finding.seat.id)] = color
    }
  }

  styling
}

// An unusable seat has nobody in it to colour, so this marks it.
fn cushion_on(seat: Seat) -> Solid {
  (x, y, z) = (seat.across, seat.middle(), seat.floor)
  Solid { frame: seat.frame, box: box_cm((x - 20, x + 20), (y - 20, y + 20), (z + 42, z + 54)) }
}

// A click on a bench or a floor takes a seat that's within this many centimetres.
const click_reach = 100.0

// The seat that's painted at a place in a square picture, or that's nearest to what is.
pub fn seat_at(plan: Plan, survey: Survey, camera: Camera, x: F64, y: F64, side: F64) -> SeatId? {
  // A picture of one pixel says how far away that is.
  step = camera.step_toward(x, y, side, side)
  var raster = Raster(Camera(camera.eye, step.direction(), camera.spread / side), 1, 1)
  paint_arena(edit raster, plan, survey.scene, model_styling(survey.findings, none))
  spot = camera.eye.plus(step.times(try raster.depth_at(0, 0)))

  var found: SeatId? = none, least = click_reach
  for finding in survey.findings {
    for box in boxes_in(finding, plan.headwear) {
      distance = block_of(finding.seat.frame, box).distance_to(spot)
      if distance < least { (found, least) = (finding.seat.id, distance) }
    }
  }

  found
}

fn boxes_in(finding: Finding, headwear: Headwear) -> List<Box> {
  if finding.verdict is :unusable(_) { return [cushion_on(finding.seat).box] }
  spectator_parts(finding.seat, headwear).map(part => part.box)
}
