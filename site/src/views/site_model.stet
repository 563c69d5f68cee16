// The site in three dimensions, to turn about and pick seats from.
import extra/gestures { Motion }
import extra/zoomable/buttons
import ../picture/camera { Camera, Direction, orbiting, vector }
import ../picture/model { model_styling, seat_at }
import ../rules/plan { Site }
import ../rules/seating { SeatId }
import ../rules/sight { is_hidden }
import ../state/arena
import ../state/results
import ../state/selection
import ./picture { Picture }
import ./pressing { drawing_under, in_window, take_focus }

// The picture is square, and is cropped to fill its frame.
const side = 1400
const closest_zoom = 4.0

fn camera_over(site: Site, direction: Direction, zoom: F64) -> Camera {
  orbiting(direction, 100.0 * F64(max(site.length, site.width)) * 1.5 / zoom)
}

pub view SiteModel() {
  var direction = Direction { yaw: 0.36, pitch: -0.7 }
  var zoom = 1.0
  var pointers = gestures.Pointers.new()
  var seat_under_press: SeatId? = none

  live camera = camera_over(arena.plan.site, @direction, @zoom)
  live styling = model_styling(results.survey.findings, selection.spotlight?.culprit)

  fn zoom_by(factor: F64) { @zoom = (@zoom * factor).clamp(1.0, closest_zoom) }

  fn follow(motion: Motion) {
    @direction.yaw += motion.dx / 180.0
    @direction.pitch = (@direction.pitch - motion.dy / 240.0).clamp(-1.5, -0.15)
    zoom_by(motion.scale)
  }

  fn press(event: PointerEvent) {
    drawing = drawing_under(event)
    (middle, scale) = (F64(side) / 2.0, F64(side) / max(drawing.box.width, drawing.box.height))
    (right, down) = drawing.offset_of(event)
    (x, y) = (middle + right * scale, middle + down * scale)
    seen_by = camera_over(drawing.plan.site, @direction, @zoom)
    @seat_under_press = seat_at(drawing.plan, drawing.survey, seen_by, x, y, F64(side))
    @pointers.press(in_window(event))
    take_focus(event)
  }

  fn sit_in_pressed_seat() {
    seat = @seat_under_press else return
    selection.choose_seat(seat)
    selection.choose_item(seat.stand)
  }

  <Picture
    id="model"
    class="model"
    role="img"
    aria-label="Model of the site"
    tabindex="0"
    camera={@camera}
    styling={@styling}
    width={side}
    height={side}
    is_moving={@pointers.count() > 0 or arena.is_previewing}
    on.pointerdown={press(event)}
    on.pointermove={if @pointers.move(in_window(event)) is some(motion) { follow(motion) }}
    on.pointerup={if @pointers.lift(in_window(event)) { sit_in_pressed_seat() }}
    on.pointercancel={@pointers.cancel(event)}
    on.wheel.prevent={follow(gestures.wheel(event, always_zooms: true))}
    on.keydown={if gestures.key(event, 600.0, 600.0) is some(motion) { follow(motion) }}
  >
    <Rays camera={@camera}/>
  </Picture>
  <p class="tip">"Drag to turn the model. Click a spectator to take their seat."</p>
  <buttons.Buttons
    can_zoom_in={@zoom < closest_zoom}
    can_zoom_out={@zoom > 1.0}
    on.zoom={zoom_by(value)}
  />
}

view Rays(camera: Camera) {
  finding = selection.finding else return
  (eye_x, eye_y) = camera.project(vector(finding.seat.eye()), F64(side), F64(side)) else return

  for point in arena.plan.points {
    (x, y) = camera.project(vector(point.position()), F64(side), F64(side)) else continue
    <g class.hidden={is_hidden(point, selection.blockages)}>
      <line x1={eye_x} y1={eye_y} x2={x} y2={y}/>
      <circle class="point" cx={x} cy={y} r="7"/>
    </g>
  }
  <circle class="eye" cx={eye_x} cy={eye_y} r="13"/>
}
