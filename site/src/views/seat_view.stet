// What's seen from one seat, with the court points marked on it.
import extra/gestures { Motion }
import ../picture/camera { Camera, Direction, framing, vector }
import ../picture/painter { Styling }
import ../picture/raster { Side, rgb }
import ../rules/court { CourtPoint }
import ../rules/seating { Seat }
import ../rules/sight { is_hidden }
import ../rules/survey { Finding }
import ../rules/tally { status_of }
import ../state/arena
import ../state/results
import ../state/selection
import ./picture { Picture }

const in_the_way = rgb(0xff7a1a)
const straight_ahead = Direction {}
const corners: List<CourtPoint> = [:north_west, :north_east, :south_west, :south_east]

// The marks are drawn at their own size in a picture of this width. They grow more slowly than the
// picture does, so that they cover less of an enlarged view.
const marks_full_size_at = 1120.0

fn mark_scale(width: Side) -> F64 { (F64(width) / marks_full_size_at).sqrt() }

fn camera_for(seat: Seat, points: [CourtPoint]) -> Camera {
  framing(vector(seat.eye()), (corners + points).map(point => vector(point.position())), 16.0 / 9.0)
}

pub view SeatView(finding: Finding, width: Side) {
  var turn = straight_ahead
  var pointers = gestures.Pointers.new()

  live height = width * 9 / 16
  live camera = camera_for(finding.seat, results.survey.points).turned(@turn)
  live styling = Styling {
    viewer: :spectator(finding.seat.id),
    marked: Map.of(selection.blockages, it => (it.by, in_the_way)),
  }

  fn look_around(motion: Motion, frame_width: F64) {
    per_pixel = 2.0 * @camera.spread.atan() / frame_width
    @turn.yaw -= motion.dx * per_pixel
    @turn.pitch = (@turn.pitch + motion.dy * per_pixel).clamp(-0.9, 0.9)
  }

  <div class="window">
    <Picture
      class="seat-view"
      role="group"
      aria-label="The view from this seat"
      tabindex="0"
      camera={@camera}
      styling={@styling}
      width={width}
      height={@height}
      is_moving={@pointers.count() > 0 or arena.is_previewing}
      on.pointerdown={@pointers.press(event)}
      on.pointermove={look_around(@pointers.move(event) else return, event.width)}
      on.pointerup={@pointers.lift(event)}
      on.pointercancel={@pointers.cancel(event)}
      on.keydown={look_around(
        gestures.key(event, F64(width), F64(@height)) else return,
        F64(width),
      )}
    >
      for point in results.survey.points {
        (x, y) = @camera.project(vector(point.position()), F64(width), F64(@height)) else continue
        <g transform="translate({x.to_fixed(1)} {y.to_fixed(1)}) scale({mark_scale(width).to_fixed(2)})">
          <PointMark point={point} is_hidden={is_hidden(point, selection.blockages)}/>
        </g>
      }
    </Picture>
    <span class="verdict" data-status={status_of(finding).name}>{status_of(finding).label}</span>
    if @turn == straight_ahead {
      <span class="corner">"Drag to look around"</span>
    } else {
      <button class="corner plain" on.click={@turn = straight_ahead}>"Face the court"</button>
    }
  </div>
}

view PointMark(point: CourtPoint, is_hidden: Bool) {
  <g
    class="mark"
    class.hidden={is_hidden}
    role="img"
    aria-label="{point.label}: {if is_hidden { "hidden" } else { "visible" }}"
  >
    <title>{point.label}</title>
    <circle r={if is_hidden { 17 } else { 12 }}/>
    <path d={if is_hidden { "M-7-7l14 14m0-14l-14 14" } else { "M-6 0l4 5l8-9" }}/>
  </g>
}
