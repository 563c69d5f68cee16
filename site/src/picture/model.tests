import random { Rng }
import ../rules/arenas { draw_plan }
import ../rules/frame { point_cm }
import ../rules/geometry { Line, Point }
import ../rules/scene { Source, sources_on }
import ./camera { framing, vector }

// Somewhere in the spectator's head or body, or in the cushion if the seat is empty.
fn draw_spot(edit rng: Rng, finding: Finding) -> Point {
  seat = finding.seat
  up = if finding.verdict is :unusable(_) { rng.between(43, 53) } else { rng.between(43, 131) }
  seat.frame.site_point(point_cm(seat.across + rng.between(-7, 7), seat.middle(), seat.floor + up))
}

// This goes by the survey's exact geometry, and not by the painter.
fn touched_by(line: Line, survey: Survey) -> List<Source> {
  var touched = sources_on(survey.scene, line)
  for finding in survey.findings {
    cushion = cushion_on(finding.seat)
    if finding.verdict is :unusable(_) and cushion.frame.local_line(line).touches(cushion.box) {
      touched.push(:spectator(finding.seat.id))
    }
  }

  touched
}

test "a click on any spectator or cushion that's in sight takes that seat, from any side" {
  set_time_limit(120s)
  var rng = random.new(3), clicks = 0
  for _ in 0..40 {
    plan = draw_plan(edit rng, 12)
    survey = Survey(plan)
    eye = Point {
      x: rng.between(-6000, 6000),
      y: rng.between(-6000, 6000),
      z: rng.between(1200, 6000),
    }

    for finding in survey.findings {
      (id, spot) = (finding.seat.id, draw_spot(edit rng, finding))
      if touched_by(Line { from: eye, to: spot }, survey) != [:spectator(id)] { continue }
      camera = framing(vector(eye), [vector(spot), vector(Point { x: 0, y: 0, z: 0 })], 1.0)
      (x, y) = camera.project(vector(spot), 1400.0, 1400.0) else panic("behind the camera")
      expect seat_at(plan, survey, camera, x, y, 1400.0) == id
      clicks += 1
    }
  }

  expect clicks > 1000
}
