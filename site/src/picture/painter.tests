import random { Rng }
import ../rules/examples { Example }
import ../rules/frame { nearest }
import ../rules/item { Board, Item, Shape, Stand, Tower }
import ../rules/plan { Headwear }
import ../rules/reading { named_apart }
import ../rules/reference { pose_of }
import ../rules/samples { main_stand, placed, plan_with, usual_plan }
import ../rules/seating { seats_of }
import ../rules/sight { blockages_of, is_hidden }
import ../rules/survey { Finding, Survey }
import ./camera { Camera, Vector, framing, vector }

// Paints the four pixels round the target through a very long lens, and counts those that have
// something nearer than it.
fn covered_pixels(target: Vector, finding: Finding, plan: Plan, survey: Survey) -> Int {
  eye = vector(finding.seat.eye())
  var raster = Raster(Camera(eye, framing(eye, [target], 1.0).direction, 1e-7), 2, 2)
  paint_arena(edit raster, plan, survey.scene, Styling { viewer: :spectator(finding.seat.id) })
  [(0, 0), (0, 1), (1, 0), (1, 1)].count(
    ((x, y)) => raster.depth_at(x, y) is some(depth) and depth < target.minus(eye).length()
  )
}

// The painter finds what's in front with floats and a depth for each pixel, and shares none of the
// survey's way of deciding that. So each is a check on the other.
test "a point is covered in the picture just when the survey calls it hidden" {
  set_time_limit(120s)
  (example, stride) = each((Example.centre_court, 7), (Example.qualifier, 7), (Example.marina, 3))
  plan = example.plan()
  survey = Survey(plan)
  var hidden = 0, seen = 0
  for at in 0..survey.findings.size by stride {
    finding = survey.findings[at]
    blockages = match finding.verdict {
      :clear => []
      :restricted(named) => named
      :unusable(_) => blockages_of(finding.seat, survey.scene, survey.points)
    }

    for point in survey.points {
      is_blocked = is_hidden(point, blockages)
      expect (covered_pixels(vector(point.position()), finding, plan, survey) > 0) == is_blocked
      if is_blocked { hidden += 1 } else { seen += 1 }
    }
  }

  expect hidden > 50 and seen > 50
}

// Looks straight down from 10 m at a place on the site, and gives the height and colour found.
fn seen_from_above(plan: Plan, x: F64, y: F64) -> (F64, Color) {
  down = Vector { x: 0.0, y: 0.0, z: -1.0 }
  var raster = Raster(Camera(Vector { x, y, z: 1000.0 }, down.direction(), 1e-4), 1, 1)
  paint_arena(edit raster, plan, Survey(plan).scene, Styling {})
  (
    (1000.0 - (raster.depth_at(0, 0) else panic("only sand is there"))).round(),
    raster.color_at(0, 0),
  )
}

// The stand is 4 × 50 + 120 + 10 = 330 cm wide, and its floor is 100 cm up.
test "a gangway is painted as a yellow floor with no bench, and a barrier at each of its heights" {
  plan =
    plan_with([:net], [main_stand(Stand { rows: 1, row_length: 4, gangways: 1, barriers: :rails })])
  (floor, yellow) = seen_from_above(plan, 0.0, 1160.0)
  expect floor == 100.0 and yellow.red > yellow.blue + 50.0
  places = [(110.0, 1160.0), (110.0, 1102.0), (0.0, 1102.0), (163.0, 1160.0), (-163.0, 1160.0)]
  expect places.map(((x, y)) => seen_from_above(plan, x, y).0)
    == [142.0, 180.0, 210.0, 210.0, 210.0]
}

test "any arena at all can be surveyed, and painted from its seats" (
  first: Item,
  second: Item,
  third: Item,
  headwear: Headwear,
) {
  set_time_limit(120s)
  var plan = plan_with([:net, :west_serve], named_apart([first, second, third]))
  plan.headwear = headwear
  survey = Survey(plan)
  expect survey.findings.size == first.seat_count() + second.seat_count() + third.seat_count()
  eye = vector((survey.findings.last() else return).seat.eye())
  var raster = Raster(framing(eye, survey.points.map(it => vector(it.position())), 2.0), 16, 8)
  paint_arena(edit raster, plan, survey.scene, Styling {})
}

// Something solid, at any angle, whose front or back is within a few centimetres of these eyes.
fn draw_intruder(edit rng: Rng, eye: Vector) -> Item {
  (shape, reach) = match rng.below(3) {
    0 => (Shape.board(Board { width: rng.between(50, 3000), height: 500 }), 6)
    1 => (Shape.tower(Tower { height: 900, is_wrapped: true }), 100)
    else => (Shape.stand(Stand { rows: 1, row_length: 4, base: 600 }), 0)
  }

  facing = if rng.chance(0.5) { 90 * rng.below(4) } else { rng.below(360) }
  at_eye = placed("Intruder", nearest(eye.x), nearest(eye.y), shape, facing: facing)
  ahead = (if rng.chance(0.5) { reach } else { -reach }) + rng.between(-3, 3)
  spot = pose_of(at_eye).spot(F64(rng.between(-20, 20)), F64(ahead), 0.0)
  Item { ..at_eye, x: nearest(spot.x), y: nearest(spot.y) }
}

const orange = rgb(0xff7a1a)

// Whether the seat's view, through its ordinary lens, has any orange in it.
fn shows_orange(finding: Finding, marked: [Source], plan: Plan, survey: Survey) -> Bool {
  targets = survey.points.map(point => vector(point.position()))
  var raster = Raster(framing(vector(finding.seat.eye()), targets, 16.0 / 9.0), 64, 36)
  styling = Styling {
    viewer: :spectator(finding.seat.id),
    marked: Map.of(marked, it => (it, orange)),
  }

  paint_arena(edit raster, plan, survey.scene, styling)
  raster.pixels.chunks(4).any(it => it[0] > 140 and it[1] < 150 and it[2] < 90)
}

fn check_views(plan: Plan) {
  survey = Survey(plan)
  for finding in survey.findings {
    blockages = blockages_of(finding.seat, survey.scene, survey.points)
    for point in survey.points {
      // An edge may pass between the pixels, whether it touches the line or just misses it.
      covered = covered_pixels(vector(point.position()), finding, plan, survey)
      expect if is_hidden(point, blockages) { covered > 0 } else { covered < 4 }
    }

    if survey.points.all(point => is_hidden(point, blockages)) {
      expect shows_orange(finding, blockages.map(it => it.by), plan, survey)
    }
  }
}

test "whatever hides a point is shown, though the eyes are inside it or hard against it" (
  seed: u32,
) {
  set_time_limit(120s)
  var rng = random.new(seed)
  pair = placed("Pair", rng.between(-900, 900), -1100, :stand(Stand { rows: 1, row_length: 2 }))
  stand = Item { ..pair, facing: if rng.chance(0.5) { 0 } else { rng.below(360) } }
  check_views(usual_plan([stand, draw_intruder(edit rng, vector(seats_of(stand)[0].eye()))]))
}

// The first seat's eyes are at 453, −1057. They're between the first board and its letters, which
// stand out from it, and 1 cm in front of the second, which faces them.
test "a board's name hides neither the court nor the board from eyes that are against it" {
  pair = placed("Pair", 478, -1012, :stand(Stand { rows: 1, row_length: 2 }))
  (y, facing) = each((-1060, 349), (-1050, 180))
  board = placed("Intruder", 469, y, :board(Board { width: 934, height: 500 }))
  check_views(usual_plan([pair, Item { ..board, facing }]))
}
