// Has the audit check the surveys of arenas that are drawn at random, and turned at any angle.
import random { Rng }
import ./audit { Score }
import ./court { CourtPoint }
import ./examples { Example }
import ./frame { Bearing }
import ./item { Barriers, Board, Chair, Item, Shape, Stand, Tower, max_items }
import ./plan { Headwear, Plan, Site, max_seats }
import ./reference { pose_of }
import ./samples { placed, plan_with }
import ./survey { Survey, Verdict }

fn draw_stand(edit rng: Rng, rows: Int, row_length: Int) -> Shape {
  :stand(Stand {
    rows,
    row_length,
    base: if rng.chance(0.8) { rng.between(0, 200) } else { rng.between(0, 600) },
    rise: rng.between(10, 60),
    tread: rng.between(70, 120),
    is_staggered: rng.chance(0.5),
  })
}

fn draw_shape(edit rng: Rng) -> Shape {
  match rng.below(6) {
    0 => :board(Board { width: rng.between(50, 1200), height: rng.between(30, 250) })
    1 => :board(Board {
      width: rng.between(50, 800),
      height: rng.between(30, 500),
      lift: rng.between(1, 400),
    })
    2 => :tower(Tower {
      width: rng.between(50, 300),
      height: rng.between(200, 900),
      is_wrapped: rng.chance(0.5),
    })
    3 => :chair(Chair { height: rng.between(80, 220) })
    else => {
      (rows, row_length) = (rng.between(1, 5), rng.between(2, 8))
      draw_stand(edit rng, rows, row_length)
    }
  }
}

// Puts the shape so far from the court's middle, on the side from which the court is at `bearing`.
fn ringside(shape: Shape, bearing: Bearing, distance: Int) -> Item {
  item = placed("Drawn", 0, 0, shape, facing: bearing)
  spot = pose_of(item).spot(0.0, -F64(distance), 0.0)
  Item { ..item, x: spot.x.to_int_clamped(-5000, 5000), y: spot.y.to_int_clamped(-5000, 5000) }
}

// The items are bunched on one side, so that they get in each other's way, unless there are many.
pub fn draw_plan(edit rng: Rng, item_count: Int) -> Plan {
  var items = List<Item>()
  side = rng.below(360)
  for number in 1..=item_count {
    shape = draw_shape(edit rng)
    bearing = (side + rng.below(item_count * 10)) % 360
    distance = if shape is :stand(_) { rng.between(1000, 2000) } else { rng.between(500, 2000) }
    turn = if rng.chance(0.6) { rng.between(-40, 40) } else { rng.below(360) }
    items.push(Item {
      ..ringside(shape, bearing, distance),
      name: "Thing {number}",
      facing: (bearing + turn).floor_mod(360),
    })
  }

  point_count = rng.between(1, 13)
  var plan = plan_with(rng.sample(CourtPoint.all, point_count), items)
  plan.site = Site { length: rng.between(30, 60), width: rng.between(30, 60) }
  plan.headwear = Headwear.all[rng.below(3)]

  // With one item gone, the ids of the rest no longer match their places in the list.
  if item_count < max_items { plan.remove(rng.between(1, item_count)) }
  plan
}

// A drawn plan whose stands are then given gangways and barriers, and some of them rows too long to
// walk along. It usually requires a way out.
pub fn draw_fitted_plan(edit rng: Rng, item_count: Int) -> Plan {
  var plan = draw_plan(edit rng, item_count)
  for item in copy plan.items {
    :stand(stand) = item.shape else continue
    row_length = if rng.chance(0.3) { rng.between(9, 60) } else { stand.row_length }
    fitted = Stand {
      ..stand,
      row_length,
      gangways: rng.between(0, min(4, row_length / 2)),
      barriers: Barriers.all[rng.below(3)],
      front_barrier: rng.between(80, 110),
    }

    plan.update(Item { ..item, shape: :stand(fitted) }) catch _ { panic("too many seats") }
  }

  plan.requires_way_out = rng.chance(0.7)
  plan
}

test "the audit agrees with the survey of a drawn arena that has gangways and barriers" (
  seed: u32,
) {
  set_time_limit(120s)
  var rng = random.new(seed), score = Score {}
  plan = draw_fitted_plan(edit rng, 9)
  score.check_survey(plan, Survey(plan))
}

test "the audit agrees with the survey of a drawn arena" (seed: u32) {
  set_time_limit(120s)
  var rng = random.new(seed), score = Score {}
  plan = draw_plan(edit rng, 9)
  score.check_survey(plan, Survey(plan))
}

table kind_of(verdict: Verdict) -> Str {
  :clear                    => "clear"
  :restricted(_)            => "restricted"
  :unusable(:off_site)      => "off site"
  :unusable(:in_free_zone)  => "in free zone"
  :unusable(:built_over(_)) => "built over"
  :unusable(:facing_away)   => "facing away"
  :unusable(:walled_off(_)) => "walled off"
  :unusable(:no_way_out)    => "no way out"
}

// Without the next two tests, the audit could agree with every drawn arena because they're all
// dull, or because it's never sure.
test "drawn arenas have many seats with each verdict, and few are too close to call" {
  set_time_limit(120s)
  var rng = random.new(2027), score = Score {}, seen = Map<Text, Int>()
  for _ in 0..100 {
    plan = draw_plan(edit rng, 9)
    survey = Survey(plan)
    score.check_survey(plan, survey)
    for finding in survey.findings { seen.get_or_insert(kind_of(finding.verdict), 0) += 1 }
  }

  expect seen.size == 7 and seen.all((_, seats) => seats >= 100)
  expect score.close * 50 < score.asked
}

test "drawn arenas with gangways and barriers have every verdict, and barriers in many views" {
  set_time_limit(120s)
  var rng = random.new(2028), score = Score {}, seen = Map<Text, Int>(), barred = 0
  for _ in 0..60 {
    plan = draw_fitted_plan(edit rng, 9)
    survey = Survey(plan)
    score.check_survey(plan, survey)
    for finding in survey.findings {
      seen.get_or_insert(kind_of(finding.verdict), 0) += 1
      if finding.verdict is :restricted(named) and named.any(it => it.by is :barrier(_)) {
        barred += 1
      }
    }
  }

  expect seen.size == 8 and seen.all((_, seats) => seats >= 100) and barred >= 100
  expect score.close * 50 < score.asked
}

test "the audit agrees with the survey of a plan that's full of items" {
  set_time_limit(120s)
  var rng = random.new(each(0..4)), score = Score {}
  plan = draw_plan(edit rng, max_items)
  score.check_survey(plan, Survey(plan))
}

test "the audit agrees with the survey of a plan that's full of seats" {
  set_time_limit(120s)
  var rng = random.new(8000), score = Score {}, items = List<Item>()
  for at in 0..6 {
    shape = if at == 0 { draw_stand(edit rng, 20, 40) } else { draw_stand(edit rng, 24, 60) }
    items.push(Item { ..ringside(shape, 7 + 60 * at, 2000), name: "Stand {at}" })
  }

  var plan = plan_with([:north_west, :east_end, :net], items)
  plan.site = Site { length: 100, width: 100 }
  plan.headwear = :sun_hats
  expect plan.seat_count() == max_seats
  score.check_survey(plan, Survey(plan), stride: 47)
}

test "the audit agrees with the survey of each example" {
  set_time_limit(120s)
  plan = each(Example.centre_court, Example.qualifier, Example.finals, Example.marina).plan()
  var score = Score {}
  score.check_survey(plan, Survey(plan), stride: 1 + plan.seat_count() / 300)
}
