import random { Rng }
import ./arenas { draw_fitted_plan }
import ./audit { check_placing }
import ./examples { Example }
import ./item { max_items }
import ./samples { placed, usual_plan }
import ./survey { Survey }
import ./tally { count_seats }

fn place_of(item: Item) -> (Int, Int, Int) { (item.x, item.y, item.facing) }

test "new stands go round the court and face it, with every seat usable" {
  var plan = Example.empty.plan()
  for _ in 0..12 { _ = plan.add(new_item(:stand, plan)) }
  expect plan.items[1..5].map(place_of)
    == [(0, 1100, 180), (0, -1100, 0), (-1500, 0, 90), (1500, 0, 270)]
  expect plan.items[12].name == "Stand 12"
  expect count_seats(Survey(plan).findings).unusable == 0
}

test "nothing new takes a seat's room in a busy arena" (kind: Kind) {
  var plan = Example.centre_court.plan()
  id = plan.add(new_item(kind, plan))
  for finding in Survey(plan).findings {
    if finding.verdict is :unusable(:built_over(ids)) {
      expect not ids.has(id) and finding.seat.id.stand != id
    }
  }
}

test "nothing new is put under a raised board" (kind: Kind) {
  var plan = Plan("Week 1")
  first = new_item(kind, plan)
  banner = Board { width: 3000, lift: 600 }
  _ = plan.add(Item { ..first, name: "Banner", y: first.y + 5, shape: :board(banner) })
  expect place_of(new_item(kind, plan)) != place_of(first)
}

test "a copy goes opposite its original, unless something is there" {
  var plan = Example.centre_court.plan()
  corner = plan.item(6) else panic("there's a Sunrise corner")
  expect place_of(copy_of(corner, plan)) == (-1450, -1000, 45)
  _ = plan.add(copy_of(corner, plan))
  expect place_of(copy_of(corner, plan)) != (-1450, -1000, 45)
  expect copy_of(corner, plan).shape == corner.shape
}

test "something too large for the site is still placed" {
  var plan = Example.empty.plan()
  plan.site = Site { length: 30, width: 30 }
  expect place_of(new_item(:stand, plan)) == (0, 1100, 180)
}

// Adds drawn things, new or copied, to a drawn arena on a small site, until several have found no
// room. Returns how many did find some.
fn fill_drawn_site(edit rng: Rng) -> Int {
  var plan = draw_fitted_plan(edit rng, 9), fitted = 0, crowded = 0
  plan.site = Site { length: rng.between(30, 45), width: rng.between(30, 40) }
  while crowded < 4 and plan.items.size < max_items {
    item = if rng.chance(0.5) {
      new_item(if rng.chance(0.5) { :stand } else { Kind.all[rng.below(4)] }, plan)
    } else {
      copy_of(plan.items[rng.below(plan.items.size)], plan)
    }

    if check_placing(plan, item) {
      _ = plan.add(item) catch _ { panic("too many seats") }
      fitted += 1
    } else {
      crowded += 1
    }
  }

  fitted
}

test "a new thing or a copy fits, unless there's no room for it at any whole metre" (seed: u32) {
  set_time_limit(120s)
  var rng = random.new(seed)
  _ = fill_drawn_site(edit rng)
}

test "drawn sites take many things, and then run out of room" {
  set_time_limit(120s)
  var rng = random.new(26)
  counts = List.filled_by(20, _ => fill_drawn_site(edit rng))
  expect counts.sum() > 100 and counts.count(fitted => fitted < 40) > 10
}

// The stand is 8 m wide and 6 m deep, and the sand is 6 m deep on each side of the free zone.
test "a thing fits where it touches both the free zone and the site's edge" {
  (rows, tread, place) = each((6, 100, (0, -900, 0)), (7, 86, (0, -1100, 0)))
  stand = placed("Far", 0, 1100, :stand(Stand { rows, tread }), facing: 180)
  var plan = usual_plan([stand])
  plan.site = Site { length: 30, width: 30 }
  expect place_of(copy_of(stand, plan)) == place
}

// Four long stands cover all the sand outside the free zone.
test "a chair goes in the free zone if that's all there is, but keeps off the court and the net" {
  wall = Shape.stand(Stand { rows: 8, row_length: 60 })
  var plan = usual_plan(
    [(0, -900, 0), (0, 900, 180), (-1300, 0, 90), (1300, 0, 270)].map(
      ((x, y, facing)) => placed("Wall {facing}", x, y, wall, facing: facing)
    )
  )
  plan.site = Site { length: 30, width: 30 }
  for _ in 0..20 {
    chair = new_item(:chair, plan)
    expect check_placing(plan, chair) and (chair.x.abs() > 840 or chair.y.abs() > 440)
    _ = plan.add(chair)
  }
}
