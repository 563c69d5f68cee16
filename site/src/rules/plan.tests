import ./item { Shape, Stand, Board }

fn sample(shape: Shape) -> Item { Item { id: 1, name: "Sample", x: 0, y: 0, facing: 0, shape } }

const largest = sample(:stand(Stand { rows: 24, row_length: 60 }))

test "each item gets an id of its own, until the plan is full" {
  var plan = Plan("Week 1")
  for id in 1..=max_items { expect plan.add(sample(:board(Board {}))) == id }
  expect plan.add(sample(:board(Board {}))) fails Refusal.too_many_items
  plan.remove(7)
  expect plan.item(7) is none
  expect plan.add(largest) == 7
}

test "a stand can't be added or grown past the limit on seats" {
  var plan = Plan("Week 1")
  for _ in 0..5 { _ = plan.add(largest) }
  expect plan.add(largest) fails Refusal.too_many_seats
  id = plan.add(sample(:stand(Stand { rows: 20, row_length: 40 })))
  expect plan.seat_count() == 8000
  expect plan.update(Item { ..largest, id }) fails Refusal.too_many_seats
  plan.update(Item { ..sample(:stand(Stand { rows: 2, row_length: 5 })), id })
  expect plan.seat_count() == 7210
}

test "the last court point can't be dropped" {
  var plan = Plan("Week 1")
  for point in copy plan.points {
    if point != :net { plan.toggle_point(point) }
  }

  expect plan.toggle_point(:net) fails Refusal.last_point
  plan.toggle_point(:west_serve)
  expect plan.points == [CourtPoint.net, :west_serve]
}

test "a saved plan reads back, unless it breaks a rule" {
  var plan = Plan("Week 1")
  _ = plan.add(largest)
  _ = plan.add(sample(:board(Board {})))
  text = json.encode(plan)
  expect json.try_decode<Plan>(text) == plan
  expect json.try_decode<Plan>(text.replace(`"id":2`, `"id":1`)) is none
  expect json.try_decode<Plan>(text.replace(`"rows":24`, `"rows":25`)) is none
  expect json.try_decode<Plan>(text.replace("north_west", "net")) is none
}
