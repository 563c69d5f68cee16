import ./item { Stand, Board }
import ./samples { placed }

const largest = placed("Largest", 0, 0, :stand(Stand { rows: 24, row_length: 60 }))

test "each item gets an id of its own, until the plan is full" {
  var plan = Plan("Week 1")
  for id in 1..=max_items {
    expect plan.add(placed("Board {id}", 0, 0, :board(Board {}))) == id
  }

  expect plan.add(placed("Board", 0, 0, :board(Board {}))) fails Refusal.too_many_items
  plan.remove(7)
  expect plan.item(7) is none
  expect plan.add(largest) == 7
}

test "a stand can't be added or grown past the limit on seats" {
  var plan = Plan("Week 1")
  for at in 0..5 { _ = plan.add(Item { ..largest, name: "Stand {at}" }) }
  expect plan.add(largest) fails Refusal.too_many_seats
  id = plan.add(placed("Smaller", 0, 0, :stand(Stand { rows: 20, row_length: 40 })))
  expect plan.seat_count() == 8000
  expect plan.update(Item { ..largest, id }) fails Refusal.too_many_seats
  plan.update(Item { ..placed("Smaller", 0, 0, :stand(Stand { rows: 2, row_length: 5 })), id })
  expect plan.seat_count() == 7210
}

test "a name is refused just while another item has it" {
  var plan = Plan("Largest")
  _ = plan.add(largest)
  id = plan.add(placed("Board", 0, 0, :board(Board {})))
  expect plan.add(largest) fails Refusal.name_taken
  expect plan.update(Item { ..largest, id }) fails Refusal.name_taken
  plan.update(placed("Largest", 0, 0, :board(Board {})))
  plan.remove(1)
  plan.update(Item { ..largest, id })
  expect plan.items == [Item { ..largest, id }]
}

test "the last court point can't be dropped" {
  var plan = Plan("Week 1")
  for point in copy plan.points {
    if point != :net { plan.toggle_point(point) }
  }

  expect plan.toggle_point(:net) fails Refusal.last_point
  plan.toggle_point(:west_serve)
  expect plan.points == [CourtPoint.net, :west_serve]
}

test "a saved plan reads back, unless it breaks a rule" {
  var plan = Plan("Week 1")
  _ = plan.add(largest)
  _ = plan.add(placed("Board", 0, 0, :board(Board {})))
  text = json.encode(plan)
  expect json.try_decode<Plan>(text) == plan
  expect json.try_decode<Plan>(text.replace(`"id":2`, `"id":1`)) is none
  expect json.try_decode<Plan>(text.replace(`"rows":24`, `"rows":25`)) is none
  expect json.try_decode<Plan>(text.replace("north_west", "net")) is none
}
