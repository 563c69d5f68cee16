import ./examples { Example }
import ./survey { Survey }
import ./tally { count_seats }

fn place_of(item: Item) -> (Int, Int, Int) { (item.x, item.y, item.facing) }

test "new stands go round the court and face it, with every seat usable" {
  var plan = Example.empty.plan()
  for _ in 0..12 { _ = plan.add(new_item(:stand, plan)) }
  expect plan.items[1..5].map(place_of)
    == [(0, 1100, 180), (0, -1100, 0), (-1500, 0, 90), (1500, 0, 270)]
  expect plan.items[12].name == "Stand 12"
  expect count_seats(Survey(plan).findings).unusable == 0
}

test "nothing new takes a seat's room in a busy arena" (kind: Kind) {
  var plan = Example.centre_court.plan()
  id = plan.add(new_item(kind, plan))
  for finding in Survey(plan).findings {
    if finding.verdict is :unusable(:built_over(ids)) {
      expect not ids.has(id) and finding.seat.id.stand != id
    }
  }
}

test "nothing new is put under a raised board" (kind: Kind) {
  var plan = Plan("Week 1")
  first = new_item(kind, plan)
  banner = Board { width: 3000, lift: 600 }
  _ = plan.add(Item { ..first, name: "Banner", y: first.y + 5, shape: :board(banner) })
  expect place_of(new_item(kind, plan)) != place_of(first)
}

test "a copy goes opposite its original, unless something is there" {
  var plan = Example.centre_court.plan()
  corner = plan.item(6) else panic("there's a Sunrise corner")
  expect place_of(copy_of(corner, plan)) == (-1450, -1000, 45)
  _ = plan.add(copy_of(corner, plan))
  expect place_of(copy_of(corner, plan)) != (-1450, -1000, 45)
  expect copy_of(corner, plan).shape == corner.shape
}

test "something too large for the site is still placed" {
  var plan = Example.empty.plan()
  plan.site = Site { length: 30, width: 30 }
  expect place_of(new_item(:stand, plan)) == (0, 1100, 180)
}
