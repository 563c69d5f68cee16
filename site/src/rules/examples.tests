import ./closures { closures_of }
import ./plots { Plots }
import ./scene { Source }
import ./survey { Survey }
import ./tally { Counts, count_seats }
import ./ways_out { seats_with_way_out }

test "in every example, just the usable seats have someone in them" {
  for example in Example.all {
    survey = Survey(example.plan())
    var seated = Set<Source>()
    for body in survey.scene {
      for group in body.groups {
        for part in group.parts { seated.add(part.source) }
      }
    }

    for finding in survey.findings {
      expect seated.has(:spectator(finding.seat.id)) == (finding.verdict is not :unusable(_))
    }
  }
}

test "turning a whole arena half way round changes no count" {
  plan = Example.centre_court.plan()
  var turned = copy plan
  for item in plan.items {
    turned.update(Item { ..item, x: -item.x, y: -item.y, facing: (item.facing + 180) % 360 })
  }

  expect count_seats(Survey(turned).findings) == count_seats(Survey(plan).findings)
}

test "each example has its known counts" {
  expect Example.all.map(example => count_seats(Survey(example.plan()).findings)) == [
    Counts { clear: 969, restricted: 463, unusable: 16 },
    Counts { clear: 60, restricted: 210, unusable: 0 },
    Counts { clear: 1980, restricted: 1630, unusable: 54 },
    Counts { clear: 785, restricted: 163, unusable: 0 },
    Counts { clear: 0, restricted: 0, unusable: 0 },
  ]
}

test "the marina has gangways, barriers and Require a way out, and a way out for every seat" {
  plan = Example.marina.plan()
  expect plan.requires_way_out and closures_of(plan).is_empty()
  expect seats_with_way_out(plan, Plots(plan)).size == plan.seat_count()
  for item in plan.items {
    if item.shape is :stand(stand) { expect stand.gangways > 0 and stand.barriers != :absent }
  }
}
