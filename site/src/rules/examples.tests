import ./scene { Source }
import ./survey { Survey }
import ./tally { count_seats }

test "in every example, just the usable seats have someone in them" {
  for example in Example.all {
    survey = Survey(example.plan())
    var seated = Set<Source>()
    for body in survey.scene {
      for group in body.groups {
        for part in group.parts { seated.add(part.source) }
      }
    }

    for finding in survey.findings {
      expect seated.has(:spectator(finding.seat.id)) == (finding.verdict is not :unusable(_))
    }
  }
}

test "turning a whole arena half way round changes no count" {
  plan = Example.centre_court.plan()
  var turned = copy plan
  for item in plan.items {
    turned.update(Item { ..item, x: -item.x, y: -item.y, facing: (item.facing + 180) % 360 })
  }

  expect count_seats(Survey(turned).findings) == count_seats(Survey(plan).findings)
}
