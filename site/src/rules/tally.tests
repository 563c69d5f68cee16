import ./item { Stand, Tower }
import ./samples { placed, plan_with, south_stand }
import ./survey { Survey }

test "a seat counts once for each thing that spoils it, however many points that hides" {
  blame: List<List<Culprit>> = [
    [:net_posts],
    [],
    [:item(2), :item(2), :heads(1)],
    [:item(2), :item(2)],
    [:heads(1), :item(2)],
  ]
  expect rank_spoilers(blame) == [
    Spoiler { culprit: :item(2), seats: 3, alone: 1 },
    Spoiler { culprit: :heads(1), seats: 2, alone: 0 },
    Spoiler { culprit: :net_posts, seats: 1, alone: 1 },
  ]
  expect rank_spoilers([]).is_empty()
}

test "a tower takes one seat and walls off another, and a head spoils a third" {
  stand = south_stand(Stand { rows: 2, row_length: 2, rise: 10 })
  tower = placed("Tower", 335, -1040, :tower(Tower { width: 50 }))
  findings = Survey(plan_with([:east_half], [stand, tower])).findings
  expect count_seats(findings) == Counts { clear: 1, restricted: 1, unusable: 2 }
  expect findings.map(culprits_of) == [[Culprit.item(2)], [], [Culprit.item(2)], [Culprit.heads(1)]]
}
