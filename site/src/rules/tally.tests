import ./item { Stand, Tower }
import ./samples { placed, plan_with, south_stand }
import ./seating { SeatId, seats_of }
import ./sight { Blockage }
import ./survey { Survey, Verdict }

test "a seat counts once for each thing that spoils it, however many points that hides" {
  blame: List<List<Culprit>> = [
    [:net_posts],
    [],
    [:item(2), :item(2), :heads(1)],
    [:item(2), :item(2)],
    [:heads(1), :item(2)],
  ]
  expect rank_spoilers(blame) == [
    Spoiler { culprit: :item(2), seats: 3, alone: 1 },
    Spoiler { culprit: :heads(1), seats: 2, alone: 0 },
    Spoiler { culprit: :net_posts, seats: 1, alone: 1 },
  ]
  expect rank_spoilers([]).is_empty()
}

fn blame_for(verdict: Verdict) -> List<Culprit> {
  culprits_of(Finding { seat: seats_of(south_stand(Stand {}))[0], verdict })
}

test "each reason is blamed on its own culprit, and a head on the stand that it's in" {
  named = [
    Blockage { point: :net, by: :spectator(SeatId { stand: 7, row: 2, number: 3 }) },
    Blockage { point: :net, by: :net_post(:north) },
    Blockage { point: :west_end, by: :item(5) },
  ]
  expect blame_for(:restricted(named)) == [Culprit.heads(7), :net_posts, :item(5)]
  expect blame_for(:unusable(:walled_off(named[1..]))) == [Culprit.net_posts, :item(5)]
  expect blame_for(:unusable(:built_over([4, 9]))) == [Culprit.item(4), :item(9)]
  expect blame_for(:unusable(:in_free_zone)) == [Culprit.free_zone]
  expect blame_for(:unusable(:off_site)) == [Culprit.site_edge]
  expect blame_for(:unusable(:facing_away)) == [Culprit.facing_away]
  expect blame_for(:unusable(:no_way_out)) == [Culprit.no_way_out]
}

test "a tower takes one seat and walls off another, and a head spoils a third" {
  stand = south_stand(Stand { rows: 2, row_length: 2, rise: 10 })
  tower = placed("Tower", 335, -1040, :tower(Tower { width: 50 }))
  findings = Survey(plan_with([:east_half], [stand, tower])).findings
  expect count_seats(findings) == Counts { clear: 1, restricted: 1, unusable: 2 }
  expect findings.map(culprits_of) == [[Culprit.item(2)], [], [Culprit.item(2)], [Culprit.heads(1)]]
}
