// Looks from every seat of a plan, and gives each one verdict.
import ./court { CourtPoint }
import ./faults { Fault, faults_of, is_true_of, is_usable }
import ./frame { Frame }
import ./plan { Plan }
import ./scene { Body, Part, Source, is_in_scene }
import ./seating { Seat, SeatId, all_seats, has_seat, is_seat_of }
import ./shapes { crowd_in, is_built, is_seated_in, structures_of }
import ./sight { Blockage, blockages_of, blocks, names_all }

pub type Verdict = clear | restricted(List<Blockage>) | unusable(Fault)

pub data Finding { seat: Seat, verdict: Verdict }

pub type Survey {
  plan: ProofOnly<Plan>,
  structures: ProofOnly<List<Body>>,  // This is the scene with no crowd.
  pub readonly scene: List<Body>,
  pub readonly points: List<CourtPoint>,
  pub readonly findings: List<Finding>,
}
  claim @points == @plan.points
  claim every finding in @findings { is_honest(finding, @plan, @structures, @scene) }

  // Each seat of each stand has exactly one finding, and there are no others.
  claim @findings.size == @plan.seat_count()
  claim every id: SeatId {
    exists = @plan.items.any(item => has_seat(item, id))
    @findings.count(finding => finding.seat.id == id) == if exists { 1 } else { 0 }
  }

  // Each seat is looked from in the place where its stand has it.
  claim every finding in @findings {
    any item in @plan.items { is_seat_of(finding.seat, item) }
  }

  // The scene is every item, the net posts and a spectator in every usable seat, and nothing else.
  claim every part: Part, frame: Frame {
    is_in_scene(part, frame, @structures) == is_built(part, frame, @plan)
  }
  claim every part: Part, frame: Frame {
    is_in_crowd = any finding in @findings {
      finding.verdict is not :unusable(_)
        and is_seated_in(part, frame, finding.seat, @plan.headwear)
    }

    is_in_scene(part, frame, @scene) == (is_built(part, frame, @plan) or is_in_crowd)
  }

spec fn is_honest(finding: Finding, plan: Plan, structures: [Body], scene: [Body]) -> Bool {
  seat = finding.seat
  match finding.verdict {
    // Nothing at all hides any of the points.
    :clear => is_usable(seat, plan, structures) and every point in plan.points {
      every by: Source { not blocks(Blockage { point, by }, seat, scene) }
    }
    // It names something, all that it names is really in the way, and it leaves nothing out.
    :restricted(named) => is_usable(seat, plan, structures)
      and not named.is_empty()
      and names_all(named, seat, scene, plan.points)
    // A seat is only taken off sale for a reason that's so.
    :unusable(fault) => is_true_of(fault, seat, plan, structures)
  }
}

fn judge(
  seat: Seat,
  fault: Fault?,
  plan: Plan,
  structures: ProofOnly<List<Body>>,
  scene: [Body],
) -> Finding {
  proved require match fault {
    some(reason) => is_true_of(reason, seat, plan, structures)
    none => is_usable(seat, plan, structures)
  }

  claim result.seat == seat and is_honest(result, plan, structures, scene)
  claim (result.verdict is :unusable(_)) == (fault is not none)

  if fault is some(reason) { return Finding { seat, verdict: :unusable(reason) } }
  blockages = blockages_of(seat, scene, plan.points)
  Finding { seat, verdict: if blockages.is_empty() { :clear } else { :restricted(blockages) } }
}

// The arena is taken to be full, apart from the seats that can't be used.
pub fn Survey.new(plan: Plan) -> Survey {
  claim result.plan == plan

  seats = all_seats(plan)
  structures = structures_of(plan)
  faults = faults_of(seats, plan, structures)
  built: ProofOnly<List<Body>> = proof_only(structures)
  scene = structures + crowd_in(without_faults(seats, faults), plan.headwear)
  var findings = List<Finding>()
  for at, seat in seats {
    invariant findings.size == at
    invariant every done, finding in findings {
      finding.seat == seats[done]
        and (finding.verdict is :unusable(_)) == (faults[done] is not none)
    }

    invariant every finding in findings { is_honest(finding, plan, built, scene) }
    invariant every id: SeatId {
      findings.count(finding => finding.seat.id == id) == seats[..at].count(done => done.id == id)
    }

    findings.push(judge(seat, faults[at], plan, built, scene))
  }

  Survey { plan: proof_only(plan), structures: built, scene, points: plan.points, findings }
}

fn without_faults(seats: [Seat], faults: [Fault?]) -> List<Seat> {
  proved require faults.size == seats.size
  claim every at, seat in seats { faults[at] is not none or result.has(seat) }
  claim every seat in result {
    any at in 0..seats.size { seats[at] == seat and faults[at] is none }
  }

  var usable = List<Seat>()
  for at, seat in seats {
    if faults[at] is none { usable.push(seat) }
  }

  usable
}

pub fn Survey.finding(self, id: SeatId) -> Finding? {
  @findings.first_where(finding => finding.seat.id == id)
}
