// Looks from every seat of a plan, and gives each one verdict.
import ./closures { is_open }
import ./court { CourtPoint }
import ./crowd { crowd_in, is_seated_in, spectator_parts }
import ./faults { Fault, fault_carries_over, faults_of, is_true_of, is_usable }
import ./frame { Frame }
import ./geometry { Line, has_contact }
import ./item { ItemId }
import ./plan { Plan, is_same_arena }
import ./scene { Body, Part, Source, is_in_scene }
import ./seating { Seat, SeatId, all_seats, has_seat, is_seat_of, seats_before }
import ./shapes { is_built, is_part_of, structures_of }
import ./sight { Blockage, blockages_of, blocks, names_all, same_parts_block_alike }
import ./ways_out { has_way_out }

pub type Verdict = clear | restricted(List<Blockage>) | unusable(Fault)

pub data Finding { seat: Seat, verdict: Verdict }

pub type Survey {
  plan: ProofOnly<Plan>,
  structures: ProofOnly<List<Body>>,  // This is the scene with no crowd.
  pub readonly scene: List<Body>,
  pub readonly points: List<CourtPoint>,
  pub readonly findings: List<Finding>,
}
  claim @points == @plan.points
  claim every finding in @findings { is_honest(finding, @plan, @structures, @scene) }

  // Each seat of each stand has exactly one finding, and there are no others.
  claim @findings.size == @plan.seat_count()
  claim every id: SeatId {
    exists = @plan.items.any(item => has_seat(item, id))
    @findings.count(finding => finding.seat.id == id) == if exists { 1 } else { 0 }
  }

  // Each seat is looked from in the place where its stand has it.
  claim every finding in @findings {
    any item in @plan.items { is_seat_of(finding.seat, item) }
  }

  // The scene is every item, the net posts and a spectator in every usable seat, and nothing else.
  claim every part: Part, frame: Frame {
    is_in_scene(part, frame, @structures) == is_built(part, frame, @plan)
  }
  claim every part: Part, frame: Frame {
    is_in_crowd = any finding in @findings {
      finding.verdict is not :unusable(_)
        and is_seated_in(part, frame, finding.seat, @plan.headwear)
    }

    is_in_scene(part, frame, @scene) == (is_built(part, frame, @plan) or is_in_crowd)
  }

spec fn is_honest(finding: Finding, plan: Plan, structures: [Body], scene: [Body]) -> Bool {
  seat = finding.seat
  match finding.verdict {
    // Nothing at all hides any of the points.
    :clear => is_usable(seat, plan, structures) and every point in plan.points {
      every by: Source { not blocks(Blockage { point, by }, seat, scene) }
    }
    // It names something, all that it names is really in the way, and it leaves nothing out.
    :restricted(named) => is_usable(seat, plan, structures)
      and not named.is_empty()
      and names_all(named, seat, scene, plan.points)
    // A seat is only taken off sale for a reason that's so.
    :unusable(fault) => is_true_of(fault, seat, plan, structures)
  }
}

fn judge(
  seat: Seat,
  fault: Fault?,
  plan: Plan,
  structures: ProofOnly<List<Body>>,
  scene: [Body],
) -> Finding {
  proved require match fault {
    some(reason) => is_true_of(reason, seat, plan, structures)
    none => is_usable(seat, plan, structures)
  }

  claim result.seat == seat and is_honest(result, plan, structures, scene)
  claim (result.verdict is :unusable(_)) == (fault is not none)

  if fault is some(reason) { return Finding { seat, verdict: :unusable(reason) } }
  blockages = blockages_of(seat, scene, plan.points)
  Finding { seat, verdict: if blockages.is_empty() { :clear } else { :restricted(blockages) } }
}

// The arena is taken to be full, apart from the seats that can't be used.
pub fn Survey.new(plan: Plan) -> Survey {
  claim result.plan == plan

  seats = all_seats(plan)
  structures = structures_of(plan)
  faults = faults_of(seats, plan, structures)
  built: ProofOnly<List<Body>> = proof_only(structures)
  scene = structures + crowd_in(without_faults(seats, faults), plan.headwear)
  var findings = List<Finding>()
  for at, seat in seats {
    invariant findings.size == at
    invariant every done, finding in findings {
      finding.seat == seats[done]
        and (finding.verdict is :unusable(_)) == (faults[done] is not none)
    }

    invariant every finding in findings { is_honest(finding, plan, built, scene) }

    findings.push(judge(seat, faults[at], plan, built, scene))
  }

  Survey { plan: proof_only(plan), structures: built, scene, points: plan.points, findings }
}

// Whether the line from the seat's eyes to the point touches this part.
spec fn is_hidden_by(part: Part, frame: Frame, seat: Seat, point: CourtPoint) -> Bool {
  seat.eye() returns _
    and frame.local_line(Line { from: seat.eye(), to: point.position() }) returns _
    and has_contact(frame.local_line(Line { from: seat.eye(), to: point.position() }), part.box)
}

// The second rule as a buyer would put it, with no word of the scene.
pub proof fn nobody_buys_a_blocked_view(
  survey: Survey,
  sold: Finding,
  point: CourtPoint,
  part: Part,
) {
  require survey.findings.has(sold), sold.verdict == :clear, survey.plan.points.has(point)
  claim every item in survey.plan.items {
    if is_part_of(part, item) { not is_hidden_by(part, item.frame(), sold.seat, point) }
  } by {
    // An item's parts are in the scene, which a clear seat sees past.
    prove is_built(part, item.frame(), survey.plan)
    sees_past(part, item.frame(), survey.scene, sold.seat, point)
  }

  claim every other in survey.findings {
    if other.seat.id != sold.seat.id
        and other.verdict is not :unusable(_)
        and spectator_parts(other.seat, survey.plan.headwear).has(part) {
      not is_hidden_by(part, other.seat.frame, sold.seat, point)
    }
  } by {
    prove is_seated_in(part, other.seat.frame, other.seat, survey.plan.headwear)
    sees_past(part, other.seat.frame, survey.scene, sold.seat, point)
  }
}

// A barrier that a seat names is one of that stand's own, and the line to the point touches it.
pub proof fn no_barrier_is_wrongly_blamed(
  survey: Survey,
  finding: Finding,
  point: CourtPoint,
  stand: ItemId,
) {
  require survey.findings.has(finding)
  require finding.verdict is :restricted(named) | :unusable(:walled_off(named))
    and named.has(Blockage { point, by: :barrier(stand) })
  claim any item in survey.plan.items {
    item.id == stand and any part: Part {
      part.source == :barrier(stand)
        and is_part_of(part, item)
        and is_hidden_by(part, item.frame(), finding.seat, point)
    }
  }

  spec blockage = Blockage { point, by: :barrier(stand) }
  spec scene = if finding.verdict is :restricted(_) { survey.scene } else { survey.structures }
  prove blocks(blockage, finding.seat, scene)
  prove every body in scene {
    every group in body.groups {
      every part in group.parts { is_in_scene(part, body.frame, scene) }
    }
  }

  prove any part: Part, frame: Frame {
    part.source == :barrier(stand)
      and is_built(part, frame, survey.plan)
      and is_hidden_by(part, frame, finding.seat, point)
  }
}

pub proof fn nobody_is_trapped(survey: Survey, finding: Finding) {
  require survey.findings.has(finding)

  spec (seat, plan) = (finding.seat.id, survey.plan)
  spec is_sold = finding.verdict is not :unusable(_)
  claim if plan.requires_way_out and is_sold { has_way_out(seat, plan) }
  claim if finding.verdict == :unusable(:no_way_out) {
    plan.requires_way_out and not has_way_out(seat, plan)
  }

  // As a steward would put it: near every seat on sale, its own stand has a gangway that's open.
  claim if plan.requires_way_out and is_sold {
    any item in plan.items {
      item.id == seat.stand and item.shape is :stand(stand) and any gangway in 1..=stand.gangways {
        is_open(gangway, item, plan) and -14 < seat.number - seats_before(stand, gangway) <= 14
      }
    }
  }
}

proof fn sees_past(part: Part, frame: Frame, scene: [Body], seat: Seat, point: CourtPoint) {
  require is_in_scene(part, frame, scene), part.source != :spectator(seat.id)
  require not blocks(Blockage { point, by: part.source }, seat, scene)
  claim not is_hidden_by(part, frame, seat, point)
}

fn without_faults(seats: [Seat], faults: [Fault?]) -> List<Seat> {
  proved require faults.size == seats.size
  claim every at, seat in seats { faults[at] is not none or result.has(seat) }
  claim every seat in result {
    any at in 0..seats.size { seats[at] == seat and faults[at] is none }
  }

  var usable = List<Seat>()
  for at, seat in seats {
    if faults[at] is none { usable.push(seat) }
  }

  usable
}

pub fn Survey.finding(self, id: SeatId) -> Finding? {
  claim if result is some(found) { found.seat.id == id and @findings.has(found) }
  claim (result is none) == not @plan.items.any(item => has_seat(item, id))

  @findings.first_where(finding => finding.seat.id == id)
}

// "Only what I can move" is no part of the arena, so flipping it changes no seat's status.
pub proof fn one_arena_gives_one_status(one: Survey, other: Survey, was: Finding, now: Finding) {
  require is_same_arena(one.plan, other.plan)
  require one.findings.has(was), other.findings.has(now), was.seat.id == now.seat.id
  claim (was.verdict is :clear) == (now.verdict is :clear)
  claim (was.verdict is :unusable(_)) == (now.verdict is :unusable(_))

  same_seats_are_usable(one, other, was, now)
  clear_stays_clear(one, other, was, now)
  clear_stays_clear(other, one, now, was)
}

proof fn clear_stays_clear(one: Survey, other: Survey, was: Finding, now: Finding) {
  require is_same_arena(one.plan, other.plan)
  require one.findings.has(was), other.findings.has(now), was.seat == now.seat
  claim not (was.verdict is :clear and now.verdict is :restricted(_))

  if was.verdict is :clear and now.verdict is :restricted(named) {
    spec first = named[0]
    prove one.plan.points.has(first.point) and blocks(first, was.seat, other.scene)
    prove is_honest(was, one.plan, one.structures, one.scene)
    same_crowd(one, other)
    same_crowd(other, one)
    same_parts_block_alike(one.scene, other.scene, was.seat)
  }
}

proof fn same_seats_are_usable(one: Survey, other: Survey, was: Finding, now: Finding) {
  require is_same_arena(one.plan, other.plan)
  require one.findings.has(was), other.findings.has(now), was.seat.id == now.seat.id
  claim was.seat == now.seat
  claim (was.verdict is :unusable(_)) == (now.verdict is :unusable(_))

  same_parts_block_alike(one.structures, other.structures, was.seat)
  if was.verdict is :unusable(fault) {
    fault_carries_over(fault, was.seat, one.plan, one.structures, other.plan, other.structures)
  }

  if now.verdict is :unusable(fault) {
    fault_carries_over(fault, was.seat, other.plan, other.structures, one.plan, one.structures)
  }
}

proof fn same_crowd(one: Survey, other: Survey) {
  require is_same_arena(one.plan, other.plan)
  claim every part: Part, frame: Frame {
    if is_in_scene(part, frame, one.scene) { is_in_scene(part, frame, other.scene) }
  }

  prove every was in one.findings { other.findings.count(now => now.seat.id == was.seat.id) == 1 }
  prove every was in one.findings {
    every now in other.findings {
      if was.seat.id == now.seat.id {
        was.seat == now.seat and (was.verdict is :unusable(_)) == (now.verdict is :unusable(_))
      }
    }
  } by {
    if was.seat.id == now.seat.id { same_seats_are_usable(one, other, was, now) }
  }
}
