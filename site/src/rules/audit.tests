// Judges a survey by brute force, with the reference's boxes. The rules round their angles and the
// reference doesn't, so each question is asked twice, with everything a centimetre or two thinner
// and then that much fatter. The survey's answer has to lie between those two. No height is
// rounded, so heights get no such allowance.
import ./closures { Closure }
import ./item { Item, ItemId }
import ./plan { Plan }
import ./reference {
  Pose, Sitter, Slab, Spot, barriers_of, drift, gangway_rooms, kept_by, pose_of, rounding,
  sitters_of, slab, slabs_of, spot_of, stretches_of,
}
import ./scene { Source }
import ./seating { SeatId }
import ./sight { Blockage }
import ./survey { Survey, Verdict }

table Lean | sign: F64 {
  thinner  | -1.0
  fatter   | 1.0
}

data Block { pose: Pose, slab: Slab, drift: F64 }

fn block(pose: Pose, slab: Slab) -> Block {
  reach = drift(slab.right.abs() + slab.width / 2.0, slab.ahead.abs() + slab.depth / 2.0)
  Block { pose, slab, drift: reach }
}

const site = Pose { x: 0.0, y: 0.0, east: 0.0, north: 1.0 }
const zone = block(site, slab((0.0, 0.0), (2600, 1800), 0, 9999))

// Where the spot is from the block's middle, to its right, ahead of it and above it.
fn Block.offset(self, spot: Spot) -> Spot {
  (east, north) = (spot.x - @pose.x, spot.y - @pose.y)
  Spot {
    x: east * @pose.north - north * @pose.east - @slab.right,
    y: east * @pose.east + north * @pose.north - @slab.ahead,
    z: spot.z - (@slab.bottom + @slab.top) / 2.0,
  }
}

// Half of its size each way, with `allowance` for the error in whatever it's compared with.
fn Block.half(self, lean: Lean, allowance: F64) -> Spot {
  margin = lean.sign * (@drift + allowance)
  z = (@slab.top - @slab.bottom) / 2.0 + lean.sign * 1e-6
  Spot { x: @slab.width / 2.0 + margin, y: @slab.depth / 2.0 + margin, z }
}

// The rules clip a line to a box. This looks for a plane between the two, of which six will do.
fn Block.is_crossed(self, from: Spot, to: Spot, lean: Lean, allowance: F64) -> Bool {
  (a, b, half) = (@offset(from), @offset(to), @half(lean, allowance))
  middle = Spot { x: (a.x + b.x) / 2.0, y: (a.y + b.y) / 2.0, z: (a.z + b.z) / 2.0 }
  run = Spot { x: (b.x - a.x) / 2.0, y: (b.y - a.y) / 2.0, z: (b.z - a.z) / 2.0 }
  (x, y, z) = (run.x.abs(), run.y.abs(), run.z.abs())
  half.x > 0.0
    and half.y > 0.0
    and half.z > 0.0
    and middle.x.abs() <= half.x + x
    and middle.y.abs() <= half.y + y
    and middle.z.abs() <= half.z + z
    and (middle.x * run.y - middle.y * run.x).abs() <= half.x * y + half.y * x
    and (middle.y * run.z - middle.z * run.y).abs() <= half.y * z + half.z * y
    and (middle.z * run.x - middle.x * run.z).abs() <= half.z * x + half.x * z
}

fn Block.corners(self, lean: Lean, z: F64) -> List<Spot> {
  half = @half(lean, rounding)
  [(1.0, 1.0), (1.0, -1.0), (-1.0, -1.0), (-1.0, 1.0)].map(
    ((x, y)) => @pose.spot(@slab.right + x * half.x, @slab.ahead + y * half.y, z)
  )
}

// Two blocks share some room if, at a height that they both have, an edge of one is in the other.
fn Block.shares_room(self, other: Block, lean: Lean) -> Bool {
  (bottom, top) = (max(@slab.bottom, other.slab.bottom), min(@slab.top, other.slab.top))
  bottom < top and [(self, other), (other, self)].any(((first, second)) => {
    corners = first.corners(lean, (bottom + top) / 2.0)
    [0, 1, 2, 3].any(at => second.is_crossed(corners[at], corners[(at + 1) % 4], lean, rounding))
  })
}

// The chosen points that each of these things hides from the sitter.
fn hidden(sitter: Sitter, plan: Plan, things: [(Source, Block)], lean: Lean) -> List<Blockage> {
  (eye, allowance) = (sitter.eye(), drift(sitter.right, sitter.back) + rounding)
  var found = List<Blockage>()
  for point in plan.points {
    spot = spot_of(point)
    for (by, thing) in things {
      if thing.is_crossed(eye, spot, lean, allowance) and by != :spectator(sitter.id) {
        found.push(Blockage { point, by })
      }
    }
  }

  found
}

// How many questions were asked, and how many were too close to call.
pub data Score { asked: Int = 0, close: Int = 0 }

fn Score.check(edit self, surely: Bool, said: Bool, maybe: Bool) {
  expect said or not surely
  expect maybe or not said
  @asked += 1
  if surely != maybe { @close += 1 }
}

fn Score.check_list<T: Equal + Copy>(edit self, surely: [T], said: [T], maybe: [T]) {
  expect surely.filter(it => not said.has(it)) == []
  expect said.filter(it => not maybe.has(it)) == []
  @asked += 1
  if surely.is_empty() != maybe.is_empty() { @close += 1 }
}

data Arena { plan: Plan, kept: List<(ItemId, Block)>, built: List<(Source, Block)> }

fn arena_of(plan: Plan) -> Arena {
  var arena = Arena { plan, kept: [], built: [] }
  for item in plan.items {
    pose = pose_of(item)
    for it in kept_by(item.shape) { arena.kept.push((item.id, block(pose, it))) }
    for it in slabs_of(item.shape) { arena.built.push((:item(item.id), block(pose, it))) }
    for it in barriers_of(item.shape) { arena.built.push((:barrier(item.id), block(pose, it))) }
  }

  arena.built.push((:net_post(:north), block(site, slab((0.0, 490.0), (12, 12), 0, 255))))
  arena.built.push((:net_post(:south), block(site, slab((0.0, -490.0), (12, 12), 0, 255))))
  arena
}

fn Arena.is_off_site(self, room: Block, lean: Lean) -> Bool {
  room.corners(lean, 0.0).any(
    it => it.x.abs() > F64(@plan.site.length) * 50.0 or it.y.abs() > F64(@plan.site.width) * 50.0
  )
}

fn Arena.intruders(self, stand: ItemId, room: Block, lean: Lean) -> List<ItemId> {
  @kept.filter(((id, kept)) => id != stand and room.shares_room(kept, lean)).map(it => it.0)
}

// What's in the room of each of the item's gangways.
fn Arena.in_gangways(self, item: Item, lean: Lean) -> List<List<ItemId>> {
  gangway_rooms(item.shape)
    .map(rooms => rooms.flat_map(room => @intruders(item.id, block(pose_of(item), room), lean)))
}

// Whether a step ahead would take the sitter's eyes further from the middle of the court.
fn faces_away(sitter: Sitter, lean: Lean) -> Bool {
  (eye, pose) = (sitter.eye(), sitter.pose)
  eye.x * pose.east + eye.y * pose.north + lean.sign * drift(pose.x, pose.y) > 0.0
}

fn Arena.hides_most(self, blockages: [Blockage]) -> Bool {
  seen = @plan.points.count(point => blockages.all(it => it.point != point))
  seen < @plan.points.size - seen
}

// Walks out of each open gangway both ways along every row, and gives the seats that are reached.
fn Arena.reachable(self, item: Item, lean: Lean) -> List<SeatId> {
  :stand(stand) = item.shape else return []
  in_gangways = @in_gangways(item, lean)
  var reached = List<SeatId>()
  for row in sitters_of(item).chunks(stand.row_length) {
    var blocks = List<List<Sitter>>(), from = 0
    for stretch in stretches_of(stand) {
      :block(seats) = stretch else continue
      blocks.push(row[from..from + seats])
      from += seats
    }

    for at, intruders in in_gangways {
      if not intruders.is_empty() { continue }
      for walk in [blocks[at].reversed(), blocks[at + 1]] {
        for passed, sitter in walk {
          room = block(sitter.pose, sitter.room())
          if passed == 14 or not @intruders(item.id, room, lean).is_empty() { break }
          reached.push(sitter.id)
        }
      }
    }
  }

  reached
}

fn Arena.trapped(self, lean: Lean) -> Set<SeatId> {
  if not @plan.requires_way_out { return Set() }
  reached = Set.of(@plan.items.flat_map(item => @reachable(item, lean)))
  Set.of(@plan.items.flat_map(sitters_of).map(it => it.id).filter(id => not reached.has(id)))
}

// The reasons for a seat to be unusable are tried in the order that README.md lists them.
fn Score.check_seat(
  edit self,
  sitter: Sitter,
  verdict: Verdict,
  arena: Arena,
  crowd: [(Source, Block)],
  is_trapped: (Bool, Bool),  // Surely, and maybe.
) {
  room = block(sitter.pose, sitter.room())
  is_off_site = verdict == :unusable(:off_site)
  @check(arena.is_off_site(room, :thinner), is_off_site, arena.is_off_site(room, :fatter))
  if is_off_site { return }

  is_in_zone = verdict == :unusable(:in_free_zone)
  @check(room.shares_room(zone, :thinner), is_in_zone, room.shares_room(zone, :fatter))
  if is_in_zone { return }

  intruders: List<ItemId> = if verdict is :unusable(:built_over(ids)) { ids } else { [] }
  @check_list(
    arena.intruders(sitter.id.stand, room, :thinner),
    intruders,
    arena.intruders(sitter.id.stand, room, :fatter),
  )
  if not intruders.is_empty() { return }

  is_facing_away = verdict == :unusable(:facing_away)
  @check(faces_away(sitter, :thinner), is_facing_away, faces_away(sitter, :fatter))
  if is_facing_away { return }

  surely = hidden(sitter, arena.plan, arena.built, :thinner)
  maybe = hidden(sitter, arena.plan, arena.built, :fatter)
  @check(arena.hides_most(surely), verdict is :unusable(:walled_off(_)), arena.hides_most(maybe))
  if verdict is :unusable(:walled_off(named)) { return @check_list(surely, named, maybe) }

  has_no_way_out = verdict == :unusable(:no_way_out)
  if arena.plan.requires_way_out or has_no_way_out {
    @check(is_trapped.0, has_no_way_out, is_trapped.1)
  }

  if has_no_way_out { return }

  named: List<Blockage> = if verdict is :restricted(blockages) { blockages } else { [] }
  expect (verdict == :clear) == named.is_empty()
  @check_list(
    surely + hidden(sitter, arena.plan, crowd, :thinner),
    named,
    maybe + hidden(sitter, arena.plan, crowd, :fatter),
  )
}

// Checks the verdict on one seat in every `stride`.
pub fn Score.check_survey(edit self, plan: Plan, survey: Survey, stride: Int = 1) {
  sitters = plan.items.flat_map(sitters_of)
  expect survey.findings.map(finding => finding.seat.id) == sitters.map(sitter => sitter.id)

  // A seat that's too close to call is filled or not as the survey chose.
  var crowd = List<(Source, Block)>()
  for at, sitter in sitters {
    if survey.findings[at].verdict is :unusable(_) { continue }
    for it in sitter.slabs(plan.headwear) {
      crowd.push((:spectator(sitter.id), block(sitter.pose, it)))
    }
  }

  arena = arena_of(plan)
  (surely, maybe) = (arena.trapped(:thinner), arena.trapped(:fatter))
  for at in 0..sitters.size by stride {
    is_trapped = (surely.has(sitters[at].id), maybe.has(sitters[at].id))
    @check_seat(sitters[at], survey.findings[at].verdict, arena, crowd, is_trapped)
  }
}

// Checks which items are said to reach into the free zone, however high they are.
pub fn Score.check_trespassers(edit self, plan: Plan, said: [Item]) {
  for item in plan.items {
    blocks = slabs_of(item.shape).map(it => block(pose_of(item), Slab { ..it, bottom: 0.0 }))
    is_watched = item.shape is not :chair(_)
    @check(
      is_watched and blocks.any(it => it.shares_room(zone, :thinner)),
      said.has(item),
      is_watched and blocks.any(it => it.shares_room(zone, :fatter)),
    )
  }
}

// Checks which gangways are said to be shut, and by what.
pub fn Score.check_closures(edit self, plan: Plan, said: [Closure]) {
  arena = arena_of(plan)
  for item in plan.items {
    (surely, maybe) = (arena.in_gangways(item, :thinner), arena.in_gangways(item, :fatter))
    for at in 0..surely.size {
      found = said.filter(closure => closure.stand == item.id and closure.gangway == at + 1)
      expect found.size <= 1
      @check_list(surely[at], found.flat_map(closure => closure.by), maybe[at])
    }
  }
}

// The rectangle of sand that an item stands on or over.
fn outline_of(item: Item) -> Block {
  var left = 0.0, right = 0.0, back = 0.0, front = 0.0
  for it in slabs_of(item.shape) {
    (left, right) = (min(left, it.right - it.width / 2.0), max(right, it.right + it.width / 2.0))
    (back, front) = (min(back, it.ahead - it.depth / 2.0), max(front, it.ahead + it.depth / 2.0))
  }

  block(pose_of(item), Slab {
    right: (left + right) / 2.0,
    ahead: (back + front) / 2.0,
    width: right - left,
    depth: front - back,
    bottom: 0.0,
    top: 1.0,
  })
}

// Checks that a new item fits in the plan, unless it wouldn't at any whole number of metres, square
// to the site, with the court in front of it. Returns whether it fits.
pub fn check_placing(plan: Plan, item: Item) -> Bool {
  net = block(site, slab((0.0, 0.0), (12, 992), 0, 255))
  taken = plan.items.map(outline_of) + [if item.shape is :chair(_) { net } else { zone }]
  arena = Arena { plan, kept: [], built: [] }
  outline = outline_of(item)
  if arena.has_room(outline, taken, :thinner) { return true }

  for east in -50..=50 {
    for north in -50..=50 {
      for facing in [0, 90, 180, 270] {
        pose = pose_of(Item { ..item, x: east * 100, y: north * 100, facing })
        if pose.x * pose.east + pose.y * pose.north > 0.5 { continue }
        has_room = arena.has_room(Block { ..outline, pose }, taken, :fatter)
        expect (east, north, facing, has_room) == (east, north, facing, false)
      }
    }
  }

  false
}

fn Arena.has_room(self, outline: Block, taken: [Block], lean: Lean) -> Bool {
  not @is_off_site(outline, lean) and not taken.any(other => outline.shares_room(other, lean))
}
