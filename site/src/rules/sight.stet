// What stands between a seat and the court.
import ./court { CourtPoint }
import ./frame { Frame }
import ./geometry { Line }
import ./scene { Body, Part, Source, is_in_scene, is_in_the_way, sources_on }
import ./seating { Seat }

// One thing that hides one point.
pub data Blockage { point: CourtPoint, by: Source }

// This is what it means to block a view: to touch the line from the seat's eyes to the point.
// Nobody is in their own way.
pub spec fn blocks(blockage: Blockage, seat: Seat, scene: [Body]) -> Bool {
  blockage.by != :spectator(seat.id)
    and seat.eye() returns _
    and is_in_the_way(blockage.by, scene, Line { from: seat.eye(), to: blockage.point.position() })
}

// All that the list names is really in the way of one of the points, and it leaves nothing out.
pub spec fn names_all(named: [Blockage], seat: Seat, scene: [Body], points: [CourtPoint]) -> Bool {
  every blockage: Blockage {
    named.has(blockage) == (points.has(blockage.point) and blocks(blockage, seat, scene))
  }
}

// Everything that hides any of these points from the seat.
pub fn blockages_of(seat: Seat, scene: [Body], points: [CourtPoint]) -> List<Blockage> {
  claim every blockage: Blockage {
    result.has(blockage) == (points.has(blockage.point) and blocks(blockage, seat, scene))
  }

  eye = seat.eye()
  var found = List<Blockage>()
  for point in points {
    sources = sources_on(scene, Line { from: eye, to: point.position() })
    spec before = found
    for done, source in sources {
      invariant every blockage: Blockage {
        found.has(blockage)
          == (before.has(blockage)
            or (blockage.point == point
              and blockage.by != :spectator(seat.id)
              and sources[..done].has(blockage.by)))
      }

      if source != :spectator(seat.id) { found.push(Blockage { point, by: source }) }
    }
  }

  found
}

pub fn is_hidden(point: CourtPoint, blockages: [Blockage]) -> Bool {
  blockages.any(blockage => blockage.point == point)
}

pub proof fn same_parts_block_alike(one: [Body], other: [Body], seat: Seat) {
  require every part: Part, frame: Frame {
    is_in_scene(part, frame, one) == is_in_scene(part, frame, other)
  }

  claim every blockage: Blockage { blocks(blockage, seat, one) == blocks(blockage, seat, other) }

  prove every body in one {
    every group in body.groups {
      every part in group.parts { is_in_scene(part, body.frame, one) }
    }
  }

  prove every body in other {
    every group in body.groups {
      every part in group.parts { is_in_scene(part, body.frame, other) }
    }
  }
}
