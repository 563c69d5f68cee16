// Everything that can be in the way of a view, as boxes. The boxes are bundled twice over, so that
// a search can pass by a whole stand or a whole row at once.
import ./court { Post }
import ./frame { Frame }
import ./geometry { Box, Line, contact_carries_outward, has_contact }
import ./item { ItemId }
import ./seating { SeatId }

// What a box is a part of.
pub type Source = item(ItemId) | barrier(stand: ItemId) | net_post(Post) | spectator(SeatId)

// This only decides how a box is painted. Nothing can be seen through.
pub type Material =
  | deck
  | gangway
  | bench
  | barrier
  | banner
  | steel
  | canvas
  | padding
  | shirt
  | uniform
  | head
  | cap
  | straw

pub data Part { source: Source, material: Material, box: Box }

// A part that doesn't yet say what it's a part of.
pub type Piece = (Material, Box)

pub fn parts_of(source: Source, pieces: [Piece]) -> List<Part> {
  claim every part: Part {
    result.has(part) == (part.source == source and pieces.has((part.material, part.box)))
  }

  pieces.map(((material, box)) => Part { source, material, box })
}

pub type Group { pub readonly parts: List<Part>, bounds: Box }
  claim every part in @parts { @bounds.contains(part.box) }

pub fn Group.new(take parts: List<Part>) -> Group {
  require not parts.is_empty()
  claim result.parts == old parts

  var bounds = parts[0].box
  for part in parts { bounds = bounds.joined(part.box) }

  Group { parts, bounds }
}

// The groups that share a frame, such as the rows of one stand.
pub type Body {
  pub readonly frame: Frame,
  pub readonly groups: List<Group>,
  pub readonly bounds: Box,
}
  claim every group in @groups { @bounds.contains(group.bounds) }

pub fn Body.new(frame: Frame, take groups: List<Group>) -> Body {
  require not groups.is_empty()
  claim result.frame == frame and result.groups == old groups

  var bounds = groups[0].bounds
  for group in groups { bounds = bounds.joined(group.bounds) }

  Body { frame, groups, bounds }
}

// Whether the scene has this part in this frame, however it's bundled.
pub spec fn is_in_scene(part: Part, frame: Frame, scene: [Body]) -> Bool {
  any body in scene { body.frame == frame and body.has(part) }
}

pub spec fn Body.has(self, part: Part) -> Bool {
  any group in @groups { group.parts.has(part) }
}

// This is what it means for something to be in the way: the line touches one of its boxes. Here
// and elsewhere, `returns _` leaves out a call that would overflow, which stops the survey anyway.
// Without it the proofs that use this are slow, and are lost at the smallest edit.
pub spec fn is_in_the_way(source: Source, scene: [Body], line: Line) -> Bool {
  any body in scene {
    body.frame.local_line(line) returns _ and body.meets(source, body.frame.local_line(line))
  }
}

pub spec fn Body.meets(self, source: Source, line: Line) -> Bool {
  any group in @groups { group.meets(source, line) }
}

pub spec fn Group.meets(self, source: Source, line: Line) -> Bool {
  any part in @parts { part.source == source and has_contact(line, part.box) }
}

fn Group.add_sources(self, line: Line, edit found: List<Source>) {
  claim every source: Source {
    found.has(source) == ((old found).has(source) or @meets(source, line))
  }

  if not line.touches(@bounds) {
    // This is why it's safe to skip the parts, and the same goes for the groups of a body.
    prove every part in @parts { not has_contact(line, part.box) } by {
      contact_carries_outward(line, part.box, @bounds)
    }

    return
  }

  for part in @parts {
    if line.touches(part.box) and not found.has(part.source) { found.push(part.source) }
  }
}

fn Body.add_sources(self, line: Line, edit found: List<Source>) {
  claim every source: Source {
    found.has(source) == ((old found).has(source) or @meets(source, line))
  }

  if not line.touches(@bounds) { return }

  for group in @groups { group.add_sources(line, edit found) }
}

// Everything that a line across the site touches.
pub fn sources_on(scene: [Body], line: Line) -> List<Source> {
  claim every source: Source { result.has(source) == is_in_the_way(source, scene, line) }

  var found = List<Source>()
  for body in scene { body.add_sources(body.frame.local_line(line), edit found) }

  found
}
