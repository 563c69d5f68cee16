// Paints an arena from the very boxes that its survey looked past.
import ../rules/frame { Frame, Solid, steps_per_cm }
import ../rules/geometry { Box }
import ../rules/plan { Plan }
import ../rules/scene { Body, Part, Source }
import ./beach { paint_beach, paint_lines, paint_net, shadow }
import ./blocks { block_of, paint_block, paint_shadow }
import ./lettering { paint_name }
import ./raster { Color, Raster, rgb }

pub data Styling {
  viewer: Source? = none,              // They're left out, since the camera is in their head.
  marked: Map<Source, Color> = Map(),  // These are tinted.
  extras: List<(Solid, Color)> = [],   // These are painted too, though they aren't in the scene.
}

pub fn paint_arena(edit raster: Raster, plan: Plan, scene: [Body], styling: Styling) {
  paint_beach(edit raster, plan.site)
  for body in scene { paint_shadows(edit raster, body) }
  paint_lines(edit raster)
  for body in scene {
    if not block_of(body.frame, body.bounds).may_show(raster) { continue }
    for group in body.groups {
      for part in group.parts { paint_part(edit raster, part, body.frame, plan, styling) }
    }
  }

  for (solid, color) in styling.extras {
    paint_block(edit raster, block_of(solid.frame, solid.box), color)
  }

  paint_net(edit raster)
}

// The crowd's shadows would fall on the stands and not on the sand, so it has none.
fn paint_shadows(edit raster: Raster, body: Body) {
  for group in body.groups {
    for part in group.parts {
      if part.source is :spectator(_) { return }
      paint_shadow(edit raster, block_of(body.frame, part.box), shadow)
    }
  }
}

fn paint_part(edit raster: Raster, part: Part, frame: Frame, plan: Plan, styling: Styling) {
  block = block_of(frame, part.box)
  if not block.may_show(raster) or styling.viewer == part.source { return }
  mark = styling.marked.get(part.source)
  color = tinted(color_of(part), mark)

  // The model's camera sees out of whatever it's in, but a spectator doesn't.
  if styling.viewer is not none and block.holds(raster.camera.eye) { return raster.cover(color) }
  if part.material == :head {
    return paint_head(edit raster, part.box, frame, color, tinted(pick(hair, part.source, 5), mark))
  }

  paint_block(edit raster, block, color)
  if part.material == :banner and part.source is :item(id) and plan.item(id) is some(item) {
    paint_name(edit raster, block.front(), item.name, rgb(0xffffff))
  }
}

fn tinted(color: Color, mark: Color?) -> Color { color.mixed(mark else color, 0.85) }

// The face, the top of the hair and the back of the hair fill the head's box between them.
fn paint_head(edit raster: Raster, head: Box, frame: Frame, face_color: Color, hair_color: Color) {
  var face = head, top = head, back = head, neck = head
  face.low.y += 8 * steps_per_cm
  face.high.z -= 6 * steps_per_cm
  neck.high.y = face.low.y
  neck.high.z = head.low.z + 5 * steps_per_cm
  (back.high.y, back.low.z, back.high.z) = (face.low.y, neck.high.z, face.high.z)
  top.low.z = face.high.z
  for box in [face, neck] { paint_block(edit raster, block_of(frame, box), face_color) }
  for box in [top, back] { paint_block(edit raster, block_of(frame, box), hair_color) }
}

// None of these is orange, which is kept for marking what's in the way.
const shirts = [
  0xf8f9fa, 0x74c0fc, 0x63d9c0, 0xf7a8c4, 0x4c6ef5, 0xf1f3f5, 0xb197fc, 0x2b8a9e, 0xa9e34b,
]

const skin = [0xf2cdae, 0xdcab84, 0xb5805a, 0x7d5238, 0xedc09a]
const hair = [0x30261f, 0x5c3f28, 0x1f1d20, 0xc9a860, 0x77502f, 0xb9b6b2]
const banners = [0x1971c2, 0x0c8599, 0x9c36b5, 0x2f9e44, 0x364fc7, 0xc2255c]

// The same thing always gets the same colour. `salt` keeps one choice from following another.
fn pick(colors: [Int], source: Source, salt: Int) -> Color {
  number = match source {
    :spectator(seat) => (seat.stand * 7919 + seat.row * 613 + seat.number * 89 + salt).pow(2) % 1009
    :item(id) | :barrier(id) => id
    :net_post(_) => 0
  }

  rgb(colors[number % colors.size])
}

fn color_of(part: Part) -> Color {
  match part.material {
    :deck => rgb(0xd9dee4)
    :gangway => rgb(0xfff3a3)
    :bench => rgb(0x5c9fc4)
    :barrier => rgb(0x46586b)
    :banner => pick(banners, part.source, 0)
    :steel => rgb(0x5b6570)
    :canvas => rgb(0x8a6df0)
    :padding => rgb(0x1c5fb0)
    :shirt => pick(shirts, part.source, 1)
    :uniform => rgb(0xffffff)
    :head => pick(skin, part.source, 2)
    :cap => pick(shirts, part.source, 3)
    :straw => rgb(0xe9d8a0)
  }
}
