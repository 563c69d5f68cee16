// Paints boxes, lit by the sun.
import ../rules/frame { Frame, steps_per_cm }
import ../rules/geometry { Box }
import ./camera { Vector, nearest_depth }
import ./raster { Color, Raster, rgb }

// This points at the sun, which is high in the south-east.
const sun = Vector { x: 0.42, y: -0.3, z: 0.86 }

// A box on the site, as one corner and the three edges that leave it.
pub data Block { corner: Vector, right: Vector, ahead: Vector, up: Vector }

fn on_site(frame: Frame, right: Int, ahead: Int, up: Int) -> Vector {
  (x, y) = frame.site_position(right, ahead)
  Vector { x, y, z: F64(up) / F64(steps_per_cm) }
}

pub fn block_of(frame: Frame, box: Box) -> Block {
  (low, high) = (box.low, box.high)
  corner = on_site(frame, low.x, low.y, low.z)
  Block {
    corner,
    right: on_site(frame, high.x, low.y, low.z).minus(corner),
    ahead: on_site(frame, low.x, high.y, low.z).minus(corner),
    up: on_site(frame, low.x, low.y, high.z).minus(corner),
  }
}

pub fn Block.may_show(self, raster: Raster) -> Bool {
  half = @right.plus(@ahead).plus(@up).times(0.5)
  raster.may_show(@corner.plus(half), half.length())
}

pub fn Block.distance_to(self, point: Vector) -> F64 {
  var rest = point.minus(@corner)
  for edge in [@right, @ahead, @up] {
    rest = rest.minus(edge.times((rest.dot(edge) / edge.dot(edge)).clamp(0.0, 1.0)))
  }

  rest.length()
}

// A block includes its faces, as it does for the survey.
pub fn Block.holds(self, point: Vector) -> Bool {
  offset = point.minus(@corner)
  [@right, @ahead, @up].all(edge => {
    slack = nearest_depth * edge.length()
    -slack < offset.dot(edge) < edge.dot(edge) + slack
  })
}

// Seen from outside, `first` is to the right and `second` is up.
pub data Face { corner: Vector, first: Vector, second: Vector }

fn Face.outward(self) -> Vector { @first.cross(@second) }

pub fn Face.corners(self) -> List<Vector> {
  [@corner, @corner.plus(@first), @corner.plus(@first).plus(@second), @corner.plus(@second)]
}

pub fn Block.front(self) -> Face {
  Face { corner: @corner.plus(@ahead).plus(@right), first: @right.times(-1.0), second: @up }
}

fn Block.faces(self) -> List<Face> {
  [
    @front(),
    Face { corner: @corner, first: @right, second: @up },
    Face { corner: @corner, first: @up, second: @ahead },
    Face { corner: @corner.plus(@right), first: @ahead, second: @up },
    Face { corner: @corner, first: @ahead, second: @right },
    Face { corner: @corner.plus(@up), first: @right, second: @ahead },
  ]
}

pub fn paint_block(edit raster: Raster, block: Block, color: Color) {
  for face in block.faces() {
    outward = face.outward()
    if outward.dot(raster.camera.eye.minus(face.corner)) <= 0.0 { continue }
    light = outward.dot(sun) / outward.length()
    raster.fill(face.corners(), color.mixed(rgb(0x1d2a45), 0.2 * (0.86 - light)), :solid)
  }
}

pub fn paint_shadow(edit raster: Raster, block: Block, color: Color) {
  for face in block.faces() {
    if face.outward().dot(sun) <= 0.0 { continue }
    raster.fill(face.corners().map(it => it.minus(sun.times(it.z / sun.z))), color, :ground)
  }
}
