// Anything on the site can be turned, so each thing has a frame of its own, in which it's made of
// plain boxes.
//
// On the site, x runs east, y north and z up, in centimetres from the middle of the court. In a
// frame, x runs to the thing's right and y straight ahead of it, in thousandths of a centimetre.
import math { pi }
import ./geometry { Box, Line, Point }

pub const steps_per_cm = 1000

// Degrees clockwise from north.
pub type Bearing = Int where 0 <= it <= 359, "must be from 0 to 359"
pub type Offset = Int where -5000 <= it <= 5000, "must be within 50 m of the court's middle"
type Slope = Int where -steps_per_cm <= it <= steps_per_cm

pub type Frame {
  pub readonly x: Offset,
  pub readonly y: Offset,
  pub readonly cos: Slope,
  pub readonly sin: Slope,
}

fn slopes_at(facing: Int) -> (Slope, Slope) {
  angle = F64(facing) * pi / 180.0
  scale = F64(steps_per_cm)
  (nearest(angle.cos() * scale), nearest(angle.sin() * scale))
}

// The build works these out, so that making a frame takes no floats and a proof can follow it.
const slopes: List<(Slope, Slope)> = List.filled_by(360, slopes_at)

pub fn Frame.new(x: Offset, y: Offset, facing: Bearing) -> Frame {
  claim never panics

  (cos, sin) = slopes[facing]
  Frame { x, y, cos, sin }
}

pub const site_frame = Frame(0, 0, 0)

pub fn nearest(value: F64) -> Int { value.round().to_int() else panic("not a finite number") }

// This rounds nothing, so a straight line on the site is a straight line in the frame.
pub fn Frame.local_point(self, point: Point) -> Point {
  (east, north) = (point.x - @x, point.y - @y)
  Point { x: @cos * east - @sin * north, y: @sin * east + @cos * north, z: point.z * steps_per_cm }
}

pub fn Frame.local_line(self, line: Line) -> Line {
  Line { from: @local_point(line.from), to: @local_point(line.to) }
}

// Undoes `local_point`, and gives the centimetres east and north.
pub fn Frame.site_position(self, right: Int, ahead: Int) -> (F64, F64) {
  scale = F64(@cos * @cos + @sin * @sin)
  (
    F64(@x) + F64(@cos * right + @sin * ahead) / scale,
    F64(@y) + F64(@cos * ahead - @sin * right) / scale,
  )
}

// The nearest point on the site to one that's in the frame.
pub fn Frame.site_point(self, local: Point) -> Point {
  (x, y) = @site_position(local.x, local.y)
  Point { x: nearest(x), y: nearest(y), z: local.z / steps_per_cm }
}

// A point in a frame, given in centimetres.
pub fn point_cm(right: Int, ahead: Int, up: Int) -> Point {
  Point { x: right * steps_per_cm, y: ahead * steps_per_cm, z: up * steps_per_cm }
}

// A box in a frame, given by where it starts and ends each way, in centimetres.
pub fn box_cm(right: (Int, Int), ahead: (Int, Int), up: (Int, Int)) -> Box {
  Box { low: point_cm(right.0, ahead.0, up.0), high: point_cm(right.1, ahead.1, up.1) }
}

// From one side to the other of something that's centred on `middle`.
pub fn around(middle: Int, width: Int) -> (Int, Int) {
  (middle - width / 2, middle - width / 2 + width)
}

// A box together with the frame that it's in.
pub data Solid { frame: Frame, box: Box }

// The smallest box in another frame that holds the solid, to the nearest centimetre.
pub fn Solid.bounds_in(self, other: Frame) -> Box {
  (low, high) = (@box.low, @box.high)
  corners = [low, Point { ..low, x: high.x }, Point { ..high, x: low.x }, high]
  first = other.local_point(@frame.site_point(low))
  var bounds = Box { low: first, high: first }
  for corner in corners {
    point = other.local_point(@frame.site_point(corner))
    bounds = bounds.joined(Box { low: point, high: point })
  }

  bounds
}

// Two upright boxes are apart just when a face of one of them lies between the two.
pub fn Solid.overlaps(self, other: Solid) -> Bool {
  @bounds_in(other.frame).overlaps(other.box) and other.bounds_in(@frame).overlaps(@box)
}
