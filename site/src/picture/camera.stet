// Perspective. Lengths are in centimetres and angles in radians.
import math { pi, tau }
import ../rules/geometry { Point }

pub data Vector { x: F64, y: F64, z: F64 }

pub fn vector(point: Point) -> Vector {
  Vector { x: F64(point.x), y: F64(point.y), z: F64(point.z) }
}

pub fn Vector.plus(self, other: Vector) -> Vector {
  Vector { x: @x + other.x, y: @y + other.y, z: @z + other.z }
}

pub fn Vector.minus(self, other: Vector) -> Vector {
  Vector { x: @x - other.x, y: @y - other.y, z: @z - other.z }
}

pub fn Vector.times(self, factor: F64) -> Vector {
  Vector { x: @x * factor, y: @y * factor, z: @z * factor }
}

pub fn Vector.dot(self, other: Vector) -> F64 { @x * other.x + @y * other.y + @z * other.z }
pub fn Vector.length(self) -> F64 { @dot(self).sqrt() }

pub fn Vector.cross(self, other: Vector) -> Vector {
  Vector {
    x: @y * other.z - @z * other.y,
    y: @z * other.x - @x * other.z,
    z: @x * other.y - @y * other.x,
  }
}

// `yaw` is clockwise from north, and `pitch` is up from level.
pub data Direction { yaw: F64 = 0.0, pitch: F64 = 0.0 }

pub fn Vector.direction(self) -> Direction {
  Direction { yaw: @x.atan2(@y), pitch: @z.atan2(@x.hypot(@y)) }
}

// Nothing nearer to the camera than this is drawn. Eyes that are outside a box are at least a
// thousandth of a centimetre from it, so this cuts no hole in one, even at the widest lens's edge.
pub const nearest_depth = 0.0001

// `spread` is half the picture's width, at a distance of 1.
pub type Camera {
  pub readonly eye: Vector,
  pub readonly direction: Direction,
  pub readonly spread: F64,
  right: Vector,
  up: Vector,
  ahead: Vector,
}

pub fn Camera.new(eye: Vector, direction: Direction, spread: F64) -> Camera {
  (yaw, pitch) = (direction.yaw, direction.pitch)
  ahead = Vector { x: yaw.sin() * pitch.cos(), y: yaw.cos() * pitch.cos(), z: pitch.sin() }
  right = Vector { x: yaw.cos(), y: -yaw.sin(), z: 0.0 }
  Camera { eye, direction, spread, right, up: right.cross(ahead), ahead }
}

// How far a point is to the camera's right, above it and ahead of it.
pub fn Camera.relative(self, point: Vector) -> Vector {
  offset = point.minus(@eye)
  Vector { x: offset.dot(@right), y: offset.dot(@up), z: offset.dot(@ahead) }
}

// Where a point is in a picture of this size, from the top left. It's none behind the camera.
pub fn Camera.project(self, point: Vector, width: F64, height: F64) -> (F64, F64)? {
  seen = @relative(point)
  if seen.z < nearest_depth { return none }
  scale = width / 2.0 / @spread / seen.z
  (width / 2.0 + seen.x * scale, height / 2.0 - seen.y * scale)
}

// Undoes `project`: a step of 1 cm from the eye, toward whatever is at this place in the picture.
pub fn Camera.step_toward(self, x: F64, y: F64, width: F64, height: F64) -> Vector {
  ray = @ahead.times(width / 2.0 / @spread)
    .plus(@right.times(x - width / 2.0))
    .plus(@up.times(height / 2.0 - y))
  ray.times(1.0 / ray.length())
}

// A camera that takes in all the targets, as far as a wide lens can. `shape` is width over height.
pub fn framing(eye: Vector, targets: [Vector], shape: F64) -> Camera {
  inward = eye.times(-1.0).direction().yaw
  directions = targets.map(target => target.minus(eye).direction())
  yaw = inward + middle_of(directions.map(it => shortest_turn(it.yaw - inward)))
  trial = Camera(eye, Direction { yaw, pitch: middle_of(directions.map(it => it.pitch)) }, 1.0)
  var spread = 0.6
  for target in targets {
    seen = trial.relative(target)
    spread =
      max(spread, 1.15 * max(seen.x.abs(), seen.y.abs() * shape) / max(seen.z, nearest_depth))
  }

  Camera(eye, trial.direction, min(spread, 2.2))
}

fn shortest_turn(angle: F64) -> F64 { angle - tau * (angle / tau).round() }

fn middle_of(angles: [F64]) -> F64 {
  var least = pi, most = -pi
  for angle in angles { (least, most) = (min(least, angle), max(most, angle)) }
  (least + most) / 2.0
}

pub fn Camera.turned(self, turn: Direction) -> Camera {
  pitch = (@direction.pitch + turn.pitch).clamp(-1.3, 1.3)
  Camera(@eye, Direction { yaw: @direction.yaw + turn.yaw, pitch }, @spread)
}

// A camera that looks this way at the middle of the court.
pub fn orbiting(direction: Direction, distance: F64) -> Camera {
  ahead = Camera(Vector { x: 0.0, y: 0.0, z: 0.0 }, direction, 1.0).ahead
  Camera(ahead.times(-distance), direction, 0.4)
}
