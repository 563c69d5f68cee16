// Paints flat shapes in perspective. Each pixel remembers how near its paint is, so the nearest
// thing always shows, even where two things run through each other.
import ./camera { Camera, Vector, nearest_depth }

pub data Color { red: F64, green: F64, blue: F64 }

pub fn rgb(hex: Int) -> Color {
  Color { red: F64((hex >> 16) & 255), green: F64((hex >> 8) & 255), blue: F64(hex & 255) }
}

// `share` is how much of the other colour there is, from 0 to 1.
pub fn Color.mixed(self, other: Color, share: F64) -> Color {
  Color {
    red: @red + (other.red - @red) * share,
    green: @green + (other.green - @green) * share,
    blue: @blue + (other.blue - @blue) * share,
  }
}

// `ground` goes over whatever is there, and behind all that follows. `gauze` can be seen through.
pub type Paint = ground | solid | gauze

pub type Side = Int where 1 <= it <= 4096

pub type Raster {
  pub readonly camera: Camera,
  pub readonly width: Side,
  pub readonly height: Side,
  pub readonly pixels: List<u8>,  // Red, green, blue and alpha, a row at a time from the top.
  nearness: List<F32>,            // One over the depth, which changes evenly across a flat shape.
}

pub fn Raster.new(camera: Camera, width: Side, height: Side) -> Raster {
  pixels = List.filled(width * height * 4, u8(255))
  Raster { camera, width, height, pixels, nearness: List.filled(width * height, F32(0.0)) }
}

// The pixels that something 1 cm wide covers when it's 1 cm away.
pub fn Raster.focal_length(self) -> F64 { F64(@width) / 2.0 / @camera.spread }

// Colours each row by how far above level it looks, in radians.
pub fn Raster.fill_backdrop(edit self, color_at: fn(F64) -> Color) {
  for y in 0..@height {
    above_middle = (F64(@height) / 2.0 - F64(y) - 0.5) / @focal_length()
    @paint_run(y * @width, @width, color_at(@camera.direction.pitch + above_middle.atan()))
  }
}

// Paints the whole picture, in front of all else.
pub fn Raster.cover(edit self, color: Color) {
  @paint_nearer(0, @width * @height, color, F64.infinity(), 0.0)
}

// Whether any part of a ball could be in the picture, which is never taller than it's wide.
pub fn Raster.may_show(self, middle: Vector, radius: F64) -> Bool {
  (seen, spread) = (@camera.relative(middle), @camera.spread)
  limit = seen.z * spread + radius * (1.0 + spread)
  seen.z > -radius and seen.x.abs() < limit and seen.y.abs() < limit
}

// The corners go in order round a flat shape that has no dents.
pub fn Raster.fill(edit self, corners: [Vector], color: Color, paint: Paint) {
  seen = corners.map(corner => @camera.relative(corner))
  normal = seen[1].minus(seen[0]).cross(seen[2].minus(seen[0]))
  distance = normal.dot(seen[0])
  if distance.abs() < 1e-6 { return }

  (focal, middle_x, middle_y) = (@focal_length(), F64(@width) / 2.0, F64(@height) / 2.0)
  outline = in_front(seen)
    .map(it => Spot { x: middle_x + focal * it.x / it.z, y: middle_y - focal * it.y / it.z })
  var top = F64(@height), bottom = 0.0
  for spot in outline { (top, bottom) = (min(top, spot.y), max(bottom, spot.y)) }

  step = normal.x / focal / distance
  for y in pixel(top, @height)..pixel(bottom, @height) {
    level = F64(y) + 0.5
    (left, right) = crossing(outline, level)
    (start, end) = (pixel(left, @width), pixel(right, @width))
    if start >= end { continue }
    nearness = (normal.z + normal.y * (middle_y - level) / focal) / distance
      + step * (F64(start) + 0.5 - middle_x)
    match paint {
      :ground => @paint_run(y * @width + start, end - start, color)
      :solid => @paint_nearer(y * @width + start, end - start, color, nearness, step)
      :gauze => @tint_nearer(y * @width + start, end - start, color, nearness, step)
    }
  }
}

data Spot { x: F64, y: F64 }

// The first pixel whose middle is past this position.
fn pixel(position: F64, limit: Side) -> Int { position.round().to_int_clamped(0, limit) }

// Cuts off the part of a shape that's behind the camera.
fn in_front(corners: [Vector]) -> List<Vector> {
  var kept = List<Vector>()
  for at, corner in corners {
    next = corners[(at + 1) % corners.size]
    if corner.z >= nearest_depth { kept.push(corner) }
    if (corner.z >= nearest_depth) != (next.z >= nearest_depth) {
      kept.push(
        corner.plus(next.minus(corner).times((nearest_depth - corner.z) / (next.z - corner.z)))
      )
    }
  }

  kept
}

// Where a level line enters and leaves an outline.
fn crossing(outline: [Spot], level: F64) -> (F64, F64) {
  var left = 1e30, right = -1e30
  for at, from in outline {
    to = outline[(at + 1) % outline.size]
    if (from.y <= level) == (to.y <= level) { continue }
    x = from.x + (to.x - from.x) * (level - from.y) / (to.y - from.y)
    (left, right) = (min(left, x), max(right, x))
  }

  (left, right)
}

fn byte(level: F64) -> u8 { u8(level.to_int_clamped(0, 255)) }

fn Raster.paint_run(edit self, start: Int, count: Int, color: Color) {
  (red, green, blue) = (byte(color.red), byte(color.green), byte(color.blue))
  for at in start..start + count { @set(at, red, green, blue) }
}

fn Raster.paint_nearer(edit self, start: Int, count: Int, color: Color, first: F64, step: F64) {
  (red, green, blue) = (byte(color.red), byte(color.green), byte(color.blue))
  var nearness = first
  for at in start..start + count {
    if nearness > F64(@nearness[at]) {
      @nearness[at] = F32(nearness)
      @set(at, red, green, blue)
    }

    nearness += step
  }
}

fn Raster.tint_nearer(edit self, start: Int, count: Int, color: Color, first: F64, step: F64) {
  for at in start..start + count {
    if first + step * F64(at - start) <= F64(@nearness[at]) { continue }
    tinted = @color_at(at % @width, at / @width).mixed(color, 0.35)
    @set(at, byte(tinted.red), byte(tinted.green), byte(tinted.blue))
  }
}

fn Raster.set(edit self, at: Int, red: u8, green: u8, blue: u8) {
  @pixels[at * 4] = red
  @pixels[at * 4 + 1] = green
  @pixels[at * 4 + 2] = blue
}

pub fn Raster.color_at(self, x: Int, y: Int) -> Color {
  at = (y * @width + x) * 4
  Color { red: F64(@pixels[at]), green: F64(@pixels[at + 1]), blue: F64(@pixels[at + 2]) }
}

// How far ahead of the camera the solid thing at this pixel is. It's none for sky and ground.
pub fn Raster.depth_at(self, x: Int, y: Int) -> F64? {
  nearness = F64(@nearness[y * @width + x])
  if nearness > 0.0 { 1.0 / nearness } else { none }
}
