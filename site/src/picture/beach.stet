// The setting: sky, sea, sand and the court's markings. None of it can hide a court point.
import ../rules/court { half_length, half_width, net_bottom, net_top, post_offset }
import ../rules/ground { edge_of, free_zone }
import ../rules/plan { Site }
import ./camera { Vector }
import ./raster { Color, Raster, rgb }

pub const shadow = rgb(0xcdb78a)

const far = 900_000.0

fn backdrop(angle: F64) -> Color {
  if angle < 0.0 {
    return rgb(0xe9e4d4).mixed(rgb(0xe6d3a3), min(-angle * 30.0, 1.0))
  }

  rgb(0xe3f2f7).mixed(rgb(0x4aa3e0), min(angle * 1.6, 1.0).sqrt())
}

// A level rectangle, given by its west and east edges and its south and north ones.
fn lay(edit raster: Raster, east: (F64, F64), north: (F64, F64), color: Color, z: F64 = 0.0) {
  corners = [(east.0, north.0), (east.1, north.0), (east.1, north.1), (east.0, north.1)]
  raster.fill(corners.map(((x, y)) => Vector { x, y, z }), color, :ground)
}

fn either_way(reach: Int) -> (F64, F64) { (F64(-reach), F64(reach)) }

// The sea is to the south, in bands from the wet sand out to deep water.
pub fn paint_beach(edit raster: Raster, site: Site) {
  raster.fill_backdrop(backdrop)
  paint_clouds(edit raster)
  edge = edge_of(site)
  shore = F64(-edge.north - 150)
  bands = [
    (0.0, 0xd5bf90), (300.0, 0xf4fbfa), (380.0, 0x7fd6d0), (1100.0, 0x45bcc8), (3500.0, 0x2398b8),
    (16000.0, 0x1b7ba6),
  ]
  for (out, color) in bands {
    lay(edit raster, (-far, far), (-far, shore - out), rgb(color))
  }

  lay(edit raster, either_way(edge.east), either_way(edge.north), rgb(0xefdfb4))
  lay(edit raster, either_way(free_zone.east), either_way(free_zone.north), rgb(0xf8ebc6))
}

fn paint_clouds(edit raster: Raster) {
  for number in 0..34 {
    (angle, distance) = (F64(number) * 2.4, 110_000.0 + F64(number * 37 % 11) * 26_000.0)
    (x, y, size) =
      (distance * angle.sin(), distance * angle.cos(), 7000.0 + F64(number % 5) * 2500.0)
    lay(edit raster, (x - size, x + size), (y - size, y + size), rgb(0xf5fafd), z: 26_000.0)
    lay(edit raster, (x, x + 1.8 * size), (y - 1.6 * size, y), rgb(0xf5fafd), z: 26_000.0)
  }
}

pub fn paint_lines(edit raster: Raster) {
  (eye, blue) = (raster.camera.eye, rgb(0x1c5fb0))
  for x in [-half_length, half_length] {
    across = tape_at(F64(x), eye.x, raster)
    lay(edit raster, across, either_way(half_width), blue)
  }

  for y in [-half_width, half_width] {
    across = tape_at(F64(y), eye.y, raster)
    lay(edit raster, either_way(half_length), across, blue)
  }
}

// The two edges of a line's tape. A distant one is widened, or it would fall between the pixels.
fn tape_at(middle: F64, eye: F64, raster: Raster) -> (F64, F64) {
  height = raster.camera.eye.z
  pixel = ((middle - eye).powi(2) + height * height) / (height * raster.focal_length())
  reach = (1.1 * pixel).clamp(5.0, 40.0)
  (middle - reach, middle + reach)
}

// One coat of gauze is faint, which suits the mesh. The tapes along its edges take more, so that
// they stand out and still hide nothing.
const tape_coats = 3

// The net can be seen through, so it's painted last, over what's behind it.
pub fn paint_net(edit raster: Raster) {
  hang(edit raster, (net_bottom, net_top), rgb(0x596273))
  for _ in 0..tape_coats {
    hang(edit raster, (net_top - 8, net_top), rgb(0xffd43b))
    hang(edit raster, (net_bottom, net_bottom + 6), rgb(0xffd43b))
  }
}

fn hang(edit raster: Raster, up: (Int, Int), color: Color) {
  corners = [(-post_offset, up.0), (post_offset, up.0), (post_offset, up.1), (-post_offset, up.1)]
  raster.fill(corners.map(((y, z)) => Vector { x: 0.0, y: F64(y), z: F64(z) }), color, :gauze)
}
