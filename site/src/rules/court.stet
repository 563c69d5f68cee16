// The court, which is always in the middle of the site, with its ends to the west and the east.
// Lengths are in centimetres.
import ./geometry { Point }

pub const half_length = 800
pub const half_width = 400
pub const net_top = 243
pub const net_bottom = 143
pub const post_offset = 490

pub table Post | y: Int {
  north        | post_offset
  south        | -post_offset
}

// The points that a spectator may be required to see.
pub table CourtPoint | label: Str                | x: Int       | y: Int      | z: Int {
  north_west         | "North-west corner"       | -half_length | half_width  | 0
  north_east         | "North-east corner"       | half_length  | half_width  | 0
  south_west         | "South-west corner"       | -half_length | -half_width | 0
  south_east         | "South-east corner"       | half_length  | -half_width | 0
  north_side         | "North sideline"          | 0            | half_width  | 0
  south_side         | "South sideline"          | 0            | -half_width | 0
  west_end           | "West end line"           | -half_length | 0           | 0
  east_end           | "East end line"           | half_length  | 0           | 0
  west_half          | "Middle of the west half" | -400         | 0           | 0
  east_half          | "Middle of the east half" | 400          | 0           | 0
  net                | "Top of the net"          | 0            | 0           | net_top
  west_serve         | "West serve"              | -950         | 0           | 280
  east_serve         | "East serve"              | 950          | 0           | 280
}

pub fn CourtPoint.position(self) -> Point { Point { x: @x, y: @y, z: @z } }
