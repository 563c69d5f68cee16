// The ground: this week's sand, and the part of it that the players need. Lengths are in
// centimetres.
import ./court { half_length, half_width }
import ./frame { Solid, box_cm, site_frame }
import ./plan { Site }

// A rectangle round the court's middle, as how far it goes east and west, and north and south.
pub data Reach { east: Int, north: Int }

// Players need this much empty sand on every side of the court.
const run_off = 500

pub const free_zone = Reach { east: half_length + run_off, north: half_width + run_off }

// A site's length and width are in metres, and half of each is on either side of the middle.
pub fn edge_of(site: Site) -> Reach { Reach { east: site.length * 50, north: site.width * 50 } }

// This is higher than anything can be built.
const sky = 5000

// The ground within the reach, and all the air above it.
fn Reach.solid(self) -> Solid {
  Solid { frame: site_frame, box: box_cm((-@east, @east), (-@north, @north), (0, sky)) }
}

pub fn sand_of(site: Site) -> Solid { edge_of(site).solid() }

// The court and its free zone.
pub const playing_area = free_zone.solid()
