// Why a seat can't be used at all. None of this depends on the crowd, since it decides which seats
// the crowd sits in.
import ./court { CourtPoint }
import ./frame { Solid, box_cm, site_frame }
import ./item { Item, ItemId }
import ./plan { Plan, Site }
import ./scene { Body }
import ./seating { Seat }
import ./shapes { room_of }
import ./sight { Blockage, blockages_of, blocks, is_hidden }

pub type Fault = off_site | in_free_zone | built_over(List<ItemId>) | walled_off(List<Blockage>)

// This is higher than anything can be built.
const sky = 5000

fn ground_plot(half_length: Int, half_width: Int) -> Solid {
  box = box_cm((-half_length, half_length), (-half_width, half_width), (0, sky))
  Solid { frame: site_frame, box }
}

pub fn sand_of(site: Site) -> Solid { ground_plot(site.length * 50, site.width * 50) }

pub const playing_area =
  ground_plot(court.half_length + court.free_zone, court.half_width + court.free_zone)

// The room that one item takes, with one solid round it all for a quick first test.
data Plot { id: ItemId, whole: Solid, pieces: List<Solid> }

fn plot_of(item: Item) -> Plot {
  pieces = room_of(item)
  var whole = pieces[0]
  for piece in pieces { whole.box = whole.box.joined(piece.box) }
  Plot { id: item.id, whole, pieces }
}

fn Plot.overlaps(self, room: Solid) -> Bool {
  room.overlaps(@whole) and @pieces.any(piece => room.overlaps(piece))
}

// Says for each seat why it can't be used, if it can't.
pub fn faults_of(seats: [Seat], plan: Plan, structures: [Body]) -> List<Fault?> {
  claim result.size == seats.size

  plots = plan.items.map(plot_of)
  seats.map(
    seat => fault_of_place(seat, plan.site, plots) else fault_of_view(seat, plan.points, structures)
  )
}

fn fault_of_place(seat: Seat, site: Site, plots: [Plot]) -> Fault? {
  room = seat.room()
  if not sand_of(site).box.contains(room.bounds_in(site_frame)) { return :off_site }
  if room.overlaps(playing_area) { return :in_free_zone }
  var intruders = List<ItemId>()
  for plot in plots {
    if plot.id != seat.id.stand and plot.overlaps(room) { intruders.push(plot.id) }
  }

  if intruders.is_empty() { none } else { :built_over(intruders) }
}

// A seat isn't worth selling if it would miss most of the points even in an empty arena.
fn fault_of_view(seat: Seat, points: [CourtPoint], structures: [Body]) -> Fault? {
  // The box office must never lose a seat whose view nothing blocks.
  claim if result is some(:walled_off(named)) {
    not named.is_empty() and every blockage in named { blocks(blockage, seat, structures) }
  }

  blockages = blockages_of(seat, structures, points)
  hidden = points.count(point => is_hidden(point, blockages))
  if hidden * 2 > points.size { :walled_off(blockages) } else { none }
}
