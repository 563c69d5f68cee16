// What the site manager is looking at. None of this is saved, or undone.
import ../rules/fixtures { is_left_out }
import ../rules/item { ItemId }
import ../rules/moving { seat_nearest }
import ../rules/seating { SeatId }
import ../rules/sight { blockages_of }
import ../rules/survey { Finding, Survey }
import ../rules/tally { Culprit, culprits_of }
import ./arena
import ./results

var item_id: ItemId? = none
var culprit: Culprit? = none
var seat: SeatId? = telling_seat(results.survey)

// These are none once the item or the seat has gone from the plan.
pub live item = if @item_id is some(id) { arena.plan.item(id) } else { none }
pub live finding = if @seat is some(id) { results.survey.finding(id) } else { none }

// The obstacle whose seats are picked out on the plan, for as long as it spoils any.
pub live spotlight = results.spoilers.first_where(spoiler => spoiler.culprit == @culprit)

// An unusable seat's verdict doesn't say what it sees, so this looks from the seat afresh.
pub live blockages = match @finding {
  some(found) => blockages_of(found.seat, results.survey.scene, results.survey.points)
  none => []
}

// A fixture that has left the table isn't picked out again when it comes back. This is a task,
// since Undo, Redo and another tab can turn Only what I can move on too.
task forget_fixture {
  run while @culprit is some(chosen) and is_left_out(arena.plan, chosen)

  end_spotlight()
}

// The seat to show before one has been chosen: the restricted one with the most kinds of trouble.
fn telling_seat(survey: Survey) -> SeatId? {
  worst = try survey.findings.max_by(kinds_of_trouble)
  worst.seat.id
}

fn kinds_of_trouble(found: Finding) -> Int {
  if found.verdict is :restricted(_) { Set.of(culprits_of(found)).size } else { 0 }
}

pub fn start_over() {
  (@item_id, @culprit, @seat) = (none, none, telling_seat(results.survey))
}

pub fn choose_item(id: ItemId?) { @item_id = id }
pub fn choose_seat(id: SeatId) { @seat = id }

// This does nothing if the item isn't a stand.
pub fn choose_seat_near(id: ItemId, x: F64, y: F64) {
  choose_seat(seat_nearest(results.survey.findings, id, x, y) else return)
}

// Picks out an obstacle's seats, sits in one of them, and opens the settings that could mend it.
pub fn shine_on(chosen: Culprit) {
  @culprit = chosen
  spoiled = results.survey.findings.filter(it => culprits_of(it).has(chosen))
  restricted = spoiled.filter(it => it.verdict is :restricted(_))
  seats = (if restricted.is_empty() { spoiled } else { restricted }).map(it => it.seat.id)
  @seat = seats.get(seats.size / 2)
  @item_id = if chosen is :item(id) | :barriers(id) | :heads(id) { id } else { none }
}

pub fn end_spotlight() { @culprit = none }

// The seat that's so many rows further back and places to the right, if there is one.
pub fn neighbour(rows: Int, places: Int) -> SeatId? {
  id = try @seat
  next = SeatId { ..id, row: id.row + rows, number: id.number + places }
  results.survey.finding(next)?.seat.id
}
