// A press on something in the plan, which turns out to be either a click or a drag. A
// pointer's `x` and `y` are its place in the window, as views/pressing gives them.
import ../rules/item { Item, ItemId }
import ../rules/moving { moved_to, turned_toward }
import ../rules/seating { SeatId }
import ./arena
import ./editing
import ./selection

pub type Hold = body | turning_handle

// Where a press was, in centimetres east and north of the court's middle, and the seat there.
pub data Aim { x: F64, y: F64, seat: SeatId? }

// `travel` is how far east and north the pointer has gone, once the press has become a drag.
data Grip { item: Item, hold: Hold, aim: Aim, last: PointerEvent, travel: (F64, F64)? = none }

// A hand that's clicking may wander by this many pixels.
const wobble = 4.0

var grip: Grip? = none

pub live is_holding = @grip is not none

pub fn press(id: ItemId, hold: Hold, aim: Aim, pointer: PointerEvent) {
  cancel()
  @grip = Grip { item: arena.plan.item(id) else return, hold, aim, last: pointer }
  selection.choose_item(id)
}

// `pixel` is how many centimetres of the site one pixel covers.
pub fn move(pointer: PointerEvent, pixel: F64) {
  held = copy @grip else return
  if pointer.id != held.last.id { return }
  (right, up) = (pointer.x - held.last.x, held.last.y - pointer.y)
  if held.travel is none and right.hypot(up) < wobble { return }
  so_far = held.travel else (0.0, 0.0)
  (east, north) = (so_far.0 + right * pixel, so_far.1 + up * pixel)
  @grip = Grip { ..held, last: pointer, travel: (east, north) }

  // Another tab may have changed or removed the item since it was picked up.
  item = arena.plan.item(held.item.id) else return cancel()
  editing.preview_item(match held.hold {
    :body => moved_to(item, F64(held.item.x) + east, F64(held.item.y) + north, arena.plan.site)
    :turning_handle => turned_toward(item, held.aim.x + east, held.aim.y + north)
  })
}

pub fn release() {
  held = @grip.take() else return
  if held.travel is not none { return arena.keep_preview() }
  if held.hold == :body and held.aim.seat is some(seat) { selection.choose_seat(seat) }
}

// Puts the item back where it was picked up.
pub fn cancel() {
  if @grip.take() is not none { arena.drop_preview() }
}
