// A press on something in the plan, which turns out to be either a click or a drag.
import ../rules/item { Item, ItemId }
import ../rules/moving { moved_to, turned_toward }
import ./arena
import ./editing
import ./selection

pub type Hold = body | turning_handle

// A pointer's place on the site in centimetres, and how many of those one pixel covers.
pub data Touch { pointer: Int, x: F64, y: F64, pixel: F64 }

data Grip { item: Item, hold: Hold, start: Touch, has_moved: Bool = false }

// A hand that's clicking may wander by this many pixels.
const wobble = 4.0

var grip: Grip? = none

pub live is_holding = @grip is not none

pub fn press(id: ItemId, hold: Hold, touch: Touch) {
  cancel()
  @grip = Grip { item: arena.plan.item(id) else return, hold, start: touch }
  selection.choose_item(id)
}

pub fn move(touch: Touch) {
  held = copy @grip else return
  if touch.pointer != held.start.pointer { return }
  (east, north) = (touch.x - held.start.x, touch.y - held.start.y)
  if not held.has_moved and east.hypot(north) < wobble * touch.pixel { return }
  @grip = Grip { ..held, has_moved: true }

  // Another tab may have changed or removed the item since it was picked up.
  item = arena.plan.item(held.item.id) else return cancel()
  editing.preview_item(match held.hold {
    :body => moved_to(item, F64(held.item.x) + east, F64(held.item.y) + north, arena.plan.site)
    :turning_handle => turned_toward(item, touch.x, touch.y)
  })
}

pub fn release() {
  held = @grip.take() else return
  if held.has_moved { return arena.keep_preview() }
  if held.hold == :body {
    selection.choose_seat_near(held.item.id, held.start.x, held.start.y)
  }
}

// Puts the item back where it was picked up.
pub fn cancel() {
  if @grip.take() is not none { arena.drop_preview() }
}
