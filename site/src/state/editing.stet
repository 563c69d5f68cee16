// The changes that can be made to a plan. One that the plan refuses is explained in a toast.
import widgets/toasts
import ../rules/court { CourtPoint }
import ../rules/item { Item }
import ../rules/plan { Plan, Refusal }
import ../rules/wording { explain_refusal }
import ./arena
import ./selection

// A slider that's held past a limit asks again at every step, and one toast is enough.
action refuse(refusal: Refusal) {
  skip if running

  toasts.show(explain_refusal(refusal), kind: :warning)
  await sleep(2s)
}

// Shows a change without saving it.
pub fn preview(make_change: fn(edit Plan) fails Refusal) {
  var plan = copy arena.plan
  make_change(edit plan) catch refusal { return refuse(refusal) }
  arena.preview(plan)
}

pub fn change(make_change: fn(edit Plan) fails Refusal) {
  preview(make_change)
  arena.keep_preview()
}

pub fn preview_item(item: Item) { preview(plan => plan.update(item)) }
pub fn save_item(item: Item) { change(plan => plan.update(item)) }
pub fn toggle_point(point: CourtPoint) { change(plan => plan.toggle_point(point)) }
pub fn add(item: Item) { change(plan => selection.choose_item(plan.add(item))) }

pub fn remove(item: Item) {
  change(plan => plan.remove(item.id))
  selection.choose_item(none)
  selection.end_spotlight()
  toasts.show("Removed {item.name}. Undo brings it back.")
}
