// The changes that can be made to a plan. One that the plan refuses is explained in a toast.
import widgets/toasts
import ../rules/item { Item }
import ../rules/plan { Refusal }
import ../rules/wording { explain_refusal }
import ./arena
import ./selection

// A slider that's held past a limit asks again at every step, and one toast is enough.
action refuse(refusal: Refusal) {
  skip if running

  toasts.show(explain_refusal(refusal), kind: :warning)
  await sleep(2s)
}

pub fn preview_item(item: Item) {
  var plan = copy arena.plan
  plan.update(item) catch refusal { return refuse(refusal) }
  arena.preview(plan)
}

pub fn save_item(item: Item) {
  preview_item(item)
  arena.keep_preview()
}

pub fn add(item: Item) {
  var plan = copy arena.plan
  id = plan.add(item) catch refusal { return refuse(refusal) }
  arena.save(plan)
  selection.choose_item(id)
}

pub fn remove(item: Item) {
  var plan = copy arena.plan
  plan.remove(item.id)
  arena.save(plan)
  selection.choose_item(none)
  toasts.show("Removed {item.name}. Undo brings it back.")
}
