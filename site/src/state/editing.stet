// The changes that can be made to a plan, and undoing them. A refusal is explained in a toast.
import widgets/toasts
import ../rules/court { CourtPoint }
import ../rules/earlier { Arrival, must_be_listed }
import ../rules/item { Item }
import ../rules/plan { Plan, Refusal }
import ../rules/wording { explain_refusal }
import ./arena
import ./history { Direction }
import ./replacing
import ./results
import ./selection

// A slider that's held past a limit asks again at every step, and one toast is enough.
action warn_of_refusal(refusal: Refusal) {
  skip if running

  toasts.show(explain_refusal(refusal), kind: :warning)
  await sleep(2s)
}

// Shows a change without saving it.
pub fn preview(make_change: fn(edit Plan) fails Refusal) {
  var plan = copy arena.plan
  make_change(edit plan) catch refusal { return warn_of_refusal(refusal) }
  if not arena.is_previewing { history.compare_with(results.counts) }
  arena.preview(plan)
}

pub fn change(make_change: fn(edit Plan) fails Refusal) {
  preview(make_change)
  arena.keep_preview()
}

pub fn preview_item(item: Item) { preview(plan => plan.update(item)) }
pub fn save_item(item: Item) { change(plan => plan.update(item)) }
pub fn toggle_point(point: CourtPoint) { change(plan => plan.toggle_point(point)) }
pub fn add(item: Item) { change(plan => selection.choose_item(plan.add(item))) }

pub fn remove(item: Item) {
  change(plan => plan.remove(item.id))
  selection.choose_item(none)
  selection.end_spotlight()
  toasts.show("Removed {item.name}. Undo brings it back.")
}

// Puts a whole plan in place of this one, as one step to undo. Returns false if that was refused.
pub fn replace_plan(next: Plan, arrival: Arrival) -> Bool {
  arena.read_again()
  left = copy arena.saved_plan
  if not replacing.exchange(next, arrival) { return false }
  if next != left { history.record(left) }
  arena.drop_preview()

  // Another arena's counts aren't worth comparing with.
  history.compare_with(none)
  true
}

pub fn undo() { travel(:back) }
pub fn redo() { travel(:forward) }

fn travel(direction: Direction) {
  arena.read_again()
  arena.keep_preview()
  (left, left_counts) = (copy arena.saved_plan, copy results.counts)
  var next = copy left
  if not history.step(edit next, direction) { return }

  is_taken = if must_be_listed(history.replacements, left, next) {
    replacing.exchange(next, :returned)
  } else {
    arena.save(next)
    true
  }

  if is_taken {
    history.compare_with(left_counts)
  } else {
    history.step(edit next, direction.opposite())
  }
}
