// The plan that's being worked on, which is saved in the browser.
import storage
import ../rules/examples { Example }
import ../rules/plan { Plan }
import ../rules/reading { read_plan }
import ./history

live store = storage.slot(
  "plan",
  Example.centre_court.plan(),
  from_text: read_plan,
  on.outside_change: forget_changes(),
)

// The plan as it is in the middle of a drag. It's shown, but it isn't saved until the drag ends.
pub var draft: Plan? = none

pub live saved_plan = @store.value
pub live plan = @draft else @store.value
pub live is_previewing = @draft is not none
pub live is_unreadable = @store.is_unreadable

// Undoing past another tab's change would erase it.
fn forget_changes() {
  history.forget()
  @draft = none
}

pub fn preview(take next: Plan) { @draft = next }
pub fn drop_preview() { @draft = none }

// Saves what's being previewed, as one step to undo.
pub fn keep_preview() {
  next = @draft.take() else return
  if next == @saved_plan { return }
  history.record(@saved_plan)
  save(next)
}

// Shows this plan and stores it. Returns false if it couldn't be stored, though it's still shown.
pub fn save(next: Plan) -> ignorable Bool {
  @store.set(next)
  not @store.has_failed
}

// A tab that was asleep may not have heard of another's work.
pub fn read_again() { @store.read_again() }
