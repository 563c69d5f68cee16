// The plan that's being worked on, which is saved in the browser, and the survey of it.
import storage
import ../rules/closures { closures_of }
import ../rules/examples { Example }
import ../rules/fixtures { shown_spoilers }
import ../rules/plan { Plan }
import ../rules/reading { read_plan }
import ../rules/survey { Survey }
import ../rules/tally { count_seats, culprits_of, rank_spoilers }
import ./history

// A plan with more seats than this would make a drag stutter, so it's surveyed when the drag
// pauses.
const quick_seats = 2000

live store = storage.slot(
  "plan",
  Example.centre_court.plan(),
  from_text: read_plan,
  on.outside_change: forget_changes(),
)

// The plan as it is in the middle of a drag. It's shown, but it isn't saved until the drag ends.
var draft: Plan? = none
var paused_draft: Plan? = none

pub live saved_plan = @store.value
pub live plan = @draft else @store.value

pub live surveyed_plan = if @plan.seat_count() <= quick_seats {
  @plan
} else {
  @paused_draft else @saved_plan
}

pub live survey = Survey(@surveyed_plan)
pub live counts = count_seats(@survey.findings)
pub live all_spoilers = rank_spoilers(@survey.findings.map(culprits_of))
pub live spoilers = shown_spoilers(@surveyed_plan, @all_spoilers)
pub live closures = closures_of(@surveyed_plan)
pub live is_previewing = @draft is not none
pub live is_unreadable = @store.is_unreadable

task notice_pause {
  restart on @draft

  if @draft is not none { await sleep(150ms) }
  @paused_draft = @draft
}

// Undoing past another tab's change would erase it.
fn forget_changes() {
  history.forget()
  @draft = none
}

pub fn preview(take next: Plan) {
  if not @is_previewing { history.compare_with(@counts) }
  @draft = next
}

pub fn drop_preview() { @draft = none }

// Saves what's being previewed, as one step to undo.
pub fn keep_preview() {
  next = @draft.take() else return
  if next == @saved_plan { return }
  history.record(@saved_plan)
  save(next)
}

// Shows this plan and stores it. Returns false if it couldn't be stored, though it's still shown.
pub fn save(next: Plan) -> ignorable Bool {
  @store.set(next)
  not @store.has_failed
}

// A tab that was asleep may not have heard of another's work.
pub fn read_again() { @store.read_again() }
