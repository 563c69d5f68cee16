// The plan that's being worked on, which is saved in the browser, and the survey of it.
import storage
import extra/undo
import ../rules/closures { closures_of }
import ../rules/examples { Example }
import ../rules/fixtures { shown_spoilers }
import ../rules/plan { Plan }
import ../rules/reading { read_plan }
import ../rules/survey { Survey }
import ../rules/tally { Counts, count_seats, culprits_of, rank_spoilers }
import ./earlier_plans

// A plan with more seats than this would make a drag stutter, so it's surveyed when the drag
// pauses.
const quick_seats = 2000

live store = storage.slot(
  "plan",
  Example.centre_court.plan(),
  from_text: read_plan,
  on.outside_change: forget_changes(),
)

// The plan as it is in the middle of a drag. It's shown, but it isn't saved until the drag ends.
var draft: Plan? = none
var paused_draft: Plan? = none

// A held key makes 30 steps a second, so this is more steps than a day's work could make.
var history = undo.History<Plan>.new(max_steps: 1_000_000)

// The steps in which an earlier plan was chosen, as the plan before and the plan after.
var choices = List<(Plan, Plan)>()

// The counts from before the latest change, to show what that gained or cost.
pub var earlier_counts: Counts? = none

pub live saved_plan = @store.value
pub live plan = @draft else @store.value

pub live surveyed_plan = if @plan.seat_count() <= quick_seats {
  @plan
} else {
  @paused_draft else @saved_plan
}

pub live survey = Survey(@surveyed_plan)
pub live counts = count_seats(@survey.findings)
pub live all_spoilers = rank_spoilers(@survey.findings.map(culprits_of))
pub live spoilers = shown_spoilers(@surveyed_plan, @all_spoilers)
pub live closures = closures_of(@surveyed_plan)
pub live is_previewing = @draft is not none
pub live is_unreadable = @store.is_unreadable
pub live can_undo = @history.can_undo()
pub live can_redo = @history.can_redo()

task notice_pause {
  restart on @draft

  if @draft is not none { await sleep(150ms) }
  @paused_draft = @draft
}

// Undoing past another tab's change would erase it.
fn forget_changes() {
  @history.clear()
  @choices.clear()
  @draft = none
  @earlier_counts = none
}

pub fn preview(take next: Plan) {
  if not @is_previewing { @earlier_counts = @counts }
  @draft = next
}

pub fn drop_preview() { @draft = none }

// Saves what's being previewed, as one step to undo.
pub fn keep_preview() {
  next = @draft.take() else return
  if next == @saved_plan { return }
  @history.record(@saved_plan)
  @store.set(next)
}

// Returns false, and changes nothing, if the browser can't keep the plan that would be replaced.
pub fn replace_plan(take next: Plan, is_earlier: Bool) -> Bool {
  // A tab that was asleep may not have heard of another's work.
  @store.read_again()
  if not earlier_plans.keep(@saved_plan, chosen: if is_earlier { next } else { none }) {
    return false
  }

  if is_earlier { @choices.push((@saved_plan, next)) }
  preview(next)
  keep_preview()

  // Another arena's counts aren't worth comparing with.
  @earlier_counts = none
  true
}

pub fn undo() { travel(is_forward: false) }
pub fn redo() { travel(is_forward: true) }

fn travel(is_forward: Bool) {
  keep_preview()
  var next = copy @saved_plan
  has_moved = if is_forward { @history.redo(edit next) } else { @history.undo(edit next) }
  if not has_moved { return }

  // Choosing this plan took it off the list, so only Redo would have it now.
  was_chosen = @choices.any(((before, after)) => before == next and after == @saved_plan)
  if was_chosen and not is_forward { _ = earlier_plans.keep(@saved_plan) }
  @earlier_counts = @counts
  @store.set(next)
}
