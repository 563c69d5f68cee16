// The plan that's being worked on, which is saved in the browser, and the survey of it.
import storage
import extra/undo
import widgets/toasts
import ../rules/closures { closures_of }
import ../rules/earlier { Arrival, is_worth_keeping, list_after }
import ../rules/examples { Example }
import ../rules/fixtures { shown_spoilers }
import ../rules/plan { Plan }
import ../rules/reading { read_plan }
import ../rules/survey { Survey }
import ../rules/tally { Counts, count_seats, culprits_of, rank_spoilers }
import ./earlier_plans

// A plan with more seats than this would make a drag stutter, so it's surveyed when the drag
// pauses.
const quick_seats = 2000

live store = storage.slot(
  "plan",
  Example.centre_court.plan(),
  from_text: read_plan,
  on.outside_change: forget_changes(),
)

// The plan as it is in the middle of a drag. It's shown, but it isn't saved until the drag ends.
var draft: Plan? = none
var paused_draft: Plan? = none

// A held key makes 30 steps a second, so this is more steps than a day's work could make.
var history = undo.History<Plan>.new(max_steps: 1_000_000)

// The steps that replaced the whole plan, as the plan before and the plan after.
var replacements = List<(Plan, Plan)>()

// The plans that came off the list, or gave way to one that did. The browser may have no other copy
// of such a plan while it's on screen, so Undo and Redo list it when they replace it.
var owed = List<Plan>()

// The counts from before the latest change, to show what that gained or cost.
pub var earlier_counts: Counts? = none

pub live saved_plan = @store.value
pub live plan = @draft else @store.value

pub live surveyed_plan = if @plan.seat_count() <= quick_seats {
  @plan
} else {
  @paused_draft else @saved_plan
}

pub live survey = Survey(@surveyed_plan)
pub live counts = count_seats(@survey.findings)
pub live all_spoilers = rank_spoilers(@survey.findings.map(culprits_of))
pub live spoilers = shown_spoilers(@surveyed_plan, @all_spoilers)
pub live closures = closures_of(@surveyed_plan)
pub live is_previewing = @draft is not none
pub live is_unreadable = @store.is_unreadable
pub live can_undo = @history.can_undo()
pub live can_redo = @history.can_redo()

task notice_pause {
  restart on @draft

  if @draft is not none { await sleep(150ms) }
  @paused_draft = @draft
}

// Undoing past another tab's change would erase it.
fn forget_changes() {
  @history.clear()
  @replacements.clear()
  @owed.clear()
  @draft = none
  @earlier_counts = none
}

pub fn preview(take next: Plan) {
  if not @is_previewing { @earlier_counts = @counts }
  @draft = next
}

pub fn drop_preview() { @draft = none }

// Saves what's being previewed, as one step to undo.
pub fn keep_preview() {
  next = @draft.take() else return
  if next == @saved_plan { return }
  @history.record(@saved_plan)
  @store.set(next)
}

// Returns false, and only says why, if the plan that would be replaced can't be kept.
pub fn replace_plan(next: Plan, arrival: Arrival) -> Bool {
  // A tab that was asleep may not have heard of another's work.
  @store.read_again()
  left = copy @saved_plan
  if not exchange(next, arrival) { return false }
  if next != left { @history.record(left) }
  @replacements.push((left, next))
  @draft = none

  // Another arena's counts aren't worth comparing with.
  @earlier_counts = none
  true
}

// Shows `next`, and lists the plan that it replaces, or else changes nothing and says why.
fn exchange(next: Plan, arrival: Arrival) -> Bool {
  earlier_plans.read_again()
  (left, listed) = (copy @saved_plan, copy earlier_plans.all)
  after =
    list_after(listed, left, next, arrival) else return refuse("the list of earlier plans is full")

  // A plan may only come off the list if it's then stored as the one on screen.
  comes_off = arrival != :opened and listed.has(next) and not after.has(next)
  is_saved = earlier_plans.save(after, () => {
    @store.set(next)
    not (comes_off and @store.has_failed)
  })

  if not is_saved and is_worth_keeping(left) and not listed.has(left) {
    if @saved_plan != left { @store.set(left) }
    return refuse("the browser's storage is full or turned off")
  }

  if @saved_plan != next { @store.set(next) }
  if comes_off or arrival == :chosen { @owed.extend([left, next]) }
  true
}

fn refuse(reason: Str) -> Bool {
  toasts.show(
    "{@saved_plan.name} is still open, because {reason}, and it would be lost.",
    kind: :error,
  )
  false
}

pub fn undo() { travel(is_forward: false) }
pub fn redo() { travel(is_forward: true) }

fn travel(is_forward: Bool) {
  @store.read_again()
  keep_preview()
  (left, left_counts) = (copy @saved_plan, copy @counts)
  var next = copy left
  if not step(edit next, is_forward) { return }

  is_replacement = @replacements.any(
    ((before, after)) => (before == left and after == next) or (before == next and after == left)
  )
  if not (is_replacement and @owed.has(left)) {
    @store.set(next)
  } else if not exchange(next, :returned) {
    _ = step(edit next, not is_forward)
    return
  }

  @earlier_counts = left_counts
}

fn step(edit plan: Plan, is_forward: Bool) -> Bool {
  if is_forward { @history.redo(edit plan) } else { @history.undo(edit plan) }
}
