// What has been done to the plan since the page was loaded, for Undo and Redo.
import extra/undo
import ../rules/earlier { Replacement }
import ../rules/plan { Plan }
import ../rules/tally { Counts }

pub type Direction = back | forward

pub fn Direction.opposite(self) -> Direction {
  if self == :back { :forward } else { :back }
}

// A held key makes 30 steps a second, so this is more steps than a day's work could make.
var steps = undo.History<Plan>.new(max_steps: 1_000_000)

// Each time that one whole plan has taken another's place.
pub var replacements = List<Replacement>()

// These are compared with the counts now, to show what the latest change gained or cost.
pub var counts_before_change: Counts? = none

pub live can_undo = @steps.can_undo()
pub live can_redo = @steps.can_redo()

pub fn record(before: Plan) { @steps.record(before) }
pub fn note_replacement(replacement: Replacement) { @replacements.push(replacement) }
pub fn compare_with(counts: Counts?) { @counts_before_change = counts }

// Changes the plan by one step. Returns false if there's none that way.
pub fn step(edit plan: Plan, direction: Direction) -> ignorable Bool {
  if direction == :back { @steps.undo(edit plan) } else { @steps.redo(edit plan) }
}

pub fn forget() {
  @steps.clear()
  @replacements.clear()
  @counts_before_change = none
}
