// The survey of the plan that's on screen, and what's worked out from it.
import ../rules/closures { closures_of }
import ../rules/fixtures { shown_spoilers }
import ../rules/plan { Plan }
import ../rules/survey { Survey }
import ../rules/tally { count_seats, culprits_of, rank_spoilers }
import ./arena

// A plan with more seats than this would make a drag stutter, so it's surveyed when the drag
// pauses.
const quick_seats = 2000

var paused_draft: Plan? = none

task notice_pause {
  restart on arena.draft

  if arena.draft is not none { await sleep(150ms) }
  @paused_draft = arena.draft
}

pub live surveyed_plan = if arena.plan.seat_count() <= quick_seats {
  arena.plan
} else {
  @paused_draft else arena.saved_plan
}

pub live survey = Survey(@surveyed_plan)
pub live counts = count_seats(@survey.findings)
pub live all_spoilers = rank_spoilers(@survey.findings.map(culprits_of))
pub live spoilers = shown_spoilers(@surveyed_plan, @all_spoilers)
pub live closures = closures_of(@surveyed_plan)
