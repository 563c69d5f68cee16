// Putting one whole plan in place of another, without losing either. The plan on screen and the
// list of earlier plans are stored apart, and either write may fail.
import widgets/toasts
import ../rules/earlier { Arrival, Replacement, Shortage, is_worth_keeping, list_after }
import ../rules/plan { Plan }
import ../rules/wording { explain_shortage }
import ./arena
import ./earlier_plans
import ./history

// Shows `next` and lists the plan that it replaces. Returns false, changes nothing and says why if
// that plan would be lost.
pub fn exchange(next: Plan, arrival: Arrival) -> Bool {
  replacement = store_both(next, arrival) catch shortage {
    toasts.show(explain_shortage(arena.saved_plan, shortage), kind: :error)
    return false
  }

  history.note_replacement(replacement)
  true
}

fn store_both(next: Plan, arrival: Arrival) -> Replacement {
  earlier_plans.read_again()
  (left, listed, backup) = (copy arena.saved_plan, copy earlier_plans.all, earlier_plans.backup())
  after = list_after(listed, left, next, arrival) else fail Shortage.list_is_full
  needs_listing = is_worth_keeping(left) and not listed.has(left)
  comes_off = arrival != :opened and listed.has(next) and not after.has(next)
  replacement = Replacement { left, shown: next, is_from_list: comes_off or arrival == :chosen }

  // The list goes first, so that `left` is safe before it's written over. If that fails, nothing
  // has been stored, and it's only safe to go on if `left` didn't need the list.
  is_list_saved = earlier_plans.save(after)
  if not is_list_saved and needs_listing { fail Shortage.storage_is_full }

  // The plan is on screen already, and another failed write would only bring up a notice.
  if not is_list_saved and next == left { return replacement }

  // The plan goes second. If that fails, the storage still has `left`. But a `next` that came off
  // the list is now stored nowhere, so the old list goes back, and then `left` may have to as well.
  is_plan_saved = arena.save(next)
  if not is_plan_saved and is_list_saved and comes_off {
    earlier_plans.restore(backup)
    if needs_listing {
      arena.save(left)
      fail Shortage.storage_is_full
    }
  }

  replacement
}
