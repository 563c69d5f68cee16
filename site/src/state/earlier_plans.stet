// The plans that were replaced, which the browser keeps.
import storage
import ../rules/earlier { is_worth_keeping, with_newest }
import ../rules/plan { Plan }

live store = storage.slot("earlier-plans", List<Plan>(), shows_notice: false)

pub live all = @store.value

// Keeps a plan that's being replaced, and takes off the one that was chosen in its place, if any.
// Returns false, with the list as it was, if the plan would be lost.
pub fn keep(replaced: Plan, chosen: Plan? = none) -> Bool {
  @store.read_again()
  before = copy @all
  rest = before.filter(plan => plan != chosen)
  is_wanted = is_worth_keeping(replaced)
  after = if is_wanted { with_newest(rest, replaced) } else { rest }
  if after == before { return true }
  @store.set(after)
  if not @store.has_failed { return true }

  // A slot goes on showing a value that it couldn't save.
  @store.set(before)
  not is_wanted or before.has(replaced)
}
