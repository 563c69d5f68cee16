// Tries a stand at many heights, one to a frame so that the page stays alive, and keeps the best.
import widgets/toasts
import ../rules/heights { is_better, trials_for }
import ../rules/item { Item, Stand }
import ../rules/survey { Survey }
import ../rules/tally { count_seats }
import ./arena
import ./editing

pub var percent_done = 0

pub action search(item: Item, stand: Stand) {
  skip if running

  start = copy arena.plan

  // In the middle of a drag, the page's own survey may be of an older plan.
  original = Survey(start).findings
  var best = copy item, most_clear = count_seats(original).clear
  trials = trials_for(stand)
  for done, trial in trials {
    @percent_done = 100 * done / trials.size
    _ = await Window.next_frame()
    if arena.plan != start {
      return toasts.show("The plan changed, so the search was stopped.")
    }

    candidate = Item { ..item, shape: :stand(trial) }
    var plan = copy start
    plan.update(candidate) catch _ { panic("a change of height adds no seats") }
    findings = Survey(plan).findings
    if is_better(findings, most_clear, original) {
      (best, most_clear) = (candidate, count_seats(findings).clear)
    }
  }

  gain = most_clear - count_seats(original).clear
  if gain == 0 {
    return toasts.show("None of the {trials.size} heights tried does better.")
  }

  editing.save_item(best)
  toasts.show(
    "New heights for {item.name} give {gain.with_noun("more clear seat", "more clear seats")}.",
    kind: :success,
  )
}
