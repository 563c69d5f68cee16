// Compares whole arenas with Only what I can move on and off.
import random
import ./arenas { draw_fitted_plan }
import ./examples { Example }
import ./samples { showing_only_movable }
import ./survey { Survey }
import ./wording { explain }

// This goes by the words alone, as a reader would.
fn is_about_fixture(sentence: Str, plan: Plan) -> Bool {
  chairs = plan.items.filter(item => item.shape is :chair(_)).map(item => item.name)
  (chairs + ["The north net post", "The south net post"]).any(
    name => sentence.starts_with("{name} hides ")
  )
}

// Returns how many seats had their reasons cut down, and how many only fixtures restrict.
fn compare_on_and_off(off: Plan) -> (Int, Int) {
  on = showing_only_movable(off)
  findings = Survey(off).findings
  expect Survey(on).findings == findings

  var cut_down = 0, only_fixtures = 0
  for finding in findings {
    (all, shown) = (explain(off, finding), explain(on, finding))
    movable = all.filter(sentence => not is_about_fixture(sentence, off))
    expect not shown.is_empty()
    if finding.verdict is not :restricted(_) {
      expect shown == all
    } else if movable.is_empty() {
      expect shown == all
      only_fixtures += 1
    } else {
      expect shown == movable
      if shown != all { cut_down += 1 }
    }
  }

  (cut_down, only_fixtures)
}

test "in drawn arenas, Only what I can move changes no verdict, and cuts only fixtures' sentences" {
  set_time_limit(120s)
  var rng = random.new(17)
  seen = List.filled_by(60, _ => compare_on_and_off(draw_fitted_plan(edit rng, 12)))
  expect seen.sum(it => it.0) >= 100 and seen.sum(it => it.1) >= 50
}

// In the marina, nothing else blocks any of the seats that a fixture does.
test "in the examples, Only what I can move changes no verdict, and cuts only fixtures' sentences" {
  set_time_limit(120s)
  expect Example.all.map(example => compare_on_and_off(example.plan()))
    == [(37, 120), (18, 4), (28, 246), (0, 116), (0, 0)]
}
