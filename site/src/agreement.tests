// The page runs the rules as JavaScript, and keeps a survey from one change to the next. These
// check that what it shows is what a fresh survey of the saved plan says, and that the audit
// agrees.
import random
import test_tabs { BrowserTab, wait }
import ./helpers { download_seat_list, enter, figures, open_plan, report_cells, saved_plan }
import ./rules/arenas { draw_fitted_plan, draw_plan }
import ./rules/audit { Score }
import ./rules/examples { Example }
import ./rules/item { max_items }
import ./rules/seat_list { seat_list }
import ./rules/survey { Finding, Survey }
import ./rules/tally { culprits_of, rank_spoilers }
import ./rules/wording { culprit_name }

with test_tabs

// Clear, restricted and unusable seats.
fn counted(findings: [Finding]) -> List<Int> {
  [
    findings.count(it => it.verdict is :clear),
    findings.count(it => it.verdict is :restricted(_)),
    findings.count(it => it.verdict is :unusable(_)),
  ]
}

test "a drawn arena that's full of items has the audited figures, tables and seat list" {
  set_time_limit(120s)
  var rng = random.new(60), score = Score {}
  var plan = draw_plan(edit rng, max_items)
  if each(false, true) {
    plan = draw_fitted_plan(edit rng, max_items / 3)
    plan.requires_way_out = true
  }

  survey = Survey(plan)
  score.check_survey(plan, survey)

  tab = open_plan(plan)
  expect figures(tab) == counted(survey.findings) + [plan.seat_count()]
  var obstacles = List<Text>(), stands = List<Text>()
  for it in rank_spoilers(survey.findings.map(culprits_of)) {
    obstacles.append([culprit_name(plan, it.culprit), "{it.seats}", "{it.alone}"])
  }

  expect report_cells(tab) == obstacles
  for stand in plan.items.filter(item => item.shape is :stand(_)) {
    stands.push(stand.name)
    counts = counted(survey.findings.filter(it => it.seat.id.stand == stand.id))
    stands.append(counts.map(count => "{count}"))
  }

  tab.click("Stands")
  expect report_cells(tab) == stands
  expect download_seat_list(tab) == seat_list(plan, survey).lines()[1..].map(line => "{line}")
}

fn fresh_figures(tab: BrowserTab) -> List<Int> {
  plan = saved_plan(tab)
  counted(Survey(plan).findings) + [plan.seat_count()]
}

test "a large arena's counts are never left behind by a change or an undo" {
  set_time_limit(120s)
  tab = open_plan(Example.finals.plan())
  before = figures(tab)
  tab.click("Edit North stand")
  enter(tab, "Rise per row", "20")
  lowered = figures(tab)
  expect lowered == fresh_figures(tab) and lowered != before

  // The slider is let go at a different height from the one at which it paused.
  slider = tab.bounding_box("Rise per row slider")
  tab.point_at("Rise per row slider", slider.width / 2.0, slider.height / 2.0)
  tab.pointer_down()
  wait(200ms)
  paused = figures(tab)
  tab.point_at("Rise per row slider", slider.width, slider.height / 2.0)
  tab.pointer_up()
  expect figures(tab) == fresh_figures(tab) and figures(tab) != paused
  tab.click("Undo")
  expect figures(tab) == lowered
}
