// How many seats have each status, and warnings of anything in the free zone or a gangway.
import icons { Icon }
import ../rules/closures { Closure, closures_of }
import ../rules/plan { Plan }
import ../rules/tally { Counts, Status }
import ../rules/trespass { trespassers }
import ../rules/wording { warn_of, warn_of_closure }
import ../state/arena
import ../state/history
import ../state/results

pub view Totals() {
  <section class="totals" aria-label="Seat counts">
    <dl>
      for status in Status.all {
        <div data-status={status.name}>
          <dt>{status.label}</dt>
          <dd class="figure">{results.counts.of_status(status).with_commas()}</dd>
          <Change status={status}/>
        </div>
      }
      <div><dt>"All seats"</dt><dd class="figure">{results.counts.total().with_commas()}</dd></div>
    </dl>
    <StatusBar counts={results.counts}/>
    <Warnings/>
  </section>
}

// During a drag, the warnings take the space that they had before, so the plan doesn't jump.
view Warnings() {
  <div class="warnings" class.held={arena.is_previewing}>
    if arena.is_previewing {
      <div class="stand-in">
        <Alerts plan={arena.saved_plan} closures={closures_of(arena.saved_plan)}/>
      </div>
    }
    <div role="status"><Alerts plan={arena.plan} closures={results.closures}/></div>
  </div>
}

view Alerts(plan: Plan, closures: [Closure]) {
  items = trespassers(plan)

  if not items.is_empty() {
    <p class="alert warning"><Icon name={icons.triangle_alert}/>{warn_of(items)}</p>
  }
  if not closures.is_empty() {
    <p class="alert warning">
      <Icon name={icons.triangle_alert}/>
      {closures.map(closure => warn_of_closure(plan, closure)).join(" ")}
    </p>
  }
}

// What the latest change did to one count.
view Change(status: Status) {
  before = history.counts_before_change else return
  gain = results.counts.of_status(status) - before.of_status(status)

  if gain != 0 {
    <dd
      class="change"
      class.good={(gain > 0) == (status == :clear)}
      data-tip="Since the last change"
    >
      "{if gain > 0 { "+" } else { "−" }}{gain.abs().with_commas()}"
    </dd>
  }
}

// The share of each status, as lengths.
pub view StatusBar(counts: Counts) {
  <div class="status-bar" aria-hidden="true">
    for status in Status.all {
      <span data-status={status.name} style.flex-grow={counts.of_status(status)}></span>
    }
  </div>
}
