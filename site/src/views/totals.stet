// How many seats have each status, and a warning of anything in the free zone.
import icons { Icon }
import ../rules/plan { Plan }
import ../rules/tally { Counts, Status }
import ../rules/trespass { trespassers }
import ../rules/wording { warn_of }
import ../state/arena

pub view Totals() {
  <section class="totals" aria-label="Seat counts">
    <dl>
      for status in Status.all {
        <div data-status={status.name}>
          <dt>{status.label}</dt>
          <dd class="figure">{arena.counts.of_status(status).with_commas()}</dd>
          <Change status={status}/>
        </div>
      }
      <div><dt>"All seats"</dt><dd class="figure">{arena.counts.total().with_commas()}</dd></div>
    </dl>
    <StatusBar counts={arena.counts}/>
    <Trespass/>
  </section>
}

// During a drag, the warning takes the space that it had before, so the plan doesn't jump.
view Trespass() {
  <div class="trespass" class.held={arena.is_previewing}>
    if arena.is_previewing {
      <div class="stand-in"><Warning plan={arena.saved_plan}/></div>
    }
    <div role="status"><Warning plan={arena.plan}/></div>
  </div>
}

view Warning(plan: Plan) {
  items = trespassers(plan)

  if not items.is_empty() {
    <p class="alert warning"><Icon name={icons.triangle_alert}/>{warn_of(items)}</p>
  }
}

// What the latest change did to one count.
view Change(status: Status) {
  earlier = arena.earlier_counts else return
  gain = arena.counts.of_status(status) - earlier.of_status(status)

  if gain != 0 {
    <dd
      class="change"
      class.good={(gain > 0) == (status == :clear)}
      data-tip="Since the last change"
    >
      "{if gain > 0 { "+" } else { "−" }}{gain.abs().with_commas()}"
    </dd>
  }
}

// The share of each status, as lengths.
pub view StatusBar(counts: Counts) {
  <div class="status-bar" aria-hidden="true">
    for status in Status.all {
      <span data-status={status.name} style.flex-grow={counts.of_status(status)}></span>
    }
  </div>
}
