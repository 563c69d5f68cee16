// What every seat has to see, and what the crowd wears.
import ../rules/court { CourtPoint }
import ../rules/plan { Headwear }
import ../state/arena
import ../state/editing
import ./court_marks { CourtMarks }

pub view Conditions() {
  <div class="conditions">
    <p>"A seat is clear only if it sees every ticked point. Click one to add or drop it."</p>
    <div class="court">
      <svg viewBox="-1100 -550 2200 1100" aria-hidden="true"><CourtMarks/></svg>
      for point in CourtPoint.all {
        <input
          type="checkbox"
          aria-label={point.label}
          data-tip={describe(point)}
          style.left="{50.0 + F64(point.x) / 22.0}%"
          style.top="{50.0 - F64(point.y) / 11.0}%"
          checked={arena.plan.points.has(point)}
          on.change={editing.toggle_point(point)}
        />
      }
    </div>
    <div class="crowd">
      <span id="crowd-wears">"The crowd wears"</span>
      <div class="segmented" role="group" aria-labelledby="crowd-wears">
        for headwear in Headwear.all {
          <button
            aria-pressed={arena.plan.headwear == headwear}
            on.click={editing.change(plan => plan.headwear = headwear)}
          >
            {headwear.label}
          </button>
        }
      </div>
    </div>
  </div>
}

fn describe(point: CourtPoint) -> Text {
  height = if point.z == 0 { "on the sand" } else { "{(F64(point.z) / 100.0).to_fixed(2)} m up" }
  "{point.label}, {height}"
}
