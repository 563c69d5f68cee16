// The lines from the chosen seat to each court point, laid over the plan.
import ../rules/sight { is_hidden }
import ../state/arena
import ../state/selection

pub view Sightlines() {
  <g class="sightlines" aria-hidden="true">
    if selection.finding is some(finding) {
      eye = finding.seat.eye()
      for point in arena.plan.points {
        <line
          data-point={point.name}
          class.hidden={is_hidden(point, selection.blockages)}
          x1={eye.x}
          y1={-eye.y}
          x2={point.x}
          y2={-point.y}
        />
      }
      <circle class="eye" cx={eye.x} cy={-eye.y} r="48"/>
    }
    for point in arena.plan.points {
      <circle
        class="point"
        class.hidden={is_hidden(point, selection.blockages)}
        cx={point.x}
        cy={-point.y}
        r="26"
      />
    }
  </g>
}
