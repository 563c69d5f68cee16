// How much sand there is this week.
import ../rules/plan { Site }
import ../rules/settings { Range }
import ../state/arena
import ../state/editing
import ./dial { Dial }

const range = Range { least: 30, most: 100, step: 1, unit: :whole_metres }

pub view SiteSettings(site: Site) {
  <h3>"This week's sand"</h3>
  <Dial
    label="West to east"
    range={range}
    amount={site.length}
    on.slide={editing.preview(plan => plan.site.length = value)}
    on.settle={arena.keep_preview()}
  />
  <Dial
    label="North to south"
    range={range}
    amount={site.width}
    on.slide={editing.preview(plan => plan.site.width = value)}
    on.settle={arena.keep_preview()}
  />
}
