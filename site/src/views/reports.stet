// The tabs under the view from the seat.
import widgets/tabs
import ./conditions { Conditions }
import ./obstacles { Obstacles }
import ./stands { Stands }

table Report | title: Str {
  obstacles  | "Worst obstacles"
  stands     | "Stands"
  conditions | "Points and crowd"
}

pub view Reports() {
  var report = Report.obstacles

  <section class="reports">
    <tabs.Tabs
      id="reports"
      aria-label="Reports"
      items={Report.all}
      selected={@report}
      on.select={@report = value}
    >
      view label(tab) { {tab.title} }
    </tabs.Tabs>
    <tabs.Panel id="reports">
      match @report {
        :obstacles => <Obstacles/>
        :stands => <Stands/>
        :conditions => <Conditions/>
      }
    </tabs.Panel>
  </section>
}
