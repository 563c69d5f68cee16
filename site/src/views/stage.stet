// The middle of the page: the counts, and the site as a plan or as a model.
import browser
import ./obstacles { SpotlightNote }
import ./pressing { watch_presses }
import ./site_model { SiteModel }
import ./site_plan { SitePlan }
import ./totals { Totals }

pub view Stage() {
  var is_model = false

  <main class="stage">
    <Totals/>
    <div class="drawing" on.mount={watch_presses(element)}>
      if @is_model { <SiteModel/> } else { <SitePlan/> }
      <div class="segmented" role="group" aria-label="Show the site as">
        <button aria-pressed={not @is_model} on.click={@is_model = false}>"Plan"</button>
        <button aria-pressed={@is_model} on.click={@is_model = true}>"3D"</button>
      </div>
      <SpotlightNote/>
    </div>
  </main>
}
