// The middle of the page: the counts, and the site as a plan or as a model.
import browser
import ./obstacles { SpotlightNote }
import ./site_model { SiteModel }
import ./site_plan { SitePlan }
import ./totals { Totals }

pub view Stage() {
  var is_model = false

  <main class="stage">
    <Totals/>
    <div class="drawing" on.mount={element.on_pointerdown(_ => finish_entry(), capture: true)}>
      if @is_model { <SiteModel/> } else { <SitePlan/> }
      <div class="segmented" role="group" aria-label="Show the site as">
        <button aria-pressed={not @is_model} on.click={@is_model = false}>"Plan"</button>
        <button aria-pressed={@is_model} on.click={@is_model = true}>"3D"</button>
      </div>
      <SpotlightNote/>
    </div>
  </main>
}

// A press on the drawing may take a field off the page, and with it whatever was being typed there.
// A mouse ends the entry first, but a finger doesn't.
fn finish_entry() {
  if document.active_element?.as<HTMLInputElement>() is some(field) { field.blur() }
}
