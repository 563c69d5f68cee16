// The site from above.
import ../rules/court { free_zone, half_length, half_width }
import ../rules/plan { Site }
import ../state/arena
import ./court_marks { CourtMarks }
import ./plan_items { ItemShape, placement_of }

const margin = 150

pub view SitePlan() {
  live reach = (arena.plan.site.length * 50 + margin, arena.plan.site.width * 50 + margin)

  <svg
    id="plan"
    viewBox="{-@reach.0} {-@reach.1} {2 * @reach.0} {2 * @reach.1}"
    role="group"
    aria-label="Site plan"
  >
    <Ground site={arena.plan.site}/>
    for item in arena.plan.items {
      <g class="item" aria-label={item.name} transform={placement_of(item)}>
        <ItemShape item={item} findings={arena.survey.findings}/>
      </g>
    }
  </svg>
}

view Ground(site: Site) {
  (east, south) = (site.length * 50, site.width * 50)
  (zone_east, zone_south) = (half_length + free_zone, half_width + free_zone)

  <g aria-hidden="true">
    <rect class="sand" x={-east} y={-south} width={2 * east} height={2 * south} rx="40"/>
    <rect
      class="free-zone"
      x={-zone_east}
      y={-zone_south}
      width={2 * zone_east}
      height={2 * zone_south}
    />
    <CourtMarks/>
    <path class="ruler" d="M{100 - east} {south - 130}v30h500v-30"/>
    <text x={350 - east} y={south - 170}>"5 m"</text>
    <path class="ruler" d="M{east - 150} {330 - south}v-140m-35 50l35-50l35 50"/>
    <text x={east - 150} y={120 - south}>"N"</text>
  </g>
}
