// A planner for a beach volleyball arena, which checks the view from every seat.
import widgets/tooltips
import ./views/seat_panel { SeatPanel }
import ./views/site_plan { SitePlan }
import ./views/totals { Totals }

view Page() {
  <div class="app">
    <header class="top"><h1>"Sightlines"</h1></header>
    <main class="stage">
      <Totals/>
      <div class="drawing"><SitePlan/></div>
    </main>
    <aside class="review"><SeatPanel/></aside>
    <tooltips.Tooltips/>
  </div>
}
