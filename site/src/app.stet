// A planner for a beach volleyball arena, which checks the view from every seat.
import widgets/toasts
import widgets/tooltips
import ./state/commands
import ./views/build_panel { BuildPanel }
import ./views/pressing { SteadyPage }
import ./views/reports { Reports }
import ./views/seat_panel { SeatPanel }
import ./views/stage { Stage }
import ./views/top_bar { TopBar }

view Page() {
  <SteadyPage class="app" on.keydown={commands.press(event)}>
    <TopBar/>
    <BuildPanel/>
    <Stage/>
    <aside class="review" aria-label="Review"><SeatPanel/><Reports/></aside>
    <tooltips.Tooltips/>
    <toasts.ToastList/>
  </SteadyPage>
}
