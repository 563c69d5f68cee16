// A planner for a beach volleyball arena, which checks the view from every seat.
import browser
import widgets/toasts
import widgets/tooltips
import ./state/commands
import ./state/dragging
import ./views/build_panel { BuildPanel }
import ./views/reports { Reports }
import ./views/seat_panel { SeatPanel }
import ./views/stage { Stage }
import ./views/top_bar { TopBar }

view Page() {
  // A page that got shorter would scroll, and take what's being dragged from under the pointer.
  var pressed_height = 0

  <div
    class="app"
    style.min-height={if dragging.is_holding { "{@pressed_height}px" } else { none }}
    on.mount={element.on_pointerdown(_ => @pressed_height = element.offset_height, capture: true)}
    on.keydown={commands.press(event)}
  >
    <TopBar/>
    <BuildPanel/>
    <Stage/>
    <aside class="review" aria-label="Review"><SeatPanel/><Reports/></aside>
    <tooltips.Tooltips/>
    <toasts.ToastList/>
  </div>
}
