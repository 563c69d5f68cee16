// A press on the plan or the model, by a mouse or a finger. The press itself can move the drawing,
// and all that keeps that from spoiling it is here, in the order in which it happens:
//
// 1. `SteadyPage` measures the page, so that it can hold still while a thing is held.
// 2. `watch_presses` finishes whatever was being typed, and first notes how the drawing looked.
// 3. The drawing hears the press. It calls `take_focus`, and finds what's there in `drawing_under`.
// 4. It follows the pointer `in_window`. The plan leaves it to state/dragging to tell a click from
//    a drag, and the model leaves that to extra/gestures.
// 5. A finger lifts, and `watch_presses` stops the browser from making a click of that.
import browser
import page { Rect }
import ../rules/plan { Plan }
import ../rules/survey { Survey }
import ../state/arena
import ../state/dragging
import ../state/results

// Choosing a thing can make the page shorter, which would scroll the thing from under the pointer.
pub view SteadyPage(children: view(), ...div) {
  var height_at_press = 0

  <div
    style.min-height={if dragging.is_holding { "{@height_at_press}px" } else { none }}
    on.mount={element.on_pointerdown(_ => @height_at_press = element.offset_height, capture: true)}
    ...
  >
    children()
  </div>
}

const either_drawing = "#plan, #model"

// What's drawn, and where in the window.
pub data Drawing { plan: Plan, survey: Survey, box: Rect }

fn drawing_now() -> Drawing {
  box = page.rect(either_drawing) else panic("the stage has no drawing")
  Drawing { plan: arena.plan, survey: results.survey, box }
}

// When the latest entry was finished, and the drawing from just before that.
var before_entry: (F64, Drawing)? = none

// `frame` is the element that holds either drawing.
pub fn watch_presses(frame: HTMLElement) {
  document.on_change(event => @before_entry = (event.time_stamp, drawing_now()), capture: true)
  frame.on_pointerdown(_ => finish_entry(), capture: true)
  frame.on_touchend(event => prevent_click(event), capture: true)
}

// A press may take a field off the page, and with it whatever was being typed there. A mouse ends
// the entry first, but a finger doesn't.
fn finish_entry() {
  if document.active_element?.as<HTMLInputElement>() is some(field) { field.blur() }
}

// When a finger lifts, the browser would click and focus whatever had come under it by then. The
// buttons that lie over the drawing still need their clicks.
fn prevent_click(lift: Event) {
  if lift.target?.as<Element>()?.closest(either_drawing) is not none { lift.prevent_default() }
}

// With its click prevented, a finger gives nothing the focus, so this does it as a mouse would.
pub fn take_focus(press: PointerEvent) {
  element = browser.event_of(press.handle)?.target?.as<Element>() else return
  if element.closest("[tabindex]") is some(control) {
    control.focus(focus_visible: false, prevent_scroll: true)
  }
}

// The drawing as the person saw it, since an entry that this press finished may have moved it.
pub fn drawing_under(press: PointerEvent) -> Drawing {
  event = browser.event_of(press.handle) else panic("the press is over")
  match @before_entry.take() {
    some((time, drawing)) if time >= event.time_stamp => drawing
    else => drawing_now()
  }
}

// How many pixels a press is to the right of the drawing's middle, and below it.
pub fn Drawing.offset_of(self, press: PointerEvent) -> (F64, F64) {
  (press.client_x - @box.x - @box.width / 2.0, press.client_y - @box.y - @box.height / 2.0)
}

// The same event, with `x` and `y` measured from the window's corner. Its place in the drawing
// won't do for a drag, since that changes when the drawing moves and the hand doesn't.
pub fn in_window(event: PointerEvent) -> PointerEvent {
  PointerEvent { ..event, x: event.client_x, y: event.client_y }
}
