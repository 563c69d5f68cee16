// A press on the plan or the model. It finishes whatever was being typed, which can move or rescale
// the drawing before the press is heard, so it's judged by the drawing as the person saw it.
import browser
import page { Rect }
import ../rules/plan { Plan }
import ../rules/survey { Survey }
import ../state/arena
import ../state/results

// What's drawn, and where in the window.
pub data Drawing { plan: Plan, survey: Survey, box: Rect }

// When the latest entry was finished, and the drawing from just before that.
var before_entry: (F64, Drawing)? = none

fn drawing_now() -> Drawing {
  box = page.rect("#plan, #model") else panic("the stage has no drawing")
  Drawing { plan: arena.plan, survey: results.survey, box }
}

pub fn watch_entries(frame: HTMLElement) {
  document.on_change(event => @before_entry = (event.time_stamp, drawing_now()), capture: true)

  // A press may take a field off the page, and with it whatever was being typed there. A mouse ends
  // the entry first, but a finger doesn't.
  frame.on_pointerdown(_ => finish_entry(), capture: true)
}

fn finish_entry() {
  if document.active_element?.as<HTMLInputElement>() is some(field) { field.blur() }
}

pub fn drawing_under(event: PointerEvent) -> Drawing {
  press = browser.event_of(event.handle) else panic("the press is over")
  match @before_entry.take() {
    some((time, drawing)) if time >= press.time_stamp => drawing
    else => drawing_now()
  }
}

// How many pixels a press is to the right of the drawing's middle, and below it.
pub fn Drawing.offset_of(self, event: PointerEvent) -> (F64, F64) {
  (event.client_x - @box.x - @box.width / 2.0, event.client_y - @box.y - @box.height / 2.0)
}

// When a finger lifts, the browser would click and focus whatever had come under it by then. So the
// drawings prevent `touchend`, and this gives the focus to what was pressed, as a mouse would.
pub fn take_focus(event: PointerEvent) {
  pressed = browser.event_of(event.handle)?.target?.as<Element>() else return
  if pressed.closest("[tabindex]") is some(control) {
    control.focus(focus_visible: false, prevent_scroll: true)
  }
}
