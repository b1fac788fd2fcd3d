// Tells which presses aren't meant for the control that they land on. A control can't see that for
// itself, so this listens to the whole window, and hears each event before any control does.
import browser
import ./dragging
import ./groups { Node }
import ./session

// A double click's second press comes this soon after its first has ended, and within this many
// pixels of it.
const double_time = 500ms
const mouse_reach = 8.0
const finger_reach = 30.0

// Whether the latest press has turned out to be a scroll, one of several fingers, or the rest of a
// double click that opened a panel. This lasts until every finger has lifted, and another press
// begins.
pub var is_stray = false

// The latest press that counted, and the box that was selected before it.
type Press { down: browser.PointerEvent, selected: Node? }

var last: Press? = none

pub fn listen() {
  window.on_pointerdown(event => begin(event), capture: true)
  window.on_pointerup(_ => if not @is_stray { await_second_press() }, capture: true)
  window.on_pointercancel(_ => disregard(), capture: true)
  window.on_mousedown(event => drop_if_stray(event), capture: true)
  window.on_click(event => drop_if_stray(event), capture: true)
}

fn begin(event: browser.PointerEvent) {
  if not event.is_primary or repeats_an_opening(event) {
    disregard()
    event.stop_propagation()
  } else {
    @is_stray = false
    @last = Press { down: event, selected: session.selected }
  }
}

action await_second_press() {
  restart if running

  await sleep(double_time)
}

fn disregard() {
  @is_stray = true
  session.drop_trial()
  dragging.drop_held()
}

// A click that a key made has no count.
fn drop_if_stray(event: MouseEvent) {
  if not @is_stray or event.detail == 0 { return }
  event.prevent_default()
  event.stop_propagation()
}

// Opening a panel can put anything under the pointer, since it may also scroll the page. A control
// that's still there, such as Undo or a box, takes its second press as usual.
fn repeats_an_opening(event: browser.PointerEvent) -> Bool {
  first = @last else return false
  reach = if event.pointer_type == "mouse" { mouse_reach } else { finger_reach }

  await_second_press.running
    and session.selected is not none
    and session.selected != first.selected
    and (event.client_x - first.down.client_x).hypot(event.client_y - first.down.client_y) <= reach
    and not is_same_control(first.down, event)
}

fn is_same_control(first: Event, second: Event) -> Bool {
  control = second.target_element?.closest("button, [role=button]") else return false
  control.contains(first.target_element)
}
