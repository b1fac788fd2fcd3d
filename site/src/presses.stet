// Follows each press from landing to lifting, and decides what it's for. A control can't see that
// for itself, so all of the window's listeners are here, and they hear each event before any
// control.
//
// A plain press goes on to its control. Only two kinds of control follow it further: the chart's
// boxes and knobs in dragging.stet, and the sliders in slider.stet.
import browser
import page
import extra/gestures { Motion, Pointers }
import extra/zoomable { Zoomable }
import extra/zoomable/zoom { Extent, Zoom }
import ./dragging
import ./groups { Node }
import ./session

// A double click's second press comes this soon after its first has ended, and within this many
// pixels of it.
const double_time = 500ms
const mouse_reach = 8.0
const finger_reach = 30.0

const most_zoom = 8.0

type Press =
  | plain
  | scroll  // The browser has taken it away, to scroll or because it was interrupted.
  | pinch   // There has been a second finger, anywhere on the screen.
  | repeat  // It's the rest of a double click or tap that opened a panel.

// What the latest press has turned out to be. This lasts until every finger has lifted, and another
// press begins.
var press = Press.plain

pub live is_plain = @press == :plain

// How the latest plain press began, and the box that was selected before it.
type Landing { down: browser.PointerEvent, selected: Node? }

var last_landing: Landing? = none

var fingers_on_chart = Pointers.new()

pub fn listen() {
  window.on_pointerdown(event => land(event), capture: true)
  window.on_pointerup(event => lift(event), capture: true)
  window.on_pointercancel(event => lose(event), capture: true)
  window.on_mousedown(event => stop_unless_plain(event), capture: true)
  window.on_click(event => stop_unless_plain(event), capture: true)
}

// The frame that pans and zooms the chart. Zoomable follows a plain press on open water, but never
// hears of a finger that lands on a box or a knob, or of a press that's stopped here.
pub view ChartFrame(edit zoom: Zoom, children: view()) {
  fn listen_for_moves() { window.on_pointermove(event => follow(event), capture: true) }

  fn follow(event: browser.PointerEvent) {
    if move(event) is some(motion)
        and page.rect(".chart") is some(frame)
        and page.rect("#web") is some(web) {
      across = Extent(frame.width, web.width / @zoom.scale)
      down = Extent(frame.height, web.height / @zoom.scale)
      @zoom.follow(motion, across, down, most_zoom)
    }
  }

  <Zoomable
    label="Chart of the food web"
    fills={true}
    most={most_zoom}
    zoom={edit @zoom}
    on.mount={listen_for_moves()}
  >
    children()
  </Zoomable>
}

fn land(event: browser.PointerEvent) {
  if event.is_primary { @fingers_on_chart = Pointers.new() }
  if event.pointer_type == "touch"
      and event.target_element?.closest(".chart") is not none
      and in_frame(event) is some(finger) {
    @fingers_on_chart.press(finger)
  }

  @press = if not event.is_primary {
    :pinch
  } else if repeats_an_opening(event) {
    :repeat
  } else {
    :plain
  }

  if @is_plain {
    @last_landing = Landing { down: event, selected: session.selected }
  } else {
    cancel_drags()
    event.stop_propagation()
  }
}

// Returns how the fingers have moved the chart, if that isn't left to Zoomable or to a box.
fn move(event: browser.PointerEvent) -> Motion? {
  if @fingers_on_chart.count() == 0 { return none }
  motion = @fingers_on_chart.move(try in_frame(event))
  match @press {
    :plain | :scroll => none
    :pinch | :repeat => {
      event.stop_propagation()
      motion
    }
  }
}

fn lift(event: browser.PointerEvent) {
  forget_finger(event)
  if @is_plain { await_second_press() }
}

// A finger that's left on the chart goes on moving it.
fn lose(event: browser.PointerEvent) {
  forget_finger(event)
  @press = if @fingers_on_chart.count() > 0 { :pinch } else { :scroll }
  cancel_drags()
}

fn forget_finger(event: browser.PointerEvent) {
  @fingers_on_chart.cancel(PointerEvent { id: event.pointer_id })
}

// Takes back what the press had begun, on a slider or on the chart.
fn cancel_drags() {
  session.drop_trial()
  dragging.drop_held()
}

// A click that a key made has no count.
fn stop_unless_plain(event: MouseEvent) {
  if @is_plain or event.detail == 0 { return }
  event.prevent_default()
  event.stop_propagation()
}

action await_second_press() {
  restart if running

  await sleep(double_time)
}

// Opening a panel can put anything under the pointer, since it may also scroll the page. A control
// that's still there, such as Undo or a box, takes its second press as usual.
fn repeats_an_opening(event: browser.PointerEvent) -> Bool {
  first = @last_landing else return false
  reach = if event.pointer_type == "mouse" { mouse_reach } else { finger_reach }

  await_second_press.running
    and session.selected is not none
    and session.selected != first.selected
    and (event.client_x - first.down.client_x).hypot(event.client_y - first.down.client_y) <= reach
    and not is_same_control(first.down, event)
}

fn is_same_control(first: Event, second: Event) -> Bool {
  control = second.target_element?.closest("button, [role=button]") else return false
  control.contains(first.target_element)
}

// The finger as extra/gestures takes it, measured from the corner of the chart's frame.
fn in_frame(event: browser.PointerEvent) -> PointerEvent? {
  frame = try page.rect(".chart")
  PointerEvent {
    id: event.pointer_id,
    touch: true,
    x: event.client_x - frame.x,
    y: event.client_y - frame.y,
    client_x: event.client_x,
    client_y: event.client_y,
  }
}
