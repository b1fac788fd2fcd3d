// Zooms the chart with two fingers. Its frame could do that by itself on open water, but it never
// hears of a finger that lands on a box or a knob.
import browser
import page
import extra/gestures { Pointers }
import extra/zoomable/zoom { Extent, Zoom }
import ./presses

pub const most_zoom = 8.0

// The fingers that landed in the frame.
var fingers = Pointers.new()

pub fn press(event: browser.PointerEvent) {
  if event.is_primary { @fingers = Pointers.new() }
  if event.pointer_type == "touch" and event.target_element?.closest(".chart") is not none {
    @fingers.press(in_frame(event) else return)
  }
}

// From when a second finger lands until they've all lifted, this moves the chart in the frame's
// place.
pub fn move(event: browser.PointerEvent, edit shown: Zoom) {
  if @fingers.count() == 0 { return }
  moved = @fingers.move(in_frame(event) else return)
  if not presses.is_stray { return }

  event.stop_propagation()
  if moved is some(motion)
      and page.rect(".chart") is some(frame)
      and page.rect("#web") is some(web) {
    across = Extent(frame.width, web.width / shown.scale)
    down = Extent(frame.height, web.height / shown.scale)
    shown.follow(motion, across, down, most_zoom)
  }
}

pub fn lift(event: browser.PointerEvent) { @fingers.cancel(PointerEvent { id: event.pointer_id }) }

fn in_frame(event: browser.PointerEvent) -> PointerEvent? {
  frame = try page.rect(".chart")
  PointerEvent {
    id: event.pointer_id,
    touch: true,
    x: event.client_x - frame.x,
    y: event.client_y - frame.y,
    client_x: event.client_x,
    client_y: event.client_y,
  }
}
