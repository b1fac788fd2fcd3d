// Tells which presses aren't meant for the control that they land on. A control can't see that for
// itself, so this listens to the whole window, and hears each event before any control does.
import browser
import ./session

// Whether the latest press has turned out to be a scroll, or one of several fingers. This lasts
// until every finger has lifted, and another press begins.
pub var is_stray = false

pub fn listen() {
  window.on_pointerdown(
    event => if event.is_primary { @is_stray = false } else { disregard() },
    capture: true,
  )
  window.on_pointercancel(_ => disregard(), capture: true)
}

fn disregard() {
  @is_stray = true
  session.drop_trial()
}
