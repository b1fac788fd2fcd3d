// The side panel's slider. A finger sets it only by a tap or a sideways drag, and only while
// presses.stet finds the press to be a plain one.
import browser
import page
import ./entering
import ./presses
import ./session

// What a finger is doing on a slider. One that's `braking` has landed to stop the page gliding,
// which the browser shows by not letting its touch be cancelled.
type Finger = away | landed | braking | moved

// `on.slide` should call `session.try_out`. A drag or a tap is kept as one step of Undo.
pub view Slider(
  label: Str,
  position: Int,
  least: Int,
  most: Int,
  disabled: Bool = false,
  on.slide: Int,
  ...input,
) {
  var id = page.uuid()
  var finger = Finger.away

  // The browser moves the thumb as soon as a finger lands, though it may have come to scroll. So
  // that position waits here until the finger lifts, or slides to another.
  var landing: Int? = none

  // The browser takes a tap just beside a slider for one on it. Unless the panel has a listener
  // too, that touch can't be cancelled, and so would pass for braking.
  fn listen_round(slider: HTMLElement) {
    if slider.closest("aside") is some(panel) {
      panel.on_touchstart(_ => {}, passive: false)
    }
  }

  fn land(touch: Event?) {
    @finger = if touch?.cancelable == false { :braking } else { :landed }
  }

  fn slide(to: Int) {
    @landing = if @finger == :landed { to } else { none }
    if @finger == :away or (@finger == :moved and presses.is_plain) { on.slide(to) }
  }

  fn lift() {
    if @landing.take() is some(tapped) and presses.is_plain { on.slide(tapped) }
    @finger = :away
    session.keep_trial()
  }

  // If the entry that a finger ends disables the slider, the browser would go on to tap whatever is
  // now under the finger. So `on.touchend` prevents that.
  <input
    id="slider-{@id}"
    type="range"
    aria-label={label}
    disabled={disabled}
    min={least}
    max={most}
    value={position.clamp(least, most)}
    on.mount={listen_round(element)}
    on.pointerdown={entering.enter_now("slider-{@id}")}
    on.touchstart={land(browser.event_of(event.handle))}
    on.touchmove={@finger = :moved}
    on.touchend={
      if disabled { event.prevent_default() }
      lift()
    }
    on.touchcancel={lift()}
    on.input={slide(value)}
    on.change={session.keep_trial()}
    on.pointerup={session.keep_trial()}
    on.blur={session.keep_trial()}
    ...
  />
}
