// A press first enters what's typed, and then acts on the control that was pressed. A field makes
// its entry when it loses the focus, so each control has only to move the focus at the right time.
//
// - One that's clicked calls `wait_for_click`. An entry can move the panel's controls, and if that
//   came as the press began, the click would miss. Once it has landed, a button takes the focus, a
//   menu takes it as it opens, and a label hands it to its own field.
// - One that's dragged calls `enter_now`, since its drag has to start from what was entered, and a
//   finger that drags never moves the focus. Those are the sliders, and the chart's boxes and
//   knobs.
import browser
import page

// Leaves the focus in the field for now. Call this from `on.mousedown`, which a tap sends too.
pub fn wait_for_click(event: PointerEvent) { event.prevent_default() }

// Gives the focus to the element with this id. Call this from `on.pointerdown`.
pub fn enter_now(id: Str) { Window.focus(id) }

// Every button in the side panel is one of these. `on.click` is called once the entry has been made
// and drawn, if the button is still there. So key a button by any figure that it offers.
pub view PanelButton(on.click, children: view(), ...button) {
  var drawn: HTMLElement? = none

  <button
    type="button"
    on.mount={@drawn = element}
    on.mousedown={wait_for_click(event)}
    on.click={
      if @drawn is some(own) {
        own.focus(focus_visible: event.click_count == 0, prevent_scroll: true)
      }
      await next_draw()  // The field's handlers can't run until this one waits.
      await next_draw()  // This draws what they entered.
      on.click()
    }
    ...
  >
    children()
  </button>
}

// The words above and below a field.
pub view PanelLabel(label: Str, hint: Str, children: view()) {
  var has_focus = false

  // A press on the field itself is left to the browser, and so is one while the field is in use.
  fn press_words(event: PointerEvent) {
    if event.target_is_self and not @has_focus { wait_for_click(event) }
  }

  <label
    on.mousedown={press_words(event)}
    on.focusin={@has_focus = true}
    on.focusout={@has_focus = false}
  >
    {label}
    children()
    <small on.mousedown={press_words(event)}>{hint}</small>
  </label>
}
