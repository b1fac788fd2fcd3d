// Small controls that several panels share.
import browser
import icons { Icon }
import page
import widgets/menus { Menu, MenuItem }
import widgets/toasts
import ./figures { exact, read_exact }
import ./groups { Amount, Node, least_amount }
import ./session

pub view IconButton(icon: icons.Drawing, label: Str, ...button) {
  <button type="button" class="ghost icon" aria-label={label} data-tip={label} ...>
    <Icon name={icon}/>
  </button>
}

// Every button in the side panel is one of these. An entry can move the panel's controls, so a
// press leaves the focus in the field until it has become a click. Then the entry is made and
// drawn, and `on.click` is called if the button is still there. So key a button by any figure that
// it offers.
pub view PanelButton(on.click, children: view(), ...button) {
  var drawn: HTMLElement? = none

  <button
    type="button"
    on.mount={@drawn = element}
    on.mousedown.prevent={}
    on.click={
      if @drawn is some(own) {
        own.focus(focus_visible: event.click_count == 0, prevent_scroll: true)
      }
      await next_draw()  // The field's handlers can't run until this one waits.
      await next_draw()  // This draws what they entered.
      on.click()
    }
    ...
  >
    children()
  </button>
}

pub view PanelIconButton(icon: icons.Drawing, label: Str, on.click, ...button) {
  <PanelButton class="ghost icon" aria-label={label} data-tip={label} on.click={on.click()} ...>
    <Icon name={icon}/>
  </PanelButton>
}

// A field for an exact figure, which is entered by pressing Enter, or by typing and then leaving.
// That counts even if it's the figure that was shown, for which the browser sends no `change`.
// An entry that's out of range is turned down, and never rounded.
pub view AmountField(
  label: Str,
  amount: Amount,
  least: Amount = least_amount,
  most: Amount,
  unit: Amount = least_amount,
  on.enter: Amount,
) {
  // `on.beforeinput` sets this, since a field with an `on.input` isn't left until after a press
  // on the chart.
  var is_typing = false

  fn enter(typed: Str) {
    @is_typing = false
    if read_exact(typed) is some(entered)
        and least <= entered <= most
        and entered.units % unit.units == 0 {
      on.enter(entered)
    } else {
      toasts.show(
        "{label} has to be from {exact(least)} to {exact(most)}, in steps of {exact(unit)}.",
        kind: :warning,
      )
    }
  }

  <input
    aria-label={label}
    inputmode="decimal"
    autocomplete="off"
    value={exact(amount)}
    on.beforeinput={@is_typing = true}
    on.change={enter(value)}
    on.blur={if @is_typing { enter(value) }}
    on.keydown={
      if event.key == "Enter" and value == exact(amount) {
        event.prevent_default()  // Otherwise the key itself would count as typing.
        enter(value)
      }
    }
  />
}

// `on.slide` should call `session.try_out`. However the drag ends, it's kept as one step of Undo.
pub view Slider(
  label: Str,
  position: Int,
  least: Int,
  most: Int,
  disabled: Bool = false,
  on.slide: Int,
  ...input,
) {
  var id = page.uuid()

  // A finger that drags doesn't move the focus, so the press does, to end any entry in a field.
  // If that disables the slider, the browser would go on to tap whatever is now under the finger.
  <input
    id="slider-{@id}"
    type="range"
    aria-label={label}
    disabled={disabled}
    min={least}
    max={most}
    value={position.clamp(least, most)}
    on.pointerdown={Window.focus("slider-{@id}")}
    on.touchend={if disabled { event.prevent_default() }}
    on.input={on.slide(value)}
    on.change={session.keep_trial()}
    on.pointerup={session.keep_trial()}
    on.pointercancel={session.keep_trial()}
    on.blur={session.keep_trial()}
    ...
  />
}

// Offers each group that has no arrow to `taker` yet.
pub view JoinMenu(title: Str, taker: Node) {
  live unjoined = session.bay.positions().filter(food => not session.bay.is_joined(food, taker))

  // As with a PanelButton, the press ends no entry. The menu does, by taking the focus as it opens.
  <Menu class="small" disabled={@unjoined.is_empty()} on.mousedown.prevent={}>
    view label() { <Icon name={icons.plus}/> {title} }
    for food in @unjoined {
      <MenuItem on.click={session.change(work => work.join(food, taker))}>
        if taker == :group(food) { "Its own kind" } else { {session.bay.groups[food].name} }
      </MenuItem>
    }
  </Menu>
}

pub view GroupLink(at: Size, name: Str) {
  <button class="link" on.click={session.select(:group(at))}>{name}</button>
}
