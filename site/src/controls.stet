// Small controls that several panels share.
import icons { Icon }
import widgets/toasts
import ./figures { exact, read_exact }
import ./groups { Amount, least_amount }

pub view IconButton(icon: icons.Drawing, label: Str, ...button) {
  <button type="button" class="ghost icon" aria-label={label} data-tip={label} ...>
    <Icon name={icon}/>
  </button>
}

// A field for an exact figure. An entry that's out of range is turned down, and never rounded.
pub view AmountField(
  label: Str,
  amount: Amount,
  least: Amount = least_amount,
  most: Amount,
  unit: Amount = least_amount,
  on.enter: Amount,
) {
  fn enter(typed: Str) {
    if read_exact(typed) is some(entered)
        and least <= entered <= most
        and entered.units % unit.units == 0 {
      on.enter(entered)
    } else {
      toasts.show(
        "{label} has to be from {exact(least)} to {exact(most)}, in steps of {exact(unit)}.",
        kind: :warning,
      )
    }
  }

  <input
    aria-label={label}
    inputmode="decimal"
    autocomplete="off"
    value={exact(amount)}
    on.change={enter(value)}
  />
}
