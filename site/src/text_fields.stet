// The side panel's fields for figures and names.
import browser
import unicode
import widgets/shortcuts
import widgets/toasts
import ./diet { Percent }
import ./figures {
  exact, exact_percent, has_stray_comma, most_percent, percent_step, read_exact, read_percent,
}
import ./groups { Amount, Name, least_amount }
import ./session

// A phone's keypad has only its own language's decimal mark. Unless that's a point, fields ask for
// the whole keyboard.
var has_point_on_keypad = reader_writes_points()

// `locale` can't say, since it goes by the page's language.
fn reader_writes_points() -> Bool {
  numbers = NumberFormat(navigator.language) catch _ { return false }
  numbers.format(0.5).has('.')
}

// Every text field in the side panel is one of these. It shows `text` unless it's being typed in.
// An entry is made by pressing Enter, or by typing and then leaving, even if it's the text that was
// shown.
view Field(label: Str, text: Text, on.enter: Text, ...input) {
  var drawn: HTMLInputElement? = none

  // `on.beforeinput` sets this, since a field with an `on.input` isn't left until after a press
  // on the chart.
  var is_typing = false

  fn drop_typing() {
    @is_typing = false
    if @drawn is some(own) { own.value = text }
  }

  fn enter(typed: Str) {
    drop_typing()
    on.enter(typed)
  }

  // The browser's own undo, as from a menu, goes on into the other fields. So it's never run.
  fn note_edit(change: Event?) {
    if change?.as<InputEvent>() is some(input) and input.input_type.starts_with("history") {
      input.prevent_default()
      drop_typing()
    } else {
      @is_typing = true
    }
  }

  fn press(event: KeyEvent, typed: Str) {
    match shortcuts.keys_of(event) else return {
      "mod+z" => if @is_typing { drop_typing() } else { session.undo() }
      "mod+shift+z" => if not @is_typing { session.redo() }
      _ if event.key == "Enter" => enter(typed)
      else => return
    }

    event.prevent_default()
  }

  // Leaving is heard twice, and whichever comes first makes the entry. Only `change` comes before a
  // mouse's press on the chart, which measures what the entry has redrawn. But the browser sends
  // none if the text is as it was when the field got the focus, so `blur` catches the rest.
  <input
    aria-label={label}
    value={text}
    on.mount={@drawn = element}
    on.beforeinput={note_edit(browser.event_of(event.handle))}
    on.change={if value != text { enter(value) }}
    on.blur={if @is_typing { enter(value) }}
    on.keydown={press(event, value)}
    ...
  />
}

pub view AmountField(
  label: Str,
  amount: Amount,
  least: Amount = least_amount,
  most: Amount,
  on.enter: Amount,
) {
  fn enter(typed: Str) {
    if read_exact(typed) is some(entered) and least <= entered <= most {
      on.enter(entered)
    } else {
      refuse(label, typed, least, most, least_amount)
    }
  }

  <FigureField label={label} text={exact(amount)} on.enter={enter(value)}/>
}

pub view PercentField(label: Str, percent: Percent, on.enter: Percent) {
  fn enter(typed: Str) {
    if read_percent(typed) is some(entered) {
      on.enter(entered)
    } else {
      refuse(label, typed, 0, most_percent, percent_step)
    }
  }

  <FigureField label={label} text={exact_percent(percent)} on.enter={enter(value)}/>
}

view FigureField(label: Str, text: Text, on.enter: Text) {
  <Field
    label={label}
    text={text}
    inputmode={if @has_point_on_keypad { "decimal" } else { "text" }}
    autocomplete="off"
    on.enter={on.enter(value)}
  />
}

// Says why a figure is turned down. One that's out of range or too fine is never rounded.
fn refuse(label: Str, typed: Str, least: Amount, most: Amount, step: Amount) {
  reason = if has_stray_comma(typed) {
    "Use a point for decimals, as in 0.8."
  } else {
    "{label} has to be from {exact(least)} to {exact(most)}, in steps of {exact(step)}."
  }

  toasts.show(reason, kind: :warning)
}

// `name` is plain text, so that an entry which isn't a Name comes here to be explained.
pub view NameField(label: Str, name: Text, on.enter: Name) {
  fn enter(typed: Str) {
    if Name.of(typed) is some(entered) { return on.enter(entered) }
    toasts.show(
      if typed.is_blank() { "Enter a name." } else { "That name is too long." },
      kind: :warning,
    )
  }

  <Field class="title" label={label} text={name} on.enter={enter(unicode.trim(value))}/>
}
