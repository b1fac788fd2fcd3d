// Ctrl+Z and Ctrl+Shift+Z in the side panel's fields. These run in Chromium, whose fields have an
// undo of their own.
import random
import test_tabs { BrowserTab, css, role }
import ./helpers {
  arrows_to, box_figures, cod_shares, enter, open_on, panel_fields, pinned, select_box, standing,
  stop_morsels,
}

with test_tabs

fn open_cod() -> BrowserTab {
  tab = open_on(:desktop)
  stop_morsels(tab)
  select_box(tab, "Cod")
  tab
}

test "Ctrl+Z and Ctrl+Shift+Z in a share's field undo and redo whole entries" {
  tab = open_cod()
  enter(tab, "Share of Krill", "30")
  enter(tab, "Share of Herring", "40")
  presses: List<(Text, List<Text>)> = [
    ("ctrl+z", ["30", "46.6", "18.7", "4.7"]),
    ("ctrl+z", ["25", "50", "20", "5"]),
    ("ctrl+shift+z", ["30", "46.6", "18.7", "4.7"]),
  ]

  for (key, diet) in presses {
    tab.press(key)
    expect cod_shares(tab) == diet and arrows_to(tab, "Cod") == diet.map(share => "{share}%")
  }

  tab.click("Back to the whole bay")
  expect arrows_to(tab, "Cod") == ["30%", "46.6%", "18.7%", "4.7%"]
}

test "Ctrl+Z takes back typing first, and leaves the other fields alone" {
  tab = open_cod()
  enter(tab, "Living weight", "300")
  tab.click("Stop eating Cod")
  tab.click("Share of Krill")
  tab.type("Share of Krill", "77")
  tab.press("ctrl+z")
  expect tab.value("Share of Krill") == "26.3" and pinned(tab).is_empty()
  expect arrows_to(tab, "Cod").size == 3 and tab.value("Living weight") == "300"
  tab.press("ctrl+z")
  expect cod_shares(tab) == ["25", "50", "20", "5"] and tab.value("Living weight") == "300"
  tab.click("Back to the whole bay")
  tab.click("Select Cod")
  expect cod_shares(tab) == ["25", "50", "20", "5"] and tab.value("Living weight") == "300"
}

fn press_if_enabled(tab: BrowserTab, button: Str) {
  if tab.is_enabled(role(:button, button)) { tab.press_in(role(:button, button), "enter") }
}

// One tab has keys pressed in its fields. The other gets only the entries that should come of
// them, and uses the buttons. Few figures are typed, so that they often match earlier ones.
test "whatever is typed, entered and taken back, the keys in a field do what the buttons do" {
  set_time_limit(5m)
  (seed, box): (Int, Text?) = each((1, "Seals"), (2, "Seals"), (3, "Trawlers"), (4, none))
  (keyed, model) = (open_on(:desktop, browser: "keyed"), open_on(:desktop, browser: "model"))
  for tab in [keyed, model] {
    stop_morsels(tab)
    if box is some(name) { select_box(tab, name) }
  }

  fields = panel_fields(model).filter(field => model.attribute(field, "type") != "range")
  var rng = random.new(seed)
  for turn in 0..14 {
    // The shares and catches come last, and are the likeliest.
    field = fields[fields.size - 1 - min(rng.below(fields.size), rng.below(fields.size))]
    keyed.focus(field)
    var typing: Text? = none
    for step in 0..6 {
      match if step == 5 { 5 } else { rng.below(5) } {
        0 | 1 => {
          typed = ["30", "70", "12.5", " "][rng.below(4)]
          keyed.type(field, typed)
          typing = "{typed}"
          if rng.below(2) == 0 {
            keyed.press("enter")
            enter(model, field, typed)
            typing = none
          }
        }
        2 | 3 => {
          keyed.press("ctrl+z")
          if typing.take() is none { press_if_enabled(model, "Undo") }
        }
        4 => {
          keyed.press("ctrl+shift+z")
          if typing is none { press_if_enabled(model, "Redo") }
        }
        else => {
          if typing.take() is some(typed) { enter(model, field, typed) }
          for tab in [keyed, model] { tab.focus(css("aside")) }
        }
      }

      for other in fields {
        shown = if other == field and typing is some(typed) { typed } else { model.value(other) }
        expect (turn, step, other, keyed.value(other)) == (turn, step, other, shown)
      }
    }

    expect (turn, standing(keyed)) == (turn, standing(model))
  }
}

test "Ctrl+Z and Ctrl+Shift+Z go on working after an entry or an undo takes their field away" {
  tab = open_cod()
  enter(tab, "Share of Krill", "0")
  tab.press("ctrl+z")
  expect cod_shares(tab) == ["25", "50", "20", "5"]

  enter(tab, "Living weight", "300")
  select_box(tab, "Seals")
  tab.press_in("Name", "ctrl+z")
  expect tab.value("Name") == "Cod" and tab.value("Living weight") == "250"
  tab.press("ctrl+shift+z")
  expect tab.value("Name") == "Seals" and box_figures(tab, "Cod")[1] == "103% used"
}

test "a field keeps the focus when Ctrl+Z puts a plant in an animal's place" {
  tab = open_on(:desktop)
  select_box(tab, "Kelp")
  tab.click("Remove Kelp")
  select_box(tab, "Zooplankton")
  field = each("Name", "Living weight")
  tab.press_in(field, "ctrl+z")
  expect tab.value("Name") == "Kelp" and tab.is_focused(field)
}
