// Ctrl+Z and Ctrl+Shift+Z in the side panel's fields.
import test_tabs { BrowserTab, css, open_tab }
import ./helpers { arrows_to, cod_shares, enter, pinned }

with test_tabs

// Measuring something moves a test to Chromium, whose fields have an undo of their own.
fn open_cod(browser: Str = "tab") -> BrowserTab {
  tab = open_tab("/", browser: browser)
  _ = tab.bounding_box(css("aside"))
  tab.set_reduced_motion(true)  // The drifting morsels would slow each step.
  tab.press_in("Select Cod", "enter")
  tab
}

test "Ctrl+Z and Ctrl+Shift+Z in a share's field undo and redo whole entries" {
  tab = open_cod()
  enter(tab, "Share of Krill", "30")
  enter(tab, "Share of Herring", "40")
  presses: List<(Text, List<Text>)> = [
    ("ctrl+z", ["30", "46.6", "18.7", "4.7"]),
    ("ctrl+z", ["25", "50", "20", "5"]),
    ("ctrl+shift+z", ["30", "46.6", "18.7", "4.7"]),
  ]

  for (key, diet) in presses {
    tab.press(key)
    expect cod_shares(tab) == diet and arrows_to(tab, "Cod") == diet.map(share => "{share}%")
  }

  tab.click("Back to the whole bay")
  expect arrows_to(tab, "Cod") == ["30%", "46.6%", "18.7%", "4.7%"]
}

test "Ctrl+Z takes back typing first, and leaves the other fields alone" {
  tab = open_cod()
  enter(tab, "Living weight", "300")
  tab.click("Stop eating Cod")
  tab.click("Share of Krill")
  tab.type("Share of Krill", "77")
  tab.press("ctrl+z")
  expect tab.value("Share of Krill") == "26.3" and pinned(tab).is_empty()
  expect arrows_to(tab, "Cod").size == 3 and tab.value("Living weight") == "300"
  tab.press("ctrl+z")
  expect cod_shares(tab) == ["25", "50", "20", "5"] and tab.value("Living weight") == "300"
  tab.click("Back to the whole bay")
  tab.click("Select Cod")
  expect cod_shares(tab) == ["25", "50", "20", "5"] and tab.value("Living weight") == "300"
}
