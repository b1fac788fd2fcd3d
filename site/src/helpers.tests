import test_tabs { BrowserTab, css, open_blank_tab, open_tab }
import ./bay { Bay }
import ./saved

// Opens the page, and selects a box of the first example. A key does that without measuring
// the chart, so the test needs no real browser.
pub fn open_at(name: Str) -> BrowserTab {
  tab = open_tab("/")
  tab.press_in("Select {name}", "enter")
  tab
}

pub fn open_bay(bay: Bay) -> BrowserTab {
  tab = open_blank_tab()
  tab.store(:local, "bay", saved.to_text(bay))
  tab.visit("/")
  tab
}

// Returns the figures that are written on a box.
pub fn box_figures(tab: BrowserTab, name: Str) -> List<Text> {
  tab.texts(css("[aria-label='Select {name}'] .detail"))
}

// Returns the labels of the arrows that point at a box.
pub fn arrows_to(tab: BrowserTab, name: Str) -> List<Text> {
  tab.texts(css("#web [aria-label*=' to {name}:']"))
}

pub fn enter(tab: BrowserTab, field: Str, text: Str) {
  tab.type(field, text)
  tab.press("enter")
}
