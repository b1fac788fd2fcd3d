import test_tabs { css, open_tab }
import ./helpers { box_figures, enter, open_at, select_box }

with test_tabs

test "a change outlasts a reload, and so does undoing one" {
  tab = open_at("Cod")
  enter(tab, "Growth rate", "1.2")
  enter(tab, "Growth rate", "2.4")
  tab.click("Undo")
  tab.reload()
  expect box_figures(tab, "Cod")[1] == "80% used"
}

test "two tabs share the bay, and neither can undo the other's work" {
  first = open_at("Seals")
  second = open_at("Cod")
  enter(first, "Appetite", "5")
  expect box_figures(second, "Cod")[1] == "90% used"

  select_box(second, "Seals")
  second.click("Remove Seals")
  expect box_figures(first, "Cod")[1] == "75% used" and first.is_disabled("Undo")
}

test "sliding again never takes back what Undo or another tab did in between" {
  tab = open_at("Cod")
  enter(tab, "Growth rate", "1.2")
  tab.type("Slide the share of Krill", "40")
  if each(true, false) {
    for _ in 0..2 { tab.click("Undo") }
  } else {
    enter(open_at("Cod"), "Growth rate", "0.8")
    select_box(tab, "Cod")
  }

  tab.type("Slide the share of Krill", "50")
  expect tab.value("Growth rate") == "0.8" and tab.value("Share of Krill") == "50"
}

test "a damaged save is reported and set aside" {
  tab = open_tab("/")
  damaged = Example.textbook_chain.file.replace(`"Anchovies": 100`, `"Anchovies": 50`)
  tab.store(:local, "bay", damaged)
  tab.reload()
  expect tab.has_text(css(".alert"), "couldn't be read")
  enter(tab, "Name of the bay", "Fresh start")
  expect tab.stored(:local, "bay.unread") == damaged and tab.count(css(".alert")) == 0
}

test "Undo holds 200 steps" {
  set_time_limit(120s)
  tab = open_at("Seals")
  for weight in 101..=301 { enter(tab, "Living weight", "{weight}") }
  for _ in 0..200 { tab.press("ctrl+z") }
  expect tab.value("Living weight") == "101" and tab.is_disabled("Undo")
}

test "names may differ only in case, and a reload loses a figure that wasn't entered" {
  tab = open_at("Cod")
  enter(tab, "Name", "herring")
  tab.type("Living weight", "500")
  tab.reload()
  expect tab.is_visible("Select Herring") and tab.is_visible("Select herring")
  select_box(tab, "herring")
  expect tab.value("Living weight") == "250"
}
