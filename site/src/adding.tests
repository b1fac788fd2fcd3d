import test_tabs { css, open_tab, role }
import ./helpers { arrows_to, box_figures, open_at }

with test_tabs

test "a new animal is one level above its first food" {
  tab = open_tab("/")
  tab.click("Add")
  tab.click("Squid")
  tab.click(role(:button, "Herring"))
  expect tab.value("Name") == "Squid" and arrows_to(tab, "Squid") == ["100%"]
  expect box_figures(tab, "Squid") == ["4.11", "0% used"]
  expect box_figures(tab, "Herring")[1] == "102% used"  // That's 860 t and 120 t more, of 960 t.
}

test "an animal that's given no food isn't added, and the dialog starts afresh" {
  tab = open_tab("/")
  tab.click("Add")
  tab.click("Squid")
  tab.press("escape")
  expect tab.is_disabled("Undo")
  tab.click("Add")
  tab.click("Fishing fleet")
  expect box_figures(tab, "Fishing fleet") == ["0 t a year"]
}

test "removing a group spreads its share over each eater's other foods" {
  tab = open_at("Herring")
  tab.click("Remove Herring")
  expect arrows_to(tab, "Cod") == ["50%", "40%", "10%"]
  expect arrows_to(tab, "Seals") == ["100%"] and arrows_to(tab, "Trawlers") == ["110 t"]
}

test "removing a group that others need asks first, and can be undone" {
  tab = open_at("Phytoplankton")
  tab.click("Remove Phytoplankton")
  expect tab.is_visible("No food would lead back to plant life for: Zooplankton, Krill, Herring.")
  tab.click("Cancel")
  expect tab.count(css(".box")) == 11
  tab.click("Remove Phytoplankton")
  tab.click("Remove them")
  expect tab.texts(css(".box .name"))
    == ["Kelp", "Mussels", "Crabs", "Cod", "Seals", "Trawlers", "Inshore boats"]
  tab.click("Undo")
  expect tab.count(css(".box")) == 11 and tab.value("Name") == "Phytoplankton"
}
