import test_tabs { css }
import ./helpers { arrows_to, box_figures, enter, open_at }

with test_tabs

test "removing a group spreads its share over each eater's other foods" {
  tab = open_at("Herring")
  tab.click("Remove Herring")
  expect arrows_to(tab, "Cod") == ["50%", "40%", "10%"]
  expect arrows_to(tab, "Seals") == ["100%"] and arrows_to(tab, "Trawlers") == ["110 t"]
}

test "removing a group that others need asks first, and can be undone" {
  tab = open_at("Phytoplankton")
  tab.click("Remove Phytoplankton")
  expect tab.is_visible("No food would lead back to plant life for: Zooplankton, Krill, Herring.")
  tab.click("Cancel")
  expect tab.count(css(".box")) == 11
  tab.click("Remove Phytoplankton")
  tab.click("Remove them")
  expect tab.texts(css(".box .name"))
    == ["Kelp", "Mussels", "Crabs", "Cod", "Seals", "Trawlers", "Inshore boats"]
  tab.click("Undo")
  expect tab.count(css(".box")) == 11 and tab.value("Name") == "Phytoplankton"
}

test "nothing is removed if another tab changes the bay while the question is open" {
  tab = open_at("Phytoplankton")
  tab.click("Remove Phytoplankton")
  enter(open_at("Cod"), "Living weight", "500")
  tab.click("Remove them")
  expect tab.count(css(".box")) == 11 and box_figures(tab, "Cod")[1] == "70% used"
  expect tab.is_disabled("Undo")
}
