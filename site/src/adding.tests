import test_tabs { open_tab, role }
import ./helpers { arrows_to, box_figures }

with test_tabs

test "a new animal is one level above its first food" {
  tab = open_tab("/")
  tab.click("Add")
  tab.click("Squid")
  tab.click(role(:button, "Herring"))
  expect tab.value("Name") == "Squid" and arrows_to(tab, "Squid") == ["100%"]
  expect box_figures(tab, "Squid") == ["4.11", "0% used"]
  expect box_figures(tab, "Herring")[1] == "102% used"  // That's 860 t and 120 t more, of 960 t.
}

test "an animal that's given no food isn't added, and the dialog starts afresh" {
  tab = open_tab("/")
  tab.click("Add")
  tab.click("Squid")
  tab.press("escape")
  expect tab.is_disabled("Undo")
  tab.click("Add")
  tab.click("Fishing fleet")
  expect box_figures(tab, "Fishing fleet") == ["0 t a year"]
}
