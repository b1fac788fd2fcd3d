import test_tabs { css, open_tab, role }
import ./helpers { add_box, arrows_to, box_figures, open_on }

with test_tabs

test "a new animal is one level above its first food" {
  tab = open_tab("/")
  tab.click("Add")
  tab.click("Squid")
  tab.click(role(:button, "Herring"))
  expect tab.value("Name") == "Squid" and arrows_to(tab, "Squid") == ["100%"]
  expect box_figures(tab, "Squid") == ["4.11", "0% used"]
  expect box_figures(tab, "Herring")[1] == "102% used"  // That's 860 t and 120 t more, of 960 t.
}

test "an animal that's given no food isn't added, and the dialog starts afresh" {
  tab = open_tab("/")
  tab.click("Add")
  tab.click("Squid")
  tab.press("escape")
  expect tab.is_disabled("Undo")
  tab.click("Add")
  tab.click("Fishing fleet")
  expect box_figures(tab, "Fishing fleet") == ["0 t a year"]
}

test "a bay of 40 boxes has no room for another" {
  set_time_limit(120s)
  tab = open_tab("/")
  for _ in 0..29 { add_box(tab, "Seaweed") }
  expect tab.value("Name") == "Seaweed 29"
  add_box(tab, "Fishing fleet")
  expect tab.count(role(:dialog)) == 0 and tab.count(css(".box")) == 40
  expect tab.is_visible("A bay has room for 40 boxes. Remove one first.")
}

test "a double click on an animal in Add doesn't choose its food" {
  tab = open_on(:laptop)
  tab.click("Add")
  tab.double_click("Squid")
  expect tab.has_text(role(:dialog), "What will the squid eat?")
  expect tab.count(css(".box")) == 11 and tab.is_disabled("Undo")
}
