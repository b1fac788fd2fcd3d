import test_tabs { css, role }
import ./helpers { arrows_to, box_figures, enter, open_at }

with test_tabs

test "a fleet's totals are weighted by its catches" {
  // That's 250 t at level 3.105 and 36.67 t a ton, and 110 t at level 3.884 and 123.29 t a ton.
  expect open_at("Trawlers").texts(css(".totals dd")) == ["360 t", "3.34", "22,729 t"]
}

test "a catch can be typed, slid, added and stopped" {
  tab = open_at("Trawlers")
  enter(tab, "Catch of Herring", "1,310")
  expect box_figures(tab, "Herring")[1] == "200% used"
  tab.type("Slide the catch of Cod", "10")
  expect tab.value("Catch of Cod") == "20" and box_figures(tab, "Cod")[1] == "75% used"
  tab.click("Add a catch")
  tab.click(role(:menuitem, "Krill"))
  tab.click("Stop catching Herring")
  expect arrows_to(tab, "Trawlers") == ["40 t", "20 t"]
}

test "a fleet in port has no averages" {
  tab = open_at("Trawlers")
  enter(tab, "Catch of Herring", "0")
  enter(tab, "Catch of Cod", "0")
  expect tab.is_visible("This fleet lands nothing yet.")
}
