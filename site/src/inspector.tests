import test_tabs { css }
import ./helpers { arrows_to, box_figures, enter, open_at, use_chromium }

with test_tabs

test "a selected box shows its figures, and its own arrows stand out" {
  tab = open_at("Cod")
  expect ["Name", "Living weight", "Growth rate", "Appetite"].map(field => tab.value(field))
    == ["Cod", "250", "0.8", "3.2"]
  expect tab.count(css(".arrow:not(.faded)")) == 6
}

test "each figure changes the budgets that depend on it" {
  tab = open_at("Cod")
  enter(tab, "Growth rate", "1.2")
  expect box_figures(tab, "Cod") == ["3.88", "80% used"]

  // The cod now eat 500 t of the herring's 960 t, and 460 t go elsewhere. The crabs are just
  // used up too, by 200 t to cod and 100 t elsewhere.
  enter(tab, "Appetite", "4")
  expect box_figures(tab, "Herring") == ["3.11", "100% used"]
  expect tab.count(css("#web .overdrawn")) == 0
  enter(tab, "Living weight", "250.001")
  expect box_figures(tab, "Herring") == ["3.11", ">100% used"]
  expect tab.texts(css("#web .overdrawn .name")) == ["Herring", "Crabs"]
}

test "a figure that makes no sense changes nothing" {
  tab = open_at("Cod")
  enter(tab, "Living weight", each("", "0", "-5", "lots", "2,000,000,000", "0.0001"))
  expect tab.is_visible("Living weight has to be from 0.001 to 1,000,000,000, in steps of 0.001.")
  expect tab.value("Living weight") == "250"
  expect box_figures(tab, "Cod") == ["3.88", "120% used"] and tab.is_disabled("Undo")
}

test "a figure that's left by selecting another box goes to the first one" {
  tab = open_at("Cod")
  tab.type("Growth rate", "1.2")
  tab.click("Select Seals")
  expect box_figures(tab, "Cod") == ["3.88", "80% used"] and tab.value("Growth rate") == "0.1"
}

test "a box can be renamed, but not to another's name" {
  tab = open_at("Cod")
  enter(tab, "Name", " Herring ")
  expect tab.is_visible("There's already a box called Herring.") and tab.value("Name") == "Cod"
  enter(tab, "Name", "Hake")
  expect tab.texts(css("#web .overdrawn .name")) == ["Hake"]
}

test "a pasted space of any kind doesn't make another box's name a new one" {
  tab = open_at("Cod")
  enter(tab, "Name", each("Herring\u{a0}", "\u{3000}Herring"))
  expect tab.texts(css("#web .overdrawn .name")) == ["Cod"]
  expect tab.is_visible("There's already a box called Herring.")
}

test "a long name is cut to as many letters in any alphabet" {
  tab = open_at("Cod")
  (name, shown) = each(
    ("Atlantic cod, first year", "Atlantic cod, fir…"),
    ("Треска атлантическая", "Треска атлантичес…"),
  )

  enter(tab, "Name", name)
  expect tab.texts(css("#web .overdrawn .name")) == [shown]
}

test "Undo goes back to the box that was changed, and Redo repeats the change" {
  tab = open_at("Cod")
  enter(tab, "Growth rate", "1.2")
  tab.click("Select Seals")
  tab.click("Undo")
  expect tab.value("Growth rate") == "0.8" and tab.is_disabled("Undo")
  tab.click("Redo")
  expect box_figures(tab, "Cod") == ["3.88", "80% used"]
}

test "an animal that grows more than it eats gets a warning" {
  tab = open_at("Cod")
  warning = "This grows more than it eats, which no animal can."
  expect not tab.is_visible(warning)
  enter(tab, "Growth rate", "4")
  expect tab.is_visible(warning)
}

test "a click straight after typing lands, though the entry brings up the warning about growth" {
  tab = open_at("Cod")
  use_chromium(tab)
  tab.type("Growth rate", "4")
  tab.click("Stop eating Krill")
  expect arrows_to(tab, "Cod").size == 3
}

test "no figure that's entered moves the diet's controls" {
  set_time_limit(120s)
  tab = open_at("Cod")
  tab.resize(each(1280, 320), 2000)
  controls = css("[aria-label=Diet] :is(button, input)")
  places = tab.bounding_boxes(controls)
  for field in ["Name", "Living weight", "Growth rate", "Appetite", "Share of Krill"] {
    for typed in ["0.1", "99.7", "lots", "1"] {
      enter(tab, field, typed)
      expect tab.bounding_boxes(controls) == places
    }
  }
}
