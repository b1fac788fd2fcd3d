import test_tabs { css, role }
import ./helpers { arrows_to, box_figures, enter, open_at }

with test_tabs

test "the working shows how a level comes from the diet" {
  expect open_at("Crabs").texts(css(".working"))
    == ["Level 2.79 = 1 + 25% × 1.00 + 70% × 2.00 + 5% × 2.79"]
}

test "a diet can be typed in one share at a time, and then typed over" {
  tab = open_at("Crabs")
  enter(tab, "Share of Kelp", "50")
  expect arrows_to(tab, "Crabs") == ["50%", "46.7%", "3.3%"]
  enter(tab, "Share of Mussels", "30")
  expect arrows_to(tab, "Crabs") == ["50%", "30%", "20%"]
  enter(tab, "Share of Kelp", "80")
  expect tab.attribute("Pin Mussels", "aria-pressed") == "false"
  enter(tab, "Share of Mussels", "10")
  expect tab.value("Share of Kelp") == "80" and tab.value("Share of Crabs") == "10"
  expect box_figures(tab, "Crabs")[0] == "2.22"  // That's (1 + 0.8 + 0.2) / 0.9.
}

test "a pinned share stays when a food is added" {
  tab = open_at("Seals")
  tab.click("Pin Herring")
  tab.click("Add a food")
  tab.click(role(:menuitem, "Its own kind"))
  expect arrows_to(tab, "Seals") == ["70%", "20%", "10%"]
}

test "the last food can't be taken away" {
  tab = open_at("Seals")
  tab.click("Stop eating Cod")
  tab.click("Stop eating Herring")
  expect tab.is_visible("The diet of Seals has to total 100%. Add another food first.")
  expect arrows_to(tab, "Seals") == ["100%"] and box_figures(tab, "Seals")[0] == "4.11"
}

test "an animal can't live on its own kind alone" {
  tab = open_at("Zooplankton")
  enter(tab, "Share of Phytoplankton", "0")
  expect tab.is_visible("The food of Zooplankton would no longer lead back to plant life.")
  expect tab.value("Share of Phytoplankton") == "95"
}

test "a slide shows as it goes, keeps the proportions, and is one step of Undo" {
  tab = open_at("Crabs")
  slider = "Slide the share of Kelp"
  width = tab.bounding_box(slider).width
  tab.point_at(slider, width / 4.0, 8.0)
  tab.pointer_down()
  tab.point_at(slider, width - 1.0, 8.0)
  expect arrows_to(tab, "Crabs") == ["99%", "0.9%", "0.1%"]
  tab.point_at(slider, width / 2.0, 8.0)
  tab.pointer_up()
  expect arrows_to(tab, "Crabs") == ["50%", "46.7%", "3.3%"]
  tab.click("Undo")
  expect arrows_to(tab, "Crabs") == ["25%", "70%", "5%"] and tab.is_disabled("Undo")
}

test "one eater's pins aren't carried to the next" {
  tab = open_at("Seals")
  tab.click("Pin Herring")
  expect tab.attribute("Pin Herring", "aria-pressed") == "true"
  tab.press_in("Select Cod", "enter")
  expect tab.attribute("Pin Herring", "aria-pressed") == "false"
}
