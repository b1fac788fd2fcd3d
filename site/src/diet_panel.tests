import test_tabs { BrowserTab, css, role }
import ./helpers { arrows_to, box_figures, enter, open_at }

with test_tabs

const cod_foods: List<Text> = ["Krill", "Herring", "Crabs", "Cod"]

fn shares(tab: BrowserTab, foods: [Text]) -> List<Text> {
  foods.map(food => tab.value("Share of {food}"))
}

fn pinned(tab: BrowserTab, foods: [Text]) -> List<Text> {
  foods.filter(food => tab.attribute(role(:button, "Pin {food}"), "aria-pressed") == "true")
}

test "the working shows how a level comes from the diet" {
  expect open_at("Crabs").texts(css(".working"))
    == ["Level 2.79 = 1 + 25% × 1.00 + 70% × 2.00 + 5% × 2.79"]
}

test "a diet can be typed in one share at a time, and then typed over" {
  tab = open_at("Crabs")
  enter(tab, "Share of Kelp", "50")
  expect arrows_to(tab, "Crabs") == ["50%", "46.7%", "3.3%"]
  enter(tab, "Share of Mussels", "30")
  expect arrows_to(tab, "Crabs") == ["50%", "30%", "20%"]
  enter(tab, "Share of Kelp", "80")
  expect tab.attribute("Pin Mussels", "aria-pressed") == "false"
  enter(tab, "Share of Mussels", "10")
  expect tab.value("Share of Kelp") == "80" and tab.value("Share of Crabs") == "10"
  expect box_figures(tab, "Crabs")[0] == "2.22"  // That's (1 + 0.8 + 0.2) / 0.9.
}

test "a pinned share stays when a food is added" {
  tab = open_at("Seals")
  tab.click("Pin Herring")
  tab.click("Add a food")
  tab.click(role(:menuitem, "Its own kind"))
  expect arrows_to(tab, "Seals") == ["70%", "20%", "10%"]
}

test "the last food can't be taken away" {
  tab = open_at("Seals")
  tab.click("Stop eating Cod")
  tab.click("Stop eating Herring")
  expect tab.is_visible("The diet of Seals has to total 100%. Add another food first.")
  expect arrows_to(tab, "Seals") == ["100%"] and box_figures(tab, "Seals")[0] == "4.11"
}

test "an animal can't live on its own kind alone" {
  tab = open_at("Zooplankton")
  enter(tab, "Share of Phytoplankton", "0")
  expect tab.is_visible("The food of Zooplankton would no longer lead back to plant life.")
  expect tab.value("Share of Phytoplankton") == "95"
}

test "a slide shows as it goes, keeps the proportions, and is one step of Undo" {
  tab = open_at("Crabs")
  slider = "Slide the share of Kelp"
  width = tab.bounding_box(slider).width
  tab.point_at(slider, width / 4.0, 8.0)
  tab.pointer_down()
  tab.point_at(slider, width - 1.0, 8.0)
  expect arrows_to(tab, "Crabs") == ["99%", "0.9%", "0.1%"]
  tab.point_at(slider, width / 2.0, 8.0)
  tab.pointer_up()
  expect arrows_to(tab, "Crabs") == ["50%", "46.7%", "3.3%"]
  tab.click("Undo")
  expect arrows_to(tab, "Crabs") == ["25%", "70%", "5%"] and tab.is_disabled("Undo")
}

test "one eater's pins aren't carried to the next" {
  tab = open_at("Seals")
  tab.click("Pin Herring")
  expect tab.attribute("Pin Herring", "aria-pressed") == "true"
  tab.press_in("Select Cod", "enter")
  expect tab.attribute("Pin Herring", "aria-pressed") == "false"
}

test "a diet from a book is kept, though a new food's field already shows its figure" {
  tab = open_at("Seals")
  enter(tab, "Share of Herring", "40")
  enter(tab, "Share of Cod", "30")
  for (food, share) in [("Crabs", "10"), ("Krill", "20")] {
    tab.click("Add a food")
    tab.click(role(:menuitem, food))
    enter(tab, "Share of {food}", share)
  }

  expect shares(tab, ["Herring", "Cod", "Crabs", "Krill"]) == ["40", "30", "10", "20"]
  expect box_figures(tab, "Seals")[0] == "4.15"
}

test "a diet that's typed over another is kept, though its first share is the same" {
  tab = open_at("Cod")
  for at, share in ["25", "25", "30", "20"] { enter(tab, "Share of {cod_foods[at]}", share) }

  expect shares(tab, cod_foods) == ["25", "25", "30", "20"]
  expect box_figures(tab, "Cod")[0] == "3.99"
}

test "entering the share that's shown pins it, and adds no step to Undo" {
  tab = open_at("Cod")
  (is_typed, key) = each((true, "tab"), (true, "enter"), (false, "enter"), (false, "shift+enter"))
  if is_typed { tab.type("Share of Krill", "25") }
  tab.press_in("Share of Krill", key)
  expect pinned(tab, cod_foods) == ["Krill"] and tab.is_disabled("Undo")
  enter(tab, "Share of Herring", "25")
  expect shares(tab, cod_foods) == ["25", "25", "40", "10"]
}

test "passing through a field pins nothing, and nor does an entry that's refused" {
  tab = open_at("Cod")
  tab.press_in("Share of Krill", "tab")
  enter(tab, "Share of Crabs", "lots")
  expect tab.is_visible("Share of Crabs has to be from 0 to 100, in steps of 0.1.")
  expect pinned(tab, cod_foods).is_empty()
  enter(tab, "Share of Herring", "25")
  expect shares(tab, cod_foods) == ["37.5", "25", "30", "7.5"]
}

test "a pinned share that's entered again has the newest pin" {
  tab = open_at("Cod")
  for at, share in ["25", "50", "20", "5"] { enter(tab, "Share of {cod_foods[at]}", share) }

  enter(tab, "Share of Krill", "25")
  expect pinned(tab, cod_foods) == cod_foods
  enter(tab, "Share of Cod", "15")
  expect shares(tab, cod_foods) == ["25", "40", "20", "15"]
}
