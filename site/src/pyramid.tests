import test_tabs { css, open_tab }
import ./helpers { enter, open_at }

with test_tabs

test "the overview shows the plankton behind a ton of each catch" {
  tab = open_tab("/")
  expect tab.texts(css(".cost b"))
    == ["1 t of Cod 123 t", "1 t of Herring 36.7 t", "1 t of Crabs 21 t", "1 t of Mussels 6 t"]
  expect tab.count(css(".dots i")) == 123 + 37 + 21 + 6
}

test "the pyramid lists what's beneath a group, from the top level down" {
  // Crabs eat a fifth of their own growth, so 1.25 t has to grow, on 5 t of food.
  tab = open_at("Crabs")
  expect tab.texts(css(".summary"))
    == ["A ton of Crabs rests on 21 t of plant plankton and 3.58 t of seaweed."]
  expect tab.texts(css(".pyramid li"))
    == ["Crabs 1.25 t", "Mussels 3.5 t", "Phytoplankton 21 t", "Kelp 3.58 t"]
}

test "a catch that no plankton could support says so, and the others keep their figures" {
  tab = open_at("Crabs")
  enter(tab, "Share of Crabs", "25")
  expect tab.has_text(css(".alert"), "No amount of plankton is enough.")
  tab.click("Back to the whole bay")
  expect tab.texts(css(".cost b")) == [
    "1 t of Cod No amount is enough",
    "1 t of Herring 36.7 t",
    "1 t of Crabs No amount is enough",
    "1 t of Mussels 6 t",
  ]
}

test "the pyramid's tiers are drawn to scale" {
  tiers = open_at("Crabs").bounding_boxes(css(".pyramid i"))
  expect tiers.map(tier => (21.0 * tier.width / tiers[2].width).round_to(2))
    == [1.25, 3.5, 21.0, 3.58]
}
