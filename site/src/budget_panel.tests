import test_tabs { css, open_tab }
import ./helpers { box_figures, enter, open_at }

with test_tabs

test "the overview names each overdrawn group, and leads to its ledger" {
  tab = open_tab("/")
  expect tab.is_visible("1 group is overdrawn")
  expect tab.texts(css(".overdraft b")) == ["Cod: short by 40 t a year"]
  expect tab.texts(css(".overdraft small")) == ["130 t eaten + 110 t caught, of 200 t produced"]
  tab.click("See why Cod is overdrawn")
  expect tab.texts(css(".ledger li")) == [
    "Produced 200 t",
    "Eaten by Cod 40 t",
    "Eaten by Seals 90 t",
    "Caught by Trawlers 110 t",
    "Short by 40 t",
  ]
}

test "the bar is drawn to scale" {
  tab = open_at("Cod")
  pixels_per_ton = tab.bounding_box(css(".budget-bar .produced")).width / 200.0
  expect (tab.bounding_box(css(".budget-bar .eaten")).width / pixels_per_ton).round() == 130.0
  expect (tab.bounding_box(css(".budget-bar .caught")).width / pixels_per_ton).round() == 110.0
}

test "each remedy balances the budget" {
  tab = open_at("Cod")
  tab.click(each("Cut the catch of Trawlers to 70 t", "Raise the living weight to 312.5 t"))
  expect box_figures(tab, "Cod") == ["3.88", "100% used"]
  expect tab.is_visible("Within budget") and tab.texts(css(".ledger li")).last() == "Left over 0 t"
  tab.click("Back to the whole bay")
  expect tab.is_visible("No group is overdrawn")
}

test "no remedy is offered that wouldn't work" {
  tab = open_at("Cod")
  expect tab.count(css(".remedies button")) == 2
  enter(tab, "Growth rate", "0.1")
  expect tab.count(css(".remedies button")) == 0
}
