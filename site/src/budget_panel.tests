import test_tabs { css }
import ./helpers { box_figures, enter, open_at }

with test_tabs

test "a budget's bar is drawn to scale" {
  tab = open_at("Cod")
  pixels_per_ton = tab.bounding_box(css(".budget-bar .produced")).width / 200.0
  expect (tab.bounding_box(css(".budget-bar .eaten")).width / pixels_per_ton).round() == 130.0
  expect (tab.bounding_box(css(".budget-bar .caught")).width / pixels_per_ton).round() == 110.0
}

test "each remedy balances the budget" {
  tab = open_at("Cod")
  tab.click(each("Cut the catch of Trawlers to 70 t", "Raise the living weight to 312.5 t"))
  expect box_figures(tab, "Cod") == ["3.88", "100% used"]
  expect tab.is_visible("Within budget") and tab.texts(css(".ledger li")).last() == "Left over 0 t"
  tab.click("Back to the whole bay")
  expect tab.is_visible("No group is overdrawn")
}

test "no remedy is offered that wouldn't work" {
  tab = open_at("Cod")
  expect tab.count(css(".remedies button")) == 2
  enter(tab, "Growth rate", "0.1")
  expect tab.count(css(".remedies button")) == 0
}
