import test_tabs { css, open_tab }
import ./helpers { enter, open_at }

with test_tabs

test "the overview names each overdrawn group, and leads to its ledger" {
  tab = open_tab("/")
  expect tab.is_visible("1 group is overdrawn")
  expect tab.texts(css(".overdraft b")) == ["Cod: short by 40 t a year"]
  expect tab.texts(css(".overdraft small")) == ["130 t eaten + 110 t caught, of 200 t produced"]
  tab.click("See why Cod is overdrawn")
  expect tab.texts(css(".ledger li")) == [
    "Produced 200 t",
    "Eaten by Cod 40 t",
    "Eaten by Seals 90 t",
    "Caught by Trawlers 110 t",
    "Short by 40 t",
  ]
}

test "the overview shows the plankton behind a ton of each catch" {
  tab = open_tab("/")
  expect tab.texts(css(".cost b"))
    == ["1 t of Cod 123 t", "1 t of Herring 36.7 t", "1 t of Crabs 21 t", "1 t of Mussels 6 t"]
  expect tab.count(css(".dots i")) == 123 + 37 + 21 + 6
}

test "a catch that no plankton could support says so, and the others keep their figures" {
  tab = open_at("Crabs")
  enter(tab, "Share of Crabs", "25")
  expect tab.has_text(css(".alert"), "No amount of plankton is enough.")
  tab.click("Back to the whole bay")
  expect tab.texts(css(".cost b")) == [
    "1 t of Cod No amount is enough",
    "1 t of Herring 36.7 t",
    "1 t of Crabs No amount is enough",
    "1 t of Mussels 6 t",
  ]
}
