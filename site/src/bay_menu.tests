import test_tabs { css, open_tab, role }
import ./helpers { box_figures, download_csv, enter, hand_in, open_at, open_file }

with test_tabs

test "a student draws a bay from nothing" {
  tab = open_tab("/")
  tab.click("New")
  tab.click("Start an empty bay")
  expect tab.is_visible("The bay is empty")
  tab.click("Add")
  expect tab.is_disabled("Seals")
  tab.click("Phytoplankton")
  for (animal, food) in [("Small fish", "Phytoplankton"), ("Seals", "Small fish")] {
    tab.click("Add")
    tab.click(role(:button, animal))
    tab.click(role(:button, food))
  }

  tab.click("Add")
  tab.click("Fishing fleet")
  tab.click("Add a catch")
  tab.click(role(:menuitem, "Small fish"))
  enter(tab, "Catch of Small fish", "230")
  tab.click("Back to the whole bay")
  expect tab.texts(css(".overdraft small")) == ["15 t eaten + 230 t caught, of 240 t produced"]
  expect tab.texts(css(".cost b")) == ["1 t of Small fish 6.67 t"]
}

test "an example replaces someone's work only if they agree, and Undo brings it back" {
  tab = open_at("Seals")
  enter(tab, "Name", "Otters")
  for answer in ["Cancel", "Replace"] {
    expect tab.value("Name") == "Otters"
    tab.click("New")
    tab.click("Example: Textbook chain")
    tab.click(answer)
  }

  expect tab.texts(css(".cost b")) == ["1 t of Tuna 1,000 t", "1 t of Anchovies 100 t"]
  expect tab.count(css(".dots i")) == 110 and tab.has_text(css("aside"), "Each dot is 10 t")
  tab.click("Undo")
  expect tab.value("Name") == "Otters"
}

test "a saved file opens in another browser" {
  tab = open_at("Cod")
  enter(tab, "Growth rate", "1.2")
  expect box_figures(hand_in(tab), "Cod")[1] == "80% used"
  expect tab.downloads()[0].name == "Herring Bay.json"
}

test "a file that isn't a bay changes nothing" {
  tab = open_tab("/")
  open_file(tab, "[1, 2]")
  expect tab.has_text(css(".toast"), "It isn't a saved bay") and tab.is_disabled("Undo")
}

test "a file of 1,000,000 bytes opens, and one of a byte more doesn't" {
  tab = open_tab("/")
  file = Example.textbook_chain.file
  open_file(tab, file + " ".repeat(1_000_001 - file.size))
  expect tab.is_visible("That file couldn't be opened. It isn't a saved bay.")
  expect tab.value("Name of the bay") == "Herring Bay"
  open_file(tab, file + " ".repeat(1_000_000 - file.size))
  expect tab.value("Name of the bay") == "Textbook chain"
}

// The page wrote this file, and the CSV below, before it had detritus or outside food.
const earlier_file: Str = embed "golden/herring_bay.json"

test "a file from before detritus gives the same CSV as it did then, and is saved the same" {
  tab = open_tab("/")
  tab.click("New")
  tab.click("Start an empty bay")
  open_file(tab, earlier_file)
  tab.click("Save to a file")
  expect tab.downloads()[0].text() == earlier_file
  expect download_csv(tab) == [
    "Group,Level,Living weight (t),Produced (t/yr),Eaten (t/yr),Caught (t/yr),Part used,Overdrawn,Plankton per ton (t)",
    "Phytoplankton,1,2000,120000,84800,0,0.706666667,no,1",
    "Kelp,1,1500,6000,1500,0,0.25,no,0",
    "Zooplankton,2.052631579,900,18000,11120,0,0.617777778,no,4.75",
    "Krill,2.315789474,400,2000,1480,0,0.74,no,8.5",
    "Mussels,2,1200,1800,840,400,0.688888889,no,6",
    "Herring,3.105263158,800,960,610,250,0.895833333,no,36.666666667",
    "Crabs,2.789473684,200,300,220,40,0.866666667,no,21",
    "Cod,3.88365651,250,200,130,110,1.2,yes,123.291666667",
    "Seals,4.338781163,20,2,0,0,0,no,9398.125",
  ]
}
