import test_tabs { css, open_tab, role }
import ./helpers { box_figures, enter, open_at }

with test_tabs

test "a student draws a bay from nothing" {
  tab = open_tab("/")
  tab.click("New")
  tab.click("Start an empty bay")
  expect tab.is_visible("The bay is empty")
  tab.click("Add")
  expect tab.is_disabled("Seals")
  tab.click("Phytoplankton")
  for (animal, food) in [("Small fish", "Phytoplankton"), ("Seals", "Small fish")] {
    tab.click("Add")
    tab.click(role(:button, animal))
    tab.click(role(:button, food))
  }

  tab.click("Add")
  tab.click("Fishing fleet")
  tab.click("Add a catch")
  tab.click(role(:menuitem, "Small fish"))
  enter(tab, "Catch of Small fish", "230")
  tab.click("Back to the whole bay")
  expect tab.texts(css(".overdraft small")) == ["15 t eaten + 230 t caught, of 240 t produced"]
  expect tab.texts(css(".cost b")) == ["1 t of Small fish 6.67 t"]
}

test "an example replaces someone's work only if they agree, and Undo brings it back" {
  tab = open_at("Seals")
  enter(tab, "Name", "Otters")
  for answer in ["Cancel", "Replace"] {
    expect tab.value("Name") == "Otters"
    tab.click("New")
    tab.click("Example: Textbook chain")
    tab.click(answer)
  }

  expect tab.texts(css(".cost b")) == ["1 t of Tuna 1,000 t", "1 t of Anchovies 100 t"]
  expect tab.count(css(".dots i")) == 110 and tab.has_text(css("aside"), "Each dot is 10 t")
  tab.click("Undo")
  expect tab.value("Name") == "Otters"
}

test "a saved file opens in another browser" {
  tab = open_at("Cod")
  enter(tab, "Growth rate", "1.2")
  tab.click("Save to a file")
  file = tab.downloads()[0]
  expect file.name == "Herring Bay.json"

  other = open_tab("/", browser: "teacher")
  other.add_file(file.name, "application/json", file.body)
  other.type(css("input[type=file]"), file.name)
  expect box_figures(other, "Cod")[1] == "80% used"
}

test "a file that isn't a bay changes nothing" {
  tab = open_tab("/")
  tab.add_file("notes.json", "application/json", "[1, 2]")
  tab.type(css("input[type=file]"), "notes.json")
  expect tab.has_text(css(".toast"), "It isn't a saved bay") and tab.is_disabled("Undo")
}
