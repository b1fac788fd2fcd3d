// Detritus, as the page shows it.
import test_tabs { BrowserTab, css, open_tab, role }
import ./bay { Bay }
import ./helpers {
  add_box, add_food, box_figures, download_csv, enter, open_at, open_bay, select_box,
}

with test_tabs

fn ledger(tab: BrowserTab) -> List<Text> { tab.texts(css("[aria-label='Yearly budget'] li")) }

test "detritus lists each group's left-overs and droppings, and changes no other box" {
  tab = open_tab("/")
  before = tab.texts(css("#web .detail"))
  add_box(tab, "Detritus")
  expect tab.texts(css("#web .detail")) == before[..18] + ["1.00", "0% used"] + before[18..]
  expect tab.count(css("#web .arrow")) == 21 and tab.count(css("aside input")) == 1
  expect ledger(tab) == ["Produced 67,942 t", "Left over 67,942 t"]
  expect tab.texts(css("[aria-label='Yearly supply'] h2")) == ["Yearly supply 67,942 t"]
  expect tab.texts(css(".left-overs li")) == [
    "Left-overs 47,802 t", "Phytoplankton 35,200 t", "Kelp 4,500 t", "Zooplankton 6,880 t",
    "Krill 520 t", "Mussels 560 t", "Herring 100 t", "Crabs 40 t", "Cod 0 t", "Seals 2 t",
  ]
  expect tab.texts(css(".droppings li")) == [
    "Droppings 20,140 t", "Zooplankton 14,400 t", "Krill 1,600 t", "Mussels 2,400 t",
    "Herring 1,280 t", "Crabs 240 t", "Cod 160 t", "Seals 60 t",
  ]
}

test "Add offers detritus only while the bay has none, and Undo and a reload cover it" {
  tab = open_tab("/")
  add_box(tab, "Detritus")
  tab.click("Undo")
  add_box(tab, "Detritus")
  tab.reload()
  expect box_figures(tab, "Detritus") == ["1.00", "0% used"]
  tab.click("Add")
  expect tab.texts(css(".choices button"))[..3] == ["Phytoplankton", "Seaweed", "Zooplankton"]
}

test "no fleet can catch detritus, and no arrow can point at it" {
  tab = open_tab("/")
  add_box(tab, "Detritus")
  saved = tab.stored(:local, "bay")
  select_box(tab, "Trawlers")
  tab.click("Add a catch")
  expect tab.texts(role(:menuitem)).last() == "Seals"
  tab.press("escape")

  tab.press_in("Draw an arrow from Detritus", "enter")
  expect tab.is_visible("Who eats Detritus? Choose a box.")
  select_box(tab, "Trawlers")
  expect tab.is_visible("Detritus is dead matter, which fleets can't catch.")
  tab.press_in("Draw an arrow from Cod", "enter")
  select_box(tab, "Detritus")
  expect tab.is_visible("Detritus is dead matter, which doesn't eat. Its supply has no arrows.")
  expect tab.stored(:local, "bay") == saved
}

test "what seals leave of their prey by feeding outside goes to detritus" {
  tab = open_tab("/")
  add_box(tab, "Detritus")
  select_box(tab, "Seals")
  add_food(tab, "Outside the bay")
  enter(tab, "Share of Outside the bay", "60")
  select_box(tab, "Detritus")
  expect ledger(tab)[0] == "Produced 68,082 t"
}

test "detritus is overdrawn just when more is eaten than is supplied, and has no remedy" {
  tab = open_bay(Bay("Mud"))
  add_box(tab, "Detritus")
  expect ledger(tab) == ["Produced 0 t", "Left over 0 t"] and tab.is_visible("Within budget")
  expect box_figures(tab, "Detritus") == ["1.00", "0% used"]

  add_box(tab, "Phytoplankton")
  for (field, typed) in [("Name", "Plankton"), ("Living weight", "10"), ("Growth rate", "50")] {
    enter(tab, field, typed)
  }

  add_box(tab, "Shellfish")
  tab.click(role(:button, "Detritus"))
  for (field, typed) in [("Name", "Clams"), ("Living weight", "100"), ("Growth rate", "2")] {
    enter(tab, field, typed)
  }

  expect tab.value("Appetite") == "10" and tab.value("Undigested") == "20"
  tab.click("Back to the whole bay")
  expect tab.texts(css(".overdraft b")) == ["Detritus: short by 100 t a year"]
  tab.click("See why Detritus is overdrawn")
  expect ledger(tab) == ["Produced 900 t", "Eaten by Clams 1,000 t", "Short by 100 t"]

  select_box(tab, "Clams")
  enter(tab, "Undigested", "30")
  expect box_figures(tab, "Detritus")[1] == "100% used" and tab.count(css("#web .overdrawn")) == 0

  add_box(tab, "Fishing fleet")
  tab.click("Add a catch")
  tab.click(role(:menuitem, "Clams"))
  enter(tab, "Catch of Clams", "0.001")
  select_box(tab, "Detritus")
  expect box_figures(tab, "Detritus")[1] == ">100% used" and tab.is_visible("Overdrawn")
  expect tab.count(css(".remedies")) == 0
}

test "Undigested takes 0 to 100%, to a tenth, and only an animal in a bay with detritus has it" {
  tab = open_at("Cod")
  expect tab.count(css(".figures input")) == 3
  add_box(tab, "Detritus")
  select_box(tab, "Kelp")
  expect tab.count(css(".figures input")) == 2
  select_box(tab, "Cod")
  enter(tab, "Undigested", each("100.1", "-1", "20.05"))
  expect tab.is_visible("Undigested has to be from 0 to 100, in steps of 0.1.")
  expect tab.value("Undigested") == "20"
  for (typed, shown) in [("0", "0"), ("100", "100"), ("12.5%", "12.5")] {
    enter(tab, "Undigested", typed)
    expect tab.value("Undigested") == shown
  }

  tab.click("Undo")
  expect tab.value("Undigested") == "100"
}

test "detritus with no supply has no weight and no part used in the CSV" {
  var bay = Bay("Mud")
  bay.add_group(:detritus, none, 0)
  (eaten, used, verdict) = each(("0", "0%", "no"), ("5000", ">999%", "yes"))
  if eaten != "0" {
    bay.add_group(:shellfish, 0, 0)
    bay.set_undigested(1, 0)
    bay.add_fleet(0)
    bay.set_catch(0, 1, 750)
  }

  tab = open_bay(bay)
  expect box_figures(tab, "Detritus") == ["1.00", "{used} used"]
  expect download_csv(tab)[1] == "Detritus,1,,0,{eaten},0,,{verdict},0,1"
  cells = tab.texts(css("tbody tr:has(button):last-of-type > *"))
  expect cells[..4] == ["Detritus", "1.00", "", "0"] and cells[6] == used
}
