import test_tabs { css, open_tab, role }
import ./examples { Example }
import ./helpers { box_figures, open_at, open_bay, open_example, select_box }

with test_tabs

test "README.md's example balances Herring Bay's Cod" {
  tab = open_tab("/")
  expect tab.is_visible("1 group is overdrawn")
  tab.click(css("b", text: "Cod: short by 40 t a year"))
  expect tab.texts(css("[aria-label='Yearly budget'] li"))[..4]
    == ["Produced 200 t", "Eaten by Cod 40 t", "Eaten by Seals 90 t", "Caught by Trawlers 110 t"]
  tab.click("Cut the catch of Trawlers to 70 t")
  expect tab.is_visible("Within budget") and box_figures(tab, "Cod")[1] == "100% used"
  tab.click("Back to the whole bay")
  expect tab.is_visible("No group is overdrawn")
  expect tab.texts(css(".cost b"))[0] == "1 t of Cod 123 t"
}

test "the keys do what the help says" {
  tab = open_at("Seals")
  tab.click("How it works")
  expect tab.has_text(role(:dialog), "Remove the selected box")
  tab.press("escape")
  for (key, boxes) in [("delete", 10), ("ctrl+z", 11), ("ctrl+shift+z", 10), ("ctrl+z", 11)] {
    tab.press(key)
    expect tab.count(css(".box")) == boxes
  }

  tab.press("escape")
  expect tab.is_visible("1 group is overdrawn")
}

test "Delete in a field and Escape in a menu leave the selected box alone" {
  tab = open_at("Seals")
  tab.press_in("Living weight", "delete")
  tab.click("Add a food")
  tab.press("escape")
  expect tab.value("Name") == "Seals"
}

test "the page fits a phone" {
  tab = open_at("Cod")
  tab.resize(360, 740)
  for display in ["Budgets", "Diets", "Food web"] {
    tab.click(role(:tab, display))
    expect not tab.overflows_horizontally(css("html"))
  }
}

test "no column of a table is cut off on a laptop" {
  tab = open_tab("/")
  tab.resize(1366, 768)
  open_example(tab, each(Example.herring_bay, Example.mudflat_estuary))
  for display in ["Budgets", "Diets"] {
    tab.click(role(:tab, display))
    expect tab.bounding_box(css("table")).width < tab.bounding_box(css(".sheet")).width
  }
}

test "no run of clicks and typing breaks the page, or what it saves" {
  set_time_limit(120s)
  tab = open_at(each("Cod", "Kelp", "Trawlers"))
  tab.run_random_steps(60)
  tab.reload()
  expect tab.is_visible("Name of the bay") and tab.count(css(".alert")) == 0
}

test "no run of clicks and typing breaks a bay with detritus and outside food" {
  set_time_limit(120s)
  tab = open_bay(Example.mudflat_estuary.load())
  select_box(tab, each("Detritus", "Seals"))
  tab.run_random_steps(60)
  tab.reload()
  expect tab.is_visible("Name of the bay") and tab.count(css(".alert")) == 0
}
