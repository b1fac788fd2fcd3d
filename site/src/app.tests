import test_tabs { css, open_tab, role }
import ./examples { Example }
import ./helpers { open_at, open_bay, open_example, select_box }

with test_tabs

test "the keys do what the help says" {
  tab = open_at("Seals")
  tab.click("How it works")
  expect tab.has_text(role(:dialog), "Remove the selected box")
  tab.press("escape")
  for (key, boxes) in [("delete", 10), ("ctrl+z", 11), ("ctrl+shift+z", 10), ("ctrl+z", 11)] {
    tab.press(key)
    expect tab.count(css(".box")) == boxes
  }

  tab.press("escape")
  expect tab.is_visible("1 group is overdrawn")
}

test "Delete in a field and Escape in a menu leave the selected box alone" {
  tab = open_at("Seals")
  tab.press_in("Living weight", "delete")
  tab.click("Add a food")
  tab.press("escape")
  expect tab.value("Name") == "Seals"
}

test "the page fits a phone" {
  tab = open_at("Cod")
  tab.resize(360, 740)
  for display in ["Budgets", "Diets", "Food web"] {
    tab.click(role(:tab, display))
    expect not tab.overflows_horizontally(css("html"))
  }
}

test "no column of a table is cut off on a laptop" {
  tab = open_tab("/")
  tab.resize(1366, 768)
  open_example(tab, each(Example.herring_bay, Example.mudflat_estuary))
  for display in ["Budgets", "Diets"] {
    tab.click(role(:tab, display))
    expect tab.bounding_box(css("table")).width < tab.bounding_box(css(".sheet")).width
  }
}

test "no run of clicks and typing breaks the page, or what it saves" {
  set_time_limit(120s)
  tab = open_at(each("Cod", "Kelp", "Trawlers"))
  tab.run_random_steps(60)
  tab.reload()
  expect tab.is_visible("Name of the bay") and tab.count(css(".alert")) == 0
}

test "no run of clicks and typing breaks a bay with detritus and outside food" {
  set_time_limit(120s)
  tab = open_bay(Example.mudflat_estuary.load())
  select_box(tab, each("Detritus", "Seals"))
  tab.run_random_steps(60)
  tab.reload()
  expect tab.is_visible("Name of the bay") and tab.count(css(".alert")) == 0
}
