// Food from outside the bay, as the page shows it.
import test_tabs { BrowserTab, css, role }
import ./helpers { add_food, arrows_to, box_figures, enter, open_at }

with test_tabs

const outside_field = "Share of Outside the bay"

fn working(tab: BrowserTab) -> Text { tab.texts(css("[aria-label=Diet] .working")).join("") }

// Herring Bay, whose Seals find 60% of their food outside it.
fn open_visiting_seals() -> BrowserTab {
  tab = open_at("Seals")
  add_food(tab, "Outside the bay")
  enter(tab, outside_field, "60")
  tab
}

test "seals that feed outside keep their level, and no longer overdraw the cod" {
  tab = open_at("Seals")
  add_food(tab, "Outside the bay")
  expect working(tab) == "Level 4.34 = 1 + 63% × 3.11 + 27% × 3.88 + 10% × 3.34"
  enter(tab, outside_field, "60")
  expect working(tab) == "Level 4.34 = 1 + 28% × 3.11 + 12% × 3.88 + 60% × 3.34"
  expect box_figures(tab, "Cod") == ["3.88", "93% used"]
  tab.click("Back to the whole bay")
  expect tab.is_visible("No group is overdrawn")
}

test "the share from outside is on its eater's box and in Diets, and has no box or arrow" {
  tab = open_visiting_seals()
  expect tab.texts(css("#web .outside")) == ["60% outside"]
  expect tab.has_text("Select Seals", "60% outside")
  expect tab.count(css(".box")) == 11 and arrows_to(tab, "Seals") == ["28%", "12%"]
  tab.click(role(:tab, "Diets"))
  expect tab.texts(css("thead th"))[8..] == ["Cod", "Outside the bay", "Total"]
  expect tab.texts(css("tbody tr:has(button) > *"))[66..]
    == ["Seals", "", "", "", "", "", "28%", "", "12%", "60%", "100%"]
}

test "the rest of a diet has to lead back to plant life" {
  tab = open_visiting_seals()
  enter(tab, outside_field, "100")
  expect tab.has_text(css(".toast"), "That leaves nothing for the other foods.")
  expect tab.value(outside_field) == "60"
  tab.click("Stop eating Herring")
  expect working(tab) == "Level 4.88 = 1 + 40% × 3.88 + 60% × 3.88"
  tab.click("Stop eating Cod")
  expect tab.is_visible("The food of Seals would no longer lead back to plant life.")
  expect tab.value("Share of Cod") == "40"

  tab.click("Undo")
  tab.press_in("Select Cod", "enter")
  tab.click("Remove Cod")
  tab.press_in("Select Seals", "enter")
  expect working(tab) == "Level 4.11 = 1 + 31.8% × 3.11 + 68.2% × 3.11"
}

// Herring Bay, whose Cod eat 30% Herring, 20% of their own kind, and 50% from outside.
fn open_roaming_cod() -> BrowserTab {
  tab = open_at("Cod")
  for food in ["Krill", "Crabs"] { tab.click("Stop eating {food}") }
  add_food(tab, "Outside the bay")
  enter(tab, outside_field, "50")
  enter(tab, "Share of Cod", "20")
  tab
}

test "a cannibal's food from outside counts at the average of the rest, its own level included" {
  tab = open_roaming_cod()
  expect working(tab) == "Level 4.77 = 1 + 30% × 3.11 + 20% × 4.77 + 50% × 3.77"
  enter(tab, "Share of Cod", "25")
  expect working(tab) == "Level 5.11 = 1 + 25% × 3.11 + 25% × 5.11 + 50% × 4.11"
}

test "the share from outside slides, pins, outlasts a reload and drops" {
  tab = open_visiting_seals()
  tab.type("Slide the share of Outside the bay", "50")
  enter(tab, "Share of Cod", "30")
  expect arrows_to(tab, "Seals") == ["20%", "30%"] and tab.value(outside_field) == "50"
  tab.click("Pin Outside the bay")
  enter(tab, "Share of Herring", "40")
  tab.reload()
  tab.press_in("Select Seals", "enter")
  expect arrows_to(tab, "Seals") == ["40%", "30%"] and tab.value(outside_field) == "30"
  tab.click("Stop eating Outside the bay")
  expect arrows_to(tab, "Seals") == ["57.1%", "42.9%"] and tab.count(css("#web .outside")) == 0
}

test "a fleet isn't offered food from outside, and an animal isn't offered it twice" {
  tab = open_visiting_seals()
  tab.click("Add a food")
  expect tab.texts(role(:menuitem)).last() == "Its own kind"
  tab.press("escape")
  tab.press_in("Select Trawlers", "enter")
  tab.click("Add a catch")
  expect tab.texts(role(:menuitem)).last() == "Seals"
}
