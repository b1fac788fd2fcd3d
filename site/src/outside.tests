// Food from outside the bay, as the page shows it.
import test_tabs { BrowserTab, css, role }
import ./helpers {
  add_food, arrows_to, box_figures, download_csv, enter, open_at, select_box, working,
}

with test_tabs

const outside_field = "Share of Outside the bay"

// Herring Bay, whose Seals find 60% of their food outside it.
fn open_visiting_seals() -> BrowserTab {
  tab = open_at("Seals")
  add_food(tab, "Outside the bay")
  enter(tab, outside_field, "60")
  tab
}

test "seals that feed outside keep their level, and no longer overdraw the cod" {
  tab = open_at("Seals")
  add_food(tab, "Outside the bay")
  expect working(tab) == "Level 4.34 = 1 + 63% × 3.11 + 27% × 3.88 + 10% × 3.34"
  enter(tab, outside_field, "60")
  expect working(tab) == "Level 4.34 = 1 + 28% × 3.11 + 12% × 3.88 + 60% × 3.34"
  expect box_figures(tab, "Cod") == ["3.88", "93% used"]
  tab.click("Back to the whole bay")
  expect tab.is_visible("No group is overdrawn")
}

test "the share from outside is on its eater's box and in Diets, and has no box or arrow" {
  tab = open_visiting_seals()
  expect tab.texts(css("#web .outside")) == ["60% outside"]
  expect tab.has_text("Select Seals", "60% outside")
  expect tab.count(css(".box")) == 11 and arrows_to(tab, "Seals") == ["28%", "12%"]
  tab.click(role(:tab, "Diets"))
  expect tab.texts(css("thead th"))[8..] == ["Cod", "Outside the bay", "Total"]
  expect tab.texts(css("tbody tr:has(button) > *"))[66..]
    == ["Seals", "", "", "", "", "", "28%", "", "12%", "60%", "100%"]
}

test "a diet with food from outside still has to lead back to plant life" {
  tab = open_visiting_seals()
  enter(tab, outside_field, "100")
  expect tab.has_text(css(".toast"), "That leaves nothing for the other foods.")
  expect tab.value(outside_field) == "60"
  tab.click("Stop eating Herring")
  expect working(tab) == "Level 4.88 = 1 + 40% × 3.88 + 60% × 3.88"
  tab.click("Stop eating Cod")
  expect tab.is_visible("The food of Seals would no longer lead back to plant life.")
  expect tab.value("Share of Cod") == "40"

  tab.click("Undo")
  select_box(tab, "Cod")
  tab.click("Remove Cod")
  select_box(tab, "Seals")
  expect working(tab) == "Level 4.11 = 1 + 31.8% × 3.11 + 68.2% × 3.11"
}

// Herring Bay, whose Cod eat 30% Herring, 20% of their own kind, and 50% from outside.
fn open_roaming_cod() -> BrowserTab {
  tab = open_at("Cod")
  for food in ["Krill", "Crabs"] { tab.click("Stop eating {food}") }
  add_food(tab, "Outside the bay")
  enter(tab, outside_field, "50")
  enter(tab, "Share of Cod", "20")
  tab
}

test "a cannibal's food from outside counts at the average of the rest, its own level included" {
  tab = open_roaming_cod()
  expect working(tab) == "Level 4.77 = 1 + 30% × 3.11 + 20% × 4.77 + 50% × 3.77"
  enter(tab, "Share of Cod", "25")
  expect working(tab) == "Level 5.11 = 1 + 25% × 3.11 + 25% × 5.11 + 50% × 4.11"
}

test "the share from outside slides, pins, outlasts a reload and drops" {
  tab = open_visiting_seals()
  tab.type("Slide the share of Outside the bay", "50")
  enter(tab, "Share of Cod", "30")
  expect arrows_to(tab, "Seals") == ["20%", "30%"] and tab.value(outside_field) == "50"
  tab.click("Pin Outside the bay")
  enter(tab, "Share of Herring", "40")
  tab.reload()
  select_box(tab, "Seals")
  expect arrows_to(tab, "Seals") == ["40%", "30%"] and tab.value(outside_field) == "30"
  tab.click("Stop eating Outside the bay")
  expect arrows_to(tab, "Seals") == ["57.1%", "42.9%"] and tab.count(css("#web .outside")) == 0
}

test "a fleet isn't offered food from outside, and an animal isn't offered it twice" {
  tab = open_visiting_seals()
  tab.click("Add a food")
  expect tab.texts(role(:menuitem)).last() == "Its own kind"
  tab.press("escape")
  select_box(tab, "Trawlers")
  tab.click("Add a catch")
  expect tab.texts(role(:menuitem)).last() == "Seals"
}

fn summary_of(tab: BrowserTab, name: Str) -> Text {
  select_box(tab, name)
  tab.texts(css("[aria-label='Behind one ton'] p")).join("")
}

test "outside food is counted apart from plankton and seaweed" {
  tab = open_visiting_seals()
  expect summary_of(tab, "Seals")
    == "A ton of Seals rests on 3,759 t of plant plankton, 64.5 t of seaweed and 90 t of outside food."
  expect summary_of(tab, "Herring") == "A ton of Herring rests on 36.7 t of plant plankton."
}

test "outside food is given beside the plankton for a group, a catch, a fleet and in the CSV" {
  tab = open_roaming_cod()
  expect summary_of(tab, "Cod")
    == "A ton of Cod rests on 220 t of plant plankton and 10 t of outside food."
  expect summary_of(tab, "Seals")
    == "A ton of Seals rests on 13,750 t of plant plankton and 450 t of outside food."

  select_box(tab, "Trawlers")
  expect tab.texts(css(".totals > *"))[4..]
    == ["Plankton behind all of it", "33,367 t", "Outside food behind all of it", "1,100 t"]
  select_box(tab, "Inshore boats")
  expect tab.count(css(".totals dd")) == 3
  tab.click("Back to the whole bay")
  expect tab.texts(css(".cost:has(small) :is(b, small)"))
    == ["1 t of Cod 220 t", "and 10 t of outside food"]

  lines = download_csv(tab)
  expect lines[0].ends_with(",Overdrawn,Plankton per ton (t),Outside food per ton (t)")
  expect lines[1].ends_with(",no,1,0") and lines[8].ends_with(",yes,220,10")
}

test "a loop is judged on shares of the whole diet, and then no figure is given" {
  tab = open_roaming_cod()
  enter(tab, "Share of Cod", "25")
  for name in ["Cod", "Seals"] { expect summary_of(tab, name).contains("No amount is enough") }
  select_box(tab, "Trawlers")
  expect tab.texts(css(".totals dd"))[2..] == ["No amount is enough"]
  expect download_csv(tab)[8..].all(line => line.ends_with(",,"))
  expect tab.texts(css("tbody tr:has(button) > *"))[8..10]
    == ["No amount is enough", "No amount is enough"]
}

test "Budgets sorts by outside food, and loses that column when the bay has none" {
  tab = open_roaming_cod()
  tab.click(role(:tab, "Budgets"))
  tab.click(role(:button, "Outside food a ton"))
  expect tab.texts(css("tbody button"))[7..] == ["Cod", "Seals"]
  tab.click("Stop eating Outside the bay")
  expect tab.texts(css("thead th")).last() == "Plankton a ton"
    and tab.count(css("tbody button")) == 9
}
