// Rounding a diet to whole percents, as the page does it.
import test_tabs { BrowserTab, css, open_tab, role }
import ./bay { Bay }
import ./examples { Example }
import ./helpers {
  arrows_to, box_figures, download_csv, enter, hand_in, open_at, open_bay, open_on, pinned,
  select_box, shares, working,
}
import ./saved

with test_tabs

const round = "Round to whole percents"

// What the Cod are left with when they stop eating their own kind.
const other_foods: List<Text> = ["Krill", "Herring", "Crabs"]

fn open_estuary_at(name: Str) -> BrowserTab {
  tab = open_bay(Example.mudflat_estuary.load())
  select_box(tab, name)
  tab
}

// This comes from the CSV, since the table gives only three figures.
fn tons_eaten(tab: BrowserTab, name: Str) -> Text {
  lines = download_csv(tab)
  tab.click(role(:tab, "Food web"))
  line = lines.first_where(it => it.starts_with("{name},")) else panic("every group has a line")
  line.split(',').list()[4]
}

test "rounding a diet changes its level and its foods' budgets, and no other diet" {
  tab = open_at("Cod")
  expect tab.is_disabled(round)
  tab.click("Stop eating Cod")
  expect shares(tab, other_foods) == ["26.3", "52.6", "21.1"] and not tab.is_disabled(round)
  expect tons_eaten(tab, "Herring") == "630.8"
  tab.click(round)
  expect working(tab) == "Level 3.83 = 1 + 26% × 2.32 + 53% × 3.11 + 21% × 2.79"
  expect tab.is_disabled(round) and tab.value("Name") == "Cod"
  expect tons_eaten(tab, "Herring") == "634" and arrows_to(tab, "Seals") == ["70%", "30%"]
}

test "rounding is one step of Undo, and its shares are in storage, in Diets and in a file" {
  tab = open_at("Cod")
  tab.click("Stop eating Cod")
  tab.click(round)
  tab.click("Undo")
  expect shares(tab, other_foods) == ["26.3", "52.6", "21.1"]
  tab.click("Redo")
  expect shares(tab, other_foods) == ["26", "53", "21"]
  tab.reload()
  expect arrows_to(tab, "Cod") == ["26%", "53%", "21%"]
  tab.click(role(:tab, "Diets"))
  expect tab.texts(css("tbody tr:has(button) > *"))[50..60]
    == ["Cod", "", "", "", "26%", "", "53%", "21%", "", "100%"]
  expect arrows_to(hand_in(tab), "Cod") == ["26%", "53%", "21%"]
}

test "rounding can overdraw a food" {
  tab = open_at("Seals")
  enter(tab, "Share of Cod", "16.6")
  expect tab.count(css("#web .overdrawn")) == 0
  tab.click(round)
  expect shares(tab, ["Herring", "Cod"]) == ["83", "17"] and box_figures(tab, "Seals")[0] == "4.24"
  expect tons_eaten(tab, "Cod") == "91" and tab.texts(css("#web .overdrawn .name")) == ["Cod"]
  select_box(tab, "Cod")
  expect tab.texts(css(".ledger .danger")) == ["Short by 1 t"]
}

test "a food that rounds to 0% leaves the diet, and its arrow goes" {
  tab = open_at("Krill")
  enter(tab, "Share of Zooplankton", "0.3")
  expect arrows_to(tab, "Krill") == ["99.7%", "0.3%"]
  tab.click(round)
  expect arrows_to(tab, "Krill") == ["100%"] and working(tab) == "Level 2.00 = 1 + 100% × 1.00"
  expect box_figures(tab, "Herring")[0] == "3.04"
}

test "rounding clears the pins, and Undo brings them back" {
  tab = open_estuary_at("Flounder")
  foods: List<Text> = ["Clams", "Shrimp", "Zooplankton"]
  enter(tab, "Share of Clams", "45.2")
  expect shares(tab, foods) == ["45.2", "43.8", "11"]
  tab.click(round)
  expect shares(tab, foods) == ["45", "44", "11"] and pinned(tab).is_empty()
  tab.click("Undo")
  expect shares(tab, foods) == ["45.2", "43.8", "11"] and pinned(tab) == ["Clams"]
}

test "rounding a diet rounds its share from outside" {
  tab = open_estuary_at("Seals")
  enter(tab, "Share of Outside the bay", "68.2")
  tab.click(round)
  expect arrows_to(tab, "Seals") == ["32%"] and tab.texts(css("#web .outside")) == ["68% outside"]
  expect box_figures(tab, "Seals")[0] == "4.00"
  expect tab.texts(css("[aria-label='Behind one ton'] p")) == [
    "A ton of Seals rests on 317 t of plant plankton, 859 t of detritus and 102 t of outside food.",
  ]
}

test "only an animal has the Round button" {
  tab = open_estuary_at("Seals")
  expect tab.is_visible(round)
  select_box(tab, each("Eelgrass", "Detritus", "Netters"))
  expect not tab.is_visible(round)
}

test "an animal's last way back to plant life goes up to 1%" {
  tab = open_estuary_at("Seals")
  enter(tab, "Share of Flounder", "0.3")
  tab.click(round)
  expect working(tab) == "Level 4.00 = 1 + 1% × 3.00 + 99% × 3.00"
}

test "a pin that has given way is rounded from the share that's shown" {
  tab = open_at("Crabs")
  for (food, share) in [("Kelp", "50"), ("Mussels", "30"), ("Kelp", "80.4")] {
    enter(tab, "Share of {food}", share)
  }

  expect arrows_to(tab, "Crabs") == ["80.4%", "11.8%", "7.8%"] and tab.is_visible("Pinned at 30%")
  tab.click(round)
  expect arrows_to(tab, "Crabs") == ["80%", "12%", "8%"] and not tab.is_visible("Pinned at 30%")
}

test "after rounding, a slider starts from the new shares, and a tenth can still be entered" {
  tab = open_at("Cod")
  tab.type("Slide the share of Krill", "98")
  tab.click(round)
  expect arrows_to(tab, "Cod") == ["98%", "1%", "1%"]
  tab.type("Slide the share of Krill", "50")
  expect arrows_to(tab, "Cod") == ["50%", "25%", "25%"]
  enter(tab, "Share of Krill", "49.8")
  expect arrows_to(tab, "Cod") == ["49.8%", "25.1%", "25.1%"]
}

test "a diet of 41 foods in a full bay is rounded, though a box there is named Outside the bay" {
  var bay = Bay("Full")
  bay.add_group(:phytoplankton, none, 0)
  for eater in 1..40 { bay.add_group(:krill, eater - 1, 0) }

  bay.rename(:group(1), "Outside the bay")
  bay.rename(:group(39), "Glutton")
  for food in 0..=40 {
    if food != 38 { bay.set_share(39, food, 24) }
  }

  tab = open_bay(bay)
  select_box(tab, "Glutton")
  expect tab.count(css(".portion")) == 41
  tab.click(round)
  after = saved.from_text(tab.stored(:local, "bay") else panic("it was just saved"))
  expect tab.is_disabled(round) and after.web.diets[..39] == bay.web.diets[..39]
  for food in 0..=40 {
    share = after.web.share(39, food)
    expect share % 10 == 0 and (share - bay.web.share(39, food)).abs() < 10
  }
}

test "a key on Round rounds, and leaves the focus there, where another press does nothing" {
  tab = open_at("Cod")
  tab.click("Stop eating Cod")
  tab.press_in("Stop eating Crabs", "tab")
  key = each("enter", "space")
  for _ in 0..2 {
    tab.press(key)
    expect shares(tab, other_foods) == ["26", "53", "21"] and tab.is_focused(round)
  }

  tab.press("ctrl+z")
  expect shares(tab, other_foods) == ["26.3", "52.6", "21.1"]
}

test "the Round button fits a phone's panel, and takes a tap" {
  tab = open_on(:small_phone)
  select_box(tab, "Cod")
  tab.tap("Stop eating Cod")
  tab.tap(round)
  expect shares(tab, other_foods) == ["26", "53", "21"]
  for part in [round, css("aside"), css("html")] { expect not tab.overflows_horizontally(part) }
}

test "How it works mentions the Round button" {
  tab = open_tab("/")
  tab.click("How it works")
  expect tab.has_text(role(:dialog), round)
}
