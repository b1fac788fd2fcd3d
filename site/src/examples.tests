import test_tabs { BrowserTab, css, open_tab, role }
import ./helpers { add_box, arrows_to, download_csv, hand_in, open_example, open_file, select_box }

with test_tabs

fn open_mudflat() -> BrowserTab {
  tab = open_tab("/")
  open_example(tab, :mudflat_estuary)
  tab
}

// These figures were worked out by hand, from the example's weights, rates and diets.
fn check_mudflat(tab: BrowserTab) {
  expect tab.texts(css("#web .level"))
    == ["1.00", "1.00", "1.00", "2.00", "2.00", "2.00", "3.00", "4.00"]
  expect tab.is_visible("No group is overdrawn")
  expect tab.count(css("#web .arrow")) == 11 and tab.count(css("#web .label")) == 11
  expect tab.texts(css(".cost :is(b, small)")) == [
    "1 t of Flounder 6.6 t",
    "and 17.9 t of detritus",
    "1 t of Clams 2 t",
    "and 3 t of detritus",
  ]

  select_box(tab, "Seals")
  expect tab.texts(css(".summary")) == [
    "A ton of Seals rests on 396 t of plant plankton, 1,074 t of detritus and 90 t of outside food.",
  ]
  select_box(tab, "Netters")
  expect tab.texts(css(".totals > *"))[4..]
    == ["Plankton behind all of it", "1,396 t", "Detritus behind all of it", "2,574 t"]

  expect download_csv(tab) == [
    "Group,Level,Living weight (t),Produced (t/yr),Eaten (t/yr),Caught (t/yr),Part used,Overdrawn,Plankton per ton (t),Detritus per ton (t),Outside food per ton (t)",
    "Detritus,1,,20465.5,11600,0,0.566807554,no,0,1,0",
    "Phytoplankton,1,300,18000,10400,0,0.577777778,no,1,0,0",
    "Eelgrass,1,1000,3000,0,0,0,no,0,0,0",
    "Zooplankton,2,100,2000,60,0,0.03,no,3.2,0.8,0",
    "Clams,2,1000,2000,300,500,0.4,no,2,3,0",
    "Shrimp,2,200,800,240,0,0.3,no,0,5,0",
    "Flounder,3,150,120,30,60,0.75,no,6.6,17.9,0",
    "Seals,4,5,0.5,0,0,0,no,396,1074,90",
  ]
  expect tab.texts(css("thead th"))[8..]
    == ["Plankton a ton", "Detritus a ton", "Outside food a ton"]
  expect tab.texts(css("tbody tr:has(button) > *"))[8..11] == ["396", "1,074", "90"]
}

test "Mudflat Estuary has the figures that it should" { check_mudflat(open_mudflat()) }

test "Mudflat Estuary's file has the figures that it should, in another browser" {
  check_mudflat(hand_in(open_mudflat()))
}

test "Mudflat Estuary's file is refused if it breaks a rule, and the open bay is left alone" {
  (from, to, reason) = each(
    (
      `"groups":[`,
      `"groups":[{"name":"Silt","kind":"detritus","across":0},`,
      "It has more than one detritus box.",
    ),
    (`"catches":{`, `"catches":{"Detritus":1,`, "It has a catch of detritus"),
    (`"outside":60.0`, `"outside":59.9`, "The diet of Seals doesn't total 100%."),
    (`{"Flounder":40.0},"outside":60.0`, `{},"outside":100`, "never leads back to plant life"),
  )

  tab = open_tab("/")
  file = saved.to_text(Example.mudflat_estuary.load()).replace(" ", "").replace("\n", "")
  open_file(tab, file.replace(from, to))
  expect tab.has_text(css(".toast"), reason)
  expect tab.value("Name of the bay") == "Herring Bay" and tab.is_disabled("Undo")
}

test "food from outside saves no one from starving, and what's undigested outlasts the detritus" {
  tab = open_mudflat()
  select_box(tab, "Flounder")
  tab.click("Remove Flounder")
  expect tab.is_visible("No food would lead back to plant life for: Seals.")
  tab.click("Cancel")
  select_box(tab, "Detritus")
  tab.click("Remove Detritus")
  expect tab.is_visible("No food would lead back to plant life for: Shrimp.")
  tab.click("Remove them")
  expect arrows_to(tab, "Clams") == ["100%"] and arrows_to(tab, "Flounder") == ["16.7%", "83.3%"]
  for name in ["Zooplankton", "Clams", "Flounder", "Seals"] {
    select_box(tab, name)
    expect tab.count(css("[aria-label=Undigested]")) == 0
  }

  tab.reload()
  add_box(tab, "Detritus")
  select_box(tab, "Zooplankton")
  expect tab.count(css("[aria-label=Undigested]")) == 1 and tab.value("Undigested") == "40"
}

test "How it works explains detritus and outside food" {
  tab = open_tab("/")
  tab.click("How it works")
  expect tab.has_text(role(:dialog), "supply = left-over production + droppings")
  expect tab.has_text(role(:dialog), "the average level of the rest of the diet")
}
