import test_tabs { BrowserTab, css }
import ./helpers { Rung, download_csv, ladder, open_at, open_bay, select_box }
import ./saved

with test_tabs

test "the pyramid lists what's beneath a group, from the top level down" {
  // Crabs eat a fifth of their own growth, so 1.25 t has to grow, on 5 t of food.
  tab = open_at("Crabs")
  expect tab.texts(css(".summary"))
    == ["A ton of Crabs rests on 21 t of plant plankton and 3.58 t of seaweed."]
  expect tab.texts(css(".pyramid li"))
    == ["Crabs 1.25 t", "Mussels 3.5 t", "Phytoplankton 21 t", "Kelp 3.58 t"]
}

test "the pyramid's tiers are drawn to scale" {
  tiers = open_at("Crabs").bounding_boxes(css(".pyramid i"))
  expect tiers.map(tier => (21.0 * tier.width / tiers[2].width).round_to(2))
    == [1.25, 3.5, 21.0, 3.58]
}

// At an appetite of 6.25, the Copepods and the Larvae eat exactly as much as they grow.
const close_call = `
  {
    "name": "Close call",
    "groups": [
      {"name": "Plankton", "kind": "phytoplankton", "weight": 1000, "growth": 50, "across": 300},
      {"name": "Copepods", "kind": "zooplankton", "weight": 10, "growth": 32.001, "appetite": 160,
       "across": 300, "diet": {"Plankton": 79.9, "Copepods": 20, "Larvae": 0.1}},
      {"name": "Larvae", "kind": "small_fish", "weight": 10, "growth": 1, "appetite": 6.25,
       "across": 600, "diet": {"Plankton": 99.9, "Copepods": 0.1}}
    ],
    "fleets": [{"name": "Boats", "across": 300, "catches": {"Larvae": 1}}]
  }
  `

fn open_close_call(appetite: Str) -> BrowserTab {
  open_bay(saved.from_text(close_call.replace("6.25", appetite)))
}

// Returns the plankton behind a ton of each group, on Budgets' first page and then in the CSV.
fn plankton_columns(tab: BrowserTab) -> (List<Text>, List<Text>) {
  lines = download_csv(tab)
  cells = tab.texts(css("tbody :is(th, td):not(:empty)"))
  (
    cells.chunks(9).map(row => copy row[8]),
    lines[1..].map(line => "{line.cut_last(',').1 else panic("a row has several cells")}"),
  )
}

// Whether each figure is right to one part in a million.
fn are_near(shown: [Text], expected: [F64]) -> Bool {
  found = shown.filter_map(text => text.replace(",", "").to_float())
  found.size == expected.size
    and every at, tons in expected { found[at].is_near(tons, tons * 1e-6) }
}

test "a loop that just breaks even gets no figure anywhere" {
  tab = open_close_call(each("6.25", "6.251"))
  expect tab.texts(css(".cost b")) == ["1 t of Larvae No amount is enough"]
  select_box(tab, "Larvae")
  expect tab.has_text(css(".alert"), "No amount of plankton is enough.")
  select_box(tab, "Boats")
  expect tab.texts(css(".totals dd"))[2] == "No amount is enough"
  (in_table, in_csv) = plankton_columns(tab)
  expect in_table == ["No amount is enough", "No amount is enough", "1"]
  expect in_csv == ["1", "", ""]
}

test "a loop that grows just more than it eats gets the right figure" {
  tab = open_close_call("6.249")
  select_box(tab, "Boats")
  expect tab.texts(css(".totals dd"))[2] == "5,031,968 t"
  (in_table, in_csv) = plankton_columns(tab)
  expect are_near(in_table, [805_242_751.0, 5_031_968.0, 1.0])
  expect are_near(in_csv, [1.0, 805_242_751.0, 5_031_968.0])
}

test "a figure of any size is printed, or else is said to be over 1e300" {
  set_time_limit(120s)
  (rung, count, a_ton, a_catch, in_full) = each<(Rung, Size, Str, Str, F64?)>(
    (:cannibal, 29, "9.71e289", "9.71e286", 9.713_996e289),
    (:cannibal, 30, "9.70e299", "9.70e296", 9.704_281e299),
    (:cannibal, 37, "over 1e300", "over 1e300", none),
    (:frugal, 1, "0.0000000001", "0.0000000000001", 1e-10),
    (:frugal, 29, "1.00e-290", "1.00e-293", 1e-290),
  )

  var bay = ladder(List.filled(count, rung))
  bay.rename(:group(count + 1), "Top")
  bay.add_fleet(0)
  bay.set_catch(0, count + 1, 0.001)
  tab = open_bay(bay)
  expect tab.texts(css(".cost b")) == ["1 t of Top {a_ton} t"]
  select_box(tab, "Top")
  expect tab.texts(css(".summary b")) == ["{a_ton} t of plant plankton"]
  expect tab.texts(css(".pyramid li")).has("Phytoplankton {a_ton} t")
  select_box(tab, "Fishing fleet")
  expect tab.texts(css(".totals dd"))[2] == "{a_catch} t"
  (in_table, in_csv) = plankton_columns(tab)
  expect in_table.has(a_ton)
  top = in_csv[count + 1..]
  expect if in_full is some(tons) { are_near(top, [tons]) } else { top == ["over 1e300"] }
}
