import test_tabs { BrowserTab, css, open_tab, role }
import ./helpers { download_csv, enter, ladder, open_at, open_bay }

with test_tabs

test "the table lists each budget from the top level down, and follows an edit" {
  tab = open_tab("/")
  tab.click(role(:tab, "Budgets"))
  expect tab.texts(css("tbody button")) == [
    "Seals", "Cod", "Herring", "Crabs", "Krill", "Zooplankton", "Mussels", "Phytoplankton", "Kelp",
  ]
  cells = css("tbody :is(th, td):not(:empty)")
  expect tab.texts(cells)[9..18]
    == ["Cod", "3.88", "250", "200", "130", "110", "120%", "Overdrawn", "123"]
  tab.click(role(:button, "Seals"))
  enter(tab, "Living weight", "10")
  expect tab.texts(cells)[13..17] == ["85", "110", "98%", "Within budget"]
}

test "the CSV has the table's figures, to more places" {
  lines = download_csv(open_tab("/"))
  expect lines.size == 10
  expect lines[8] == "Cod,3.88365651,250,200,130,110,1.2,yes,123.291666667"
}

// Returns each row's group and its plankton a ton, from the top.
fn plankton_rows(tab: BrowserTab) -> List<(Text, Text)> {
  tab.texts(css("tbody :is(th, td):not(:empty)")).chunks(9).map(row => (copy row[0], copy row[8]))
}

test "\"No amount is enough\" sorts after Herring when rising, and before it when falling" {
  tab = open_at("Cod")
  enter(tab, "Share of Cod", "30")
  tab.click(role(:tab, "Budgets"))
  endless: List<(Text, Text)> = [("Cod", "No amount is enough"), ("Seals", "No amount is enough")]

  tab.click(role(:button, "Plankton a ton"))
  rising = plankton_rows(tab)
  expect rising[0] == ("Kelp", "0") and rising[6] == ("Herring", "36.7") and rising[7..] == endless

  tab.click(role(:button, "Plankton a ton"))
  falling = plankton_rows(tab)
  expect falling[..2] == endless and falling[2].0 == "Herring" and falling[8].0 == "Kelp"
}

fn size_of(plankton: Str) -> (Int, F64) {
  match plankton {
    "No amount is enough" => (2, 0.0)
    "over 1e300" => (1, 0.0)
    else => (0, plankton.replace(",", "").to_float() else panic("it's a figure"))
  }
}

test "every kind of answer sorts by its size, either way" {
  set_time_limit(120s)
  var bay = ladder(List.filled(34, :cannibal))
  bay.add_group(:krill, 1, 0)
  bay.set_share(36, 36, 900)
  tab = open_bay(bay)
  tab.click(role(:tab, "Budgets"))
  is_falling = each(false, true)
  for _ in 0..if is_falling { 2 } else { 1 } { tab.click(role(:button, "Plankton a ton")) }

  var found = plankton_rows(tab)
  tab.click("Next page")
  found += plankton_rows(tab)
  if is_falling { found.reverse() }
  sizes = found.map(row => size_of(row.1))
  expect sizes == sizes.sorted() and sizes[31..].map(size => size.0) == [0, 1, 1, 1, 1, 2]
}
