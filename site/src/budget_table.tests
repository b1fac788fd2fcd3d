import test_tabs { BrowserTab, css, open_tab, role }
import ./helpers { enter, open_at }

with test_tabs

test "the table lists each budget from the top level down, and follows an edit" {
  tab = open_tab("/")
  tab.click(role(:tab, "Budgets"))
  expect tab.texts(css("tbody button")) == [
    "Seals", "Cod", "Herring", "Crabs", "Krill", "Zooplankton", "Mussels", "Phytoplankton", "Kelp",
  ]
  cells = css("tbody :is(th, td):not(:empty)")
  expect tab.texts(cells)[9..18]
    == ["Cod", "3.88", "250", "200", "130", "110", "120%", "Overdrawn", "123"]
  tab.click(role(:button, "Seals"))
  enter(tab, "Living weight", "10")
  expect tab.texts(cells)[13..17] == ["85", "110", "98%", "Within budget"]
}

test "the CSV has the same figures, to more places" {
  tab = open_tab("/")
  tab.click(role(:tab, "Budgets"))
  tab.click("Download CSV")
  text = tab.downloads()[0].text().replace("\"", "")
  expect text.lines().size == 10
  expect text.lines()[8] == "Cod,3.88365651,250,200,130,110,1.2,yes,123.291666667"
}

// Returns each row's group and its plankton a ton, from the top.
fn plankton_rows(tab: BrowserTab) -> List<(Text, Text)> {
  tab.texts(css("tbody :is(th, td):not(:empty)")).chunks(9).map(row => (copy row[0], copy row[8]))
}

test "\"No amount is enough\" sorts after Herring when rising, and before it when falling" {
  tab = open_at("Cod")
  enter(tab, "Share of Cod", "30")
  tab.click(role(:tab, "Budgets"))
  endless: List<(Text, Text)> = [("Cod", "No amount is enough"), ("Seals", "No amount is enough")]

  tab.click(role(:button, "Plankton a ton"))
  rising = plankton_rows(tab)
  expect rising[0] == ("Kelp", "0") and rising[6] == ("Herring", "36.7") and rising[7..] == endless

  tab.click(role(:button, "Plankton a ton"))
  falling = plankton_rows(tab)
  expect falling[..2] == endless and falling[2].0 == "Herring" and falling[8].0 == "Kelp"
}
