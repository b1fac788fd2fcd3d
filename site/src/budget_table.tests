import test_tabs { css, open_tab, role }
import ./helpers { enter }

with test_tabs

test "the table lists each budget from the top level down, and follows an edit" {
  tab = open_tab("/")
  tab.click(role(:tab, "Budgets"))
  expect tab.texts(css("tbody button")) == [
    "Seals", "Cod", "Herring", "Crabs", "Krill", "Zooplankton", "Mussels", "Phytoplankton", "Kelp",
  ]
  cells = css("tbody :is(th, td):not(:empty)")
  expect tab.texts(cells)[9..18]
    == ["Cod", "3.88", "250", "200", "130", "110", "120%", "Overdrawn", "123"]
  tab.click(role(:button, "Seals"))
  enter(tab, "Living weight", "10")
  expect tab.texts(cells)[13..17] == ["85", "110", "98%", "Within budget"]
}

test "the CSV has the same figures, to more places" {
  tab = open_tab("/")
  tab.click(role(:tab, "Budgets"))
  tab.click("Download CSV")
  text = tab.downloads()[0].text().replace("\"", "")
  expect text.lines().size == 10
  expect text.lines()[8] == "Cod,3.88365651,250,200,130,110,1.2,yes,123.291666667"
}
