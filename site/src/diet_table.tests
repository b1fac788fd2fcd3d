import test_tabs { css, open_tab, role }

test "each eater has a row, and each food a column" with test_tabs {
  tab = open_tab("/")
  tab.click(role(:tab, "Diets"))
  expect tab.texts(css("thead th")) == [
    "Eater", "Phytoplankton", "Kelp", "Zooplankton", "Krill", "Mussels", "Herring", "Crabs", "Cod",
    "Total",
  ]
  expect tab.texts(css("tbody tr:has(button) > *"))[50..60]
    == ["Cod", "", "", "", "25%", "", "50%", "20%", "5%", "100%"]
}
