import test_tabs { css, open_tab }

with test_tabs

// These figures were worked out apart from the page, with exact fractions.
test "each box shows its group's level and how much of its production is used" {
  tab = open_tab("/")
  expect tab.texts(css("#web .level"))
    == ["1.00", "1.00", "2.05", "2.32", "2.00", "3.11", "2.79", "3.88", "4.34"]
  expect tab.texts(css("#web .used")).map(text => text.replace(" used", ""))
    == ["71%", "25%", "62%", "74%", "69%", "90%", "87%", "120%", "0%"]
  expect tab.texts(css("#web .overdrawn .name")) == ["Cod"]
  expect tab.texts(css("#web .landed")) == ["360 t a year", "440 t a year"]
}

test "each arrow carries its share or its catch" {
  tab = open_tab("/")
  expect tab.count(css("#web .arrow")) == 21
  expect tab.texts(css("[aria-label*=' to Cod:']")) == ["25%", "50%", "20%", "5%"]
  expect tab.texts(css("[aria-label^='Cod to']")) == ["5%", "30%", "110 t"]
}
