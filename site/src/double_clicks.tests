// A double click or tap that opens a panel does just what one click does.
import test_tabs { BrowserTab, css, open_tab, wait }
import ./helpers { cod_shares }

with test_tabs

const cod_catch = css(".cost b", showing: "1 t of Cod")

fn open_laptop() -> BrowserTab {
  tab = open_tab("/")
  tab.resize(1366, 800)
  tab
}

test "a double click on a catch only opens its panel, and a later click there sets the slider" {
  tab = open_laptop()
  tab.point_at(cod_catch, 40.0, 3.0)
  tab.double_click(cod_catch)
  expect tab.value("Name") == "Cod" and cod_shares(tab) == ["25", "50", "20", "5"]
  expect tab.is_disabled("Undo")

  wait(1s)
  tab.pointer_down()
  tab.pointer_up()
  expect tab.value("Share of Krill") == "53"
}
