// A dragged arrow joins only a box that can be seen where it's let go.
import test_tabs { BrowserTab, css, open_tab, wait }
import ./geometry { Point }
import ./helpers { arrows_to, finger_down_at, finger_move_to, mouse_move_to, open_phone, point_in }

with test_tabs

const krill_knob = "Draw an arrow from Krill"

fn open_zoomed_laptop() -> BrowserTab {
  tab = open_tab("/")
  tab.resize(1366, 800)
  tab.click("Zoom in")
  wait(1s)
  tab
}

fn lit(tab: BrowserTab) -> List<Text> { tab.texts(css(".target .name")) }

test "an arrow that's let go over the side panel is cancelled, and one that comes back joins" {
  tab = open_zoomed_laptop()
  for comes_back in [false, true] {
    tab.hover(krill_knob)
    tab.pointer_down()
    mouse_move_to(tab, Point { x: 1150.0, y: 480.0 })
    expect lit(tab).is_empty()
    if comes_back { mouse_move_to(tab, point_in(tab, "Select Mussels", 0.2)) }
    tab.pointer_up()
    expect arrows_to(tab, "Crabs") == ["25%", "70%", "5%"] and tab.count(css(".prompt")) == 0
    expect tab.is_enabled("Undo") == comes_back
  }

  expect arrows_to(tab, "Mussels") == ["81%", "9%", "10%"]
}

test "an arrow that a finger lets go over the toolbar is cancelled" {
  tab = open_phone()
  finger_down_at(tab, point_in(tab, krill_knob))
  finger_move_to(tab, point_in(tab, css("[data-tip='Open a file']")))
  tab.finger_up()
  expect arrows_to(tab, "Trawlers") == ["250 t", "110 t"] and tab.is_disabled("Undo")
}
