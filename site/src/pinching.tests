// A second finger on the chart cancels what the first began, and the two only zoom.
import test_tabs { BrowserTab, css }
import ./geometry { Point }
import ./helpers { arrows_to, finger_down_at, finger_move_to, open_phone, point_in }

with test_tabs

const cod_knob = "Draw an arrow from Cod"

// Open water, on a phone's chart as it starts.
fn water(tab: BrowserTab) -> Point { point_in(tab, css(".chart"), 0.85, 0.08) }

// Where each box is on the chart, whatever the zoom.
fn places(tab: BrowserTab) -> List<Text?> {
  tab.texts(css(".box .name"))
    .map(name => tab.attribute(css(".node:has([aria-label='Select {name}'])"), "transform"))
}

// Moves two fingers that are down until they're a quarter closer.
fn pinch(tab: BrowserTab, first: Point, second: Point) {
  finger_move_to(tab, first.toward(second, 0.125))
  finger_move_to(tab, second.toward(first, 0.125), finger: 2)
}

test "a pinch from a box adds no food, moves no box and selects none" {
  set_time_limit(120s)
  tab = open_phone()
  before = places(tab)
  first = point_in(tab, "Select Krill", 0.8)
  second = match each("knob", "box", "water") {
    "knob" => point_in(tab, cod_knob)
    "box" => point_in(tab, "Select Cod", 0.1)
    else => water(tab)
  }

  finger_down_at(tab, first)
  finger_down_at(tab, second, finger: 2)
  pinch(tab, first, second)
  for finger in each([1, 2], [2, 1]) { tab.finger_up(finger: finger) }
  expect arrows_to(tab, "Krill") == ["70%", "30%"] and places(tab) == before
  expect tab.is_visible("Name of the bay") and tab.is_disabled("Undo")

  finger_down_at(tab, point_in(tab, cod_knob))
  finger_move_to(tab, point_in(tab, "Select Krill"))
  tab.finger_up()
  expect arrows_to(tab, "Krill") == ["63%", "27%", "10%"]
}
