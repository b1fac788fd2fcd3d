// A second finger on the chart cancels what the first began, and the two only zoom.
import test_tabs { BrowserTab, css }
import ./geometry { Point }
import ./helpers {
  arrows_to, finger_down_at, finger_move_to, open_on, point_in, select_box, standing, stop_morsels,
}

with test_tabs

const cod_knob = "Draw an arrow from Cod"

// Open water, on a phone's chart as it starts.
fn water(tab: BrowserTab) -> Point { point_in(tab, css(".chart"), 0.85, 0.08) }

// Where each box is on the chart, whatever the zoom.
fn places(tab: BrowserTab) -> List<Text?> {
  tab.texts(css(".box .name"))
    .map(name => tab.attribute(css(".node:has([aria-label='Select {name}'])"), "transform"))
}

// Moves two fingers that are down until they're a quarter closer.
fn pinch(tab: BrowserTab, first: Point, second: Point) {
  finger_move_to(tab, first.toward(second, 0.125))
  finger_move_to(tab, second.toward(first, 0.125), finger: 2)
}

test "a pinch from a box adds no food, moves no box and selects none" {
  set_time_limit(120s)
  tab = open_on(:phone)
  before = places(tab)
  first = point_in(tab, "Select Krill", 0.8)
  second = match each("knob", "box", "water") {
    "knob" => point_in(tab, cod_knob)
    "box" => point_in(tab, "Select Cod", 0.1)
    else => water(tab)
  }

  finger_down_at(tab, first)
  finger_down_at(tab, second, finger: 2)
  pinch(tab, first, second)
  for finger in each([1, 2], [2, 1]) { tab.finger_up(finger: finger) }
  expect arrows_to(tab, "Krill") == ["70%", "30%"] and places(tab) == before
  expect tab.is_visible("Name of the bay") and tab.is_disabled("Undo")

  finger_down_at(tab, point_in(tab, cod_knob))
  finger_move_to(tab, point_in(tab, "Select Krill"))
  tab.finger_up()
  expect arrows_to(tab, "Krill") == ["63%", "27%", "10%"]
}

type Landing = box | knob | label | water

// Each finger has its own place of each kind.
fn landing_point(tab: BrowserTab, landing: Landing, is_first: Bool) -> Point {
  match landing {
    :box => if is_first {
      point_in(tab, "Select Krill", 0.8)
    } else {
      point_in(tab, "Select Cod", 0.1)
    }
    :knob => point_in(tab, if is_first { "Draw an arrow from Krill" } else { cod_knob })
    :label => point_in(
      tab,
      css("[aria-label^='{if is_first { "Krill to Herring" } else { "Cod to Cod" }}']"),
    )
    :water => if is_first { point_in(tab, css(".chart"), 0.3, 0.9) } else { water(tab) }
  }
}

// Returns the point of the chart that's drawn here, in thousandths of its width.
fn charted(tab: BrowserTab, point: Point) -> Point {
  extent = tab.bounding_box(css("#extent"))
  Point {
    x: 1000.0 * (point.x - extent.x) / extent.width,
    y: 1000.0 * (point.y - extent.y) / extent.width,
  }
}

test "wherever two fingers land, they zoom about themselves, and change nothing until both lift" {
  set_time_limit(5m)
  tab = open_on(:phone)
  stop_morsels(tab)
  (first_on, has_head_start) = (each(Landing.all), each(false, true))
  for second_on in Landing.all {
    tab.reload()
    select_box(tab, "Seals")
    before = (standing(tab), places(tab))
    var first = landing_point(tab, first_on, true)
    finger_down_at(tab, first)
    if has_head_start {
      first = first.moved(30.0, 0.0)
      finger_move_to(tab, first)
    }

    second = landing_point(tab, second_on, false)
    finger_down_at(tab, second, finger: 2)
    expect places(tab) == before.1 and tab.count(css(".thread, .prompt, .target")) == 0

    (middle, width) = (first.toward(second, 0.5), tab.bounding_box(css("#extent")).width)
    held = charted(tab, middle)
    pinch(tab, first, second)
    expect (tab.bounding_box(css("#extent")).width / width - 0.75).abs() < 0.01
    expect charted(tab, middle).distance(held) < 5.0

    // One finger stays down, and the other comes back to tap a box and a knob, and to drag a box.
    tab.finger_up()
    for (target, travel) in [("Select Krill", 0.0), (cod_knob, 0.0), ("Select Krill", 12.0)] {
      start = point_in(tab, target)
      finger_down_at(tab, start)
      if travel > 0.0 { finger_move_to(tab, start.moved(travel, 0.0)) }
      tab.finger_up()
    }

    finger_move_to(tab, point_in(tab, "Select Krill"), finger: 2)
    tab.finger_up(finger: 2)
    expect (second_on, (standing(tab), places(tab))) == (second_on, before)
  }
}

test "a pinch with one finger off the chart moves no box" {
  tab = open_on(:phone)
  before = places(tab)
  (box, panel) =
    (point_in(tab, "Select Krill"), point_in(tab, css("aside h2", showing: "overdrawn")))
  (first, second) = each(
    (box.moved(40.0, 0.0), panel.moved(-150.0, 0.0)),
    (panel.moved(-150.0, 0.0), box.moved(40.0, 0.0)),
  )
  finger_down_at(tab, first)
  finger_down_at(tab, second, finger: 2)
  pinch(tab, first, second)
  for finger in [1, 2] { tab.finger_up(finger: finger) }
  expect places(tab) == before and tab.is_disabled("Undo")
}

test "a knob that was tapped before a pinch still waits for its box" {
  tab = open_on(:phone)
  tab.tap(cod_knob)
  (first, second) = (point_in(tab, "Select Krill"), water(tab))
  finger_down_at(tab, first)
  finger_down_at(tab, second, finger: 2)
  pinch(tab, first, second)
  for finger in [1, 2] { tab.finger_up(finger: finger) }
  expect tab.is_disabled("Undo")
  tab.tap("Select Krill")
  expect arrows_to(tab, "Krill") == ["63%", "27%", "10%"]
}
