// A dragged arrow joins only a box that can be seen where it's let go.
import test_tabs { BoundingBox, BrowserTab, css, open_tab, wait }
import ./geometry { Point }
import ./helpers {
  arrows_to, finger_down_at, finger_move_to, mouse_move_to, open_on, point_in, stop_morsels,
}

with test_tabs

const krill_knob = "Draw an arrow from Krill"

fn zoom_in(tab: BrowserTab) {
  tab.click("Zoom in")
  wait(1s)
}

fn lit(tab: BrowserTab) -> List<Text> { tab.texts(css(".target .name")) }

test "an arrow that's let go over the side panel is cancelled, and one that comes back joins" {
  tab = open_on(:laptop)
  zoom_in(tab)
  for comes_back in [false, true] {
    tab.hover(krill_knob)
    tab.pointer_down()
    mouse_move_to(tab, Point { x: 1150.0, y: 480.0 })
    expect lit(tab).is_empty()
    if comes_back { mouse_move_to(tab, point_in(tab, "Select Mussels", 0.2)) }
    tab.pointer_up()
    expect arrows_to(tab, "Crabs") == ["25%", "70%", "5%"] and tab.count(css(".prompt")) == 0
    expect tab.is_enabled("Undo") == comes_back
  }

  expect arrows_to(tab, "Mussels") == ["81%", "9%", "10%"]
}

test "an arrow that a finger lets go over the toolbar is cancelled" {
  tab = open_on(:phone)
  finger_down_at(tab, point_in(tab, krill_knob))
  finger_move_to(tab, point_in(tab, css("[data-tip='Open a file']")))
  tab.finger_up()
  expect arrows_to(tab, "Trawlers") == ["250 t", "110 t"] and tab.is_disabled("Undo")
}

fn holds(box: BoundingBox, point: Point) -> Bool {
  box.x <= point.x <= box.x + box.width and box.y <= point.y <= box.y + box.height
}

// Whether the chart shows at a point, going by where its frame and the things on top of it are.
fn is_showing(point: Point, frame: BoundingBox, covers: [BoundingBox]) -> Bool {
  holds(frame, point) and not covers.any(cover => holds(cover, point))
}

test "however the chart is zoomed and panned, a box is lit where it shows, and never joined elsewhere" {
  set_time_limit(5m)
  (width, keys): (Int, List<Text>) =
    each((1366, ["+"]), (1366, ["+", "down", "down", "right"]), (390, []), (390, ["left", "down"]))

  tab = open_tab("/")
  tab.resize(width, 800)
  stop_morsels(tab)
  for key in keys { tab.press_in("Chart of the food web", key) }
  wait(1s)

  page = BoundingBox { x: 0.0, y: 0.0, width: F64(width), height: 800.0 }
  frame = tab.bounding_box(css(".chart"))
  names = tab.texts(css(".box .name"))
  var hidden = 0, shown = 0
  for at, plate in tab.bounding_boxes(css(".plate")) {
    for (across, down) in [(0.08, 0.3), (0.5, 0.9), (0.92, 0.5)] {
      point = Point { x: plate.x + plate.width * across, y: plate.y + plate.height * down }
      if not holds(page, point) { continue }
      mouse_move_to(tab, point_in(tab, krill_knob))
      tab.pointer_down()
      mouse_move_to(tab, point)
      covers = tab.bounding_boxes(css(".chart :is(button, .prompt)"))
      is_seen = is_showing(point, frame, covers)
      expect (names[at], across, lit(tab))
        == (names[at], across, if is_seen { [names[at]] } else { [] })
      if is_seen { tab.press("escape") }
      tab.pointer_up()
      expect tab.is_disabled("Undo") and tab.count(css(".prompt, .toast")) == 0
      if is_seen { shown += 1 } else { hidden += 1 }
    }
  }

  expect hidden > 0 and shown > 0
}

// Drags the open water of a laptop's chart, and rests so that it doesn't coast.
fn pan(tab: BrowserTab, across: F64, down: F64) {
  water = Point { x: 500.0, y: 100.0 }
  mouse_move_to(tab, water)
  tab.pointer_down()
  mouse_move_to(tab, water.moved(across, down))
  wait(1s)
  tab.pointer_up()
}

test "a near miss joins a box that shows, but not one that's just out of view" {
  tab = open_on(:laptop)
  zoom_in(tab)
  frame = tab.bounding_box(css(".chart"))
  edge = frame.x + frame.width
  mussels = css("[aria-label='Select Mussels'] .plate")
  is_hidden = each(true, false)

  // Pans until the box begins 3 pixels past the frame's edge, or 20 before it.
  pan(tab, edge - tab.bounding_box(mussels).x + (if is_hidden { 3.0 } else { -20.0 }), 0.0)
  tab.hover(krill_knob)
  tab.pointer_down()
  mouse_move_to(tab, point_in(tab, mussels, 0.0).moved(-7.0, 0.0))
  tab.pointer_up()
  expect arrows_to(tab, "Mussels").size == (if is_hidden { 2 } else { 3 })
}

test "an arrow doesn't join a box that a key has zoomed away from under it" {
  tab = open_on(:laptop)
  zoom_in(tab)
  tab.hover(krill_knob)
  tab.pointer_down()
  mouse_move_to(tab, point_in(tab, "Select Mussels", 0.2, 0.2))
  expect lit(tab) == ["Mussels"]
  tab.press_in("Chart of the food web", "+")
  wait(1s)
  tab.pointer_up()
  expect tab.is_disabled("Undo")
}

test "a knob can be clicked where its own prompt comes up" {
  tab = open_on(:laptop)
  zoom_in(tab)
  pan(tab, -200.0, 195.0)
  tab.click(krill_knob)
  expect holds(tab.bounding_box(css(".prompt")), point_in(tab, krill_knob))
}
