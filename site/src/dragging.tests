import test_tabs { BrowserTab, css, open_tab, role }
import ./examples { Example }
import ./helpers { arrows_to, mouse_move_to, open_at, open_on, point_in, select_box, shares }
import ./layout { Layout }

with test_tabs

test "dragging a knob to an eater, a fleet or its own box draws an arrow" {
  tab = open_tab("/")
  tab.drag("Draw an arrow from Crabs", "Select Seals")
  expect arrows_to(tab, "Seals") == ["63%", "10%", "27%"] and tab.value("Name") == "Seals"
  tab.drag("Draw an arrow from Kelp", "Select Inshore boats")
  expect arrows_to(tab, "Inshore boats") == ["150 t", "400 t", "40 t"]
  tab.drag("Draw an arrow from Herring", "Select Herring")
  expect arrows_to(tab, "Herring") == ["72%", "18%", "10%"]
}

test "an arrow that ends on a plant, in open water or where one already is changes nothing" {
  tab = open_tab("/")
  tab.drag("Draw an arrow from Crabs", "Select Phytoplankton")
  expect tab.is_visible("Phytoplankton is plant life, which doesn't eat.")
  tab.drag("Draw an arrow from Crabs", css(".mark text", text: "3"))
  tab.drag("Draw an arrow from Crabs", "Select Cod")
  expect tab.is_disabled("Undo") and tab.count(css(".prompt")) == 0
}

test "an arrow can be drawn with two clicks, or with the keyboard" {
  tab = open_tab("/")
  tab.click("Draw an arrow from Crabs")
  expect tab.has_text(css(".prompt"), "Who eats or catches Crabs?")
  tab.click("Select Seals")
  tab.press_in("Draw an arrow from Krill", "enter")
  select_box(tab, "Seals")
  expect arrows_to(tab, "Seals") == ["10%", "56.7%", "9%", "24.3%"]
}

// Presses the middle of Krill's knob, and lets go this many pixels below it.
fn slip_from_knob(pixels: F64) -> BrowserTab {
  tab = open_on(:laptop)
  middle = point_in(tab, "Draw an arrow from Krill")
  mouse_move_to(tab, middle)
  tab.pointer_down()
  mouse_move_to(tab, middle.moved(0.0, pixels))
  tab.pointer_up()
  tab
}

test "a slip of 12 pixels from a knob onto its own box is only a click" {
  tab = slip_from_knob(12.0)
  expect tab.is_visible("Who eats or catches Krill? Choose a box.")
  tab.press("escape")
  expect tab.count(css(".prompt")) == 0 and arrows_to(tab, "Krill") == ["70%", "30%"]
}

test "a drag of 25 pixels from a knob onto its own box makes a cannibal" {
  tab = slip_from_knob(25.0)
  expect shares(tab, ["Phytoplankton", "Zooplankton", "Krill"]) == ["63", "27", "10"]
}

test "an arrow is dropped if its food is removed" {
  tab = open_at("Seals")
  tab.press_in("Draw an arrow from Seals", "enter")
  tab.click("Remove Seals")
  select_box(tab, "Cod")
  expect arrows_to(tab, "Cod").size == 4 and tab.value("Name") == "Cod"
}

test "an arrow is dropped if another bay is opened, even one with as many boxes" {
  tab = open_tab("/")
  tab.press_in("Draw an arrow from Crabs", "enter")
  expect tab.count(css(".prompt")) == 1
  tab.click("New")
  tab.click("Example: Polar Sound")
  expect tab.count(css(".prompt")) == 0
}

// Holds a box, and moves the pointer to the right and down. Returns how far the box has moved.
fn pull(tab: BrowserTab, box: Str) -> (F64, F64) {
  before = tab.bounding_box(box)
  tab.point_at(box, 20.0, 30.0)
  tab.pointer_down()
  tab.point_at(box, 120.0, 70.0)
  (tab.bounding_box(box).x - before.x, tab.bounding_box(box).y - before.y)
}

test "a box follows the pointer sideways at any zoom, and keeps its level" {
  tab = open_tab("/")
  if each(false, true) { tab.click("Zoom in") }
  (across, down) = pull(tab, "Select Krill")
  expect (across - 100.0).abs() < 2.0 and down == 0.0
  tab.pointer_up()
  tab.click("Undo")
  expect tab.is_disabled("Undo")
}

test "a box can be slid with the keyboard" {
  tab = open_at("Krill")
  before = tab.bounding_box("Select Krill")
  tab.press("shift+right")
  expect tab.bounding_box("Select Krill").x > before.x
  tab.press("shift+left")
  expect tab.bounding_box("Select Krill") == before
}

fn across(tab: BrowserTab, name: Str) -> Int {
  place = tab.attribute(css(".node:has([aria-label='Select {name}'])"), "transform") else ""
  place.replace("translate(", "").cut(' ').0.to_int() else panic("every box is translated")
}

test "the keys take any box as far as a drag would, past any that are in its way" {
  set_time_limit(120s)
  bay = Example.herring_bay.load()
  node = each(Node.group(1), Node.group(3), Node.group(6), Node.fleet(0), Node.fleet(1))
  (key, way) = each(("shift+left", -1), ("shift+right", 1))
  var dragged = copy bay
  dragged.move_to(node, Layout.of(bay).within(way * 10_000))

  name = bay.name_of(node)
  tab = open_at(name)
  while way * across(tab, name) < way * Layout.of(dragged).spot(node).x {
    before = across(tab, name)
    tab.press(key)
    expect way * across(tab, name) > way * before
  }
}

test "a mouse that ends an entry drags a box as it would after Enter, though the chart is rescaled" {
  places = ["entered", "typed"].map(how => {
    tab = open_on(:laptop, browser: how)
    select_box(tab, "Cod")
    tab.type("Share of Cod", "90")
    if how == "entered" { tab.press("enter") }
    held = point_in(tab, "Select Krill")
    mouse_move_to(tab, held)
    tab.pointer_down()
    mouse_move_to(tab, held.moved(100.0, 0.0))
    tab.pointer_up()
    across(tab, "Krill")
  })

  expect places[0] > 470 and places[1] == places[0]
}

test "Escape puts a box back, and letting go then does nothing" {
  tab = open_tab("/")
  before = tab.bounding_box("Select Seals").x
  _ = pull(tab, "Select Seals")
  tab.press("escape")
  tab.pointer_up()
  expect tab.bounding_box("Select Seals").x == before and tab.is_disabled("Undo")
}

test "a finger can draw an arrow, and a touch that's cancelled draws none" {
  tab = open_on(:tablet)
  for is_cancelled in [true, false] {
    tab.finger_down("Draw an arrow from Crabs", 12.0, 12.0)
    tab.finger_move("Select Seals", 60.0, 30.0)
    expect tab.count(css(".target")) == 1
    if is_cancelled { tab.cancel_touch() } else { tab.finger_up() }
    expect arrows_to(tab, "Seals").size == (if is_cancelled { 2 } else { 3 })
  }

  tab.type("Appetite", "5")
  tab.tap("Select Cod")
  expect tab.value("Name") == "Cod" and tab.texts(css(".ledger li"))[2] == "Eaten by Seals 27 t"
}

test "a figure that's typed is kept when a finger then draws an arrow to another box" {
  tab = open_on(:tablet)
  tab.tap("Select Seals")
  tab.type("Appetite", "5")
  tab.finger_down("Draw an arrow from Crabs", 12.0, 12.0)
  tab.finger_move("Select Krill", 60.0, 30.0)
  tab.finger_up()
  expect arrows_to(tab, "Krill") == ["63%", "27%", "10%"]
  tab.tap("Select Seals")
  expect tab.value("Appetite") == "5"
}

type Touch = drag_knob | tap_knob | drag_box | drag_slider | tap_slider

fn touch(tab: BrowserTab, how: Touch) {
  (from, to) = match how {
    :drag_knob => ("Draw an arrow from Crabs", "Select Krill")
    :drag_box => ("Select Krill", "Select Krill")
    :drag_slider => ("Slide the share of Herring", "Slide the share of Herring")
    :tap_slider => return tab.tap("Slide the share of Crabs")
    :tap_knob => {
      tab.tap("Draw an arrow from Crabs")
      return tab.tap("Select Krill")
    }
  }

  tab.finger_down(from, 12.0, 12.0)
  tab.finger_move(to, 60.0, 12.0)
  tab.finger_up()
}

test "whatever a finger does after typing, the bay is the same as if Enter had come first" {
  set_time_limit(120s)
  tab = open_on(:tablet)
  how = each(Touch.all)
  tab.tap("Select Cod")
  for field in ["Name", "Appetite", "Share of Krill"] {
    saves = [true, false].map(is_entered => {
      tab.type(field, "10")
      if is_entered { tab.press("enter") }
      touch(tab, how)
      found = tab.stored(:local, "bay")

      // The entry is one step, and what the finger did is another.
      for _ in 0..2 { tab.press_in(role(:button, "Undo"), "enter") }
      expect tab.is_disabled(role(:button, "Undo"))
      found
    })

    expect saves[0] is not none and saves[1] == saves[0]
  }
}

test "a click on an arrow's label selects its eater, and one on the water keeps what was typed" {
  tab = open_tab("/")
  tab.click(css("[aria-label^='Cod to Seals'] text"))
  tab.type("Appetite", "5")
  tab.click(css(".mark text", text: "3"))
  expect tab.is_visible("No group is overdrawn")
}
