// A touch that scrolls the page changes nothing, wherever it starts.
import test_tabs { BrowserTab, css }
import ./geometry { Point }
import ./helpers {
  cod_shares, enter, finger_down_at, finger_move_to, open_on, panel_controls, pinned, point_in,
  select_box, standing, stop_morsels,
}

with test_tabs

const krill_slider = "Slide the share of Krill"

// Swipes from this part of the way along a target, and expects the page to follow.
fn scroll_from(tab: BrowserTab, target: Str, part: F64, across: F64 = 0.0, down: F64 = -150.0) {
  box = tab.bounding_box(target)
  (x, y) = (box.width * part, box.height / 2.0)
  tab.finger_down(target, x, y)
  top = tab.bounding_box(css(".app")).y
  tab.finger_move(target, x + across, y + down)
  tab.finger_up()
  expect tab.bounding_box(css(".app")).y != top
}

test "a swipe up from a share's slider, or from its knob, only scrolls" {
  tab = open_on(:phone)
  tab.tap("Select Cod")
  scroll_from(tab, krill_slider, each(0.95, 0.26))
  expect cod_shares(tab) == ["25", "50", "20", "5"] and tab.value(krill_slider) == "25"
  expect pinned(tab).is_empty() and tab.is_disabled("Undo")
}

test "a swipe up from a catch's slider only scrolls" {
  tab = open_on(:phone)
  select_box(tab, "Trawlers")
  scroll_from(tab, "Slide the catch of Herring", 0.95)
  expect tab.value("Catch of Herring") == "250"
  tab.reload()
  select_box(tab, "Trawlers")
  expect tab.value("Catch of Herring") == "250"
}

test "a sideways drag or a tap sets a slider, as one step of Undo" {
  tab = open_on(:phone)
  tab.tap("Select Cod")
  width = tab.bounding_box(krill_slider).width
  is_dragged = each(true, false)
  tab.finger_down(krill_slider, width * (if is_dragged { 0.27 } else { 0.59 }), 12.0)
  if is_dragged {
    tab.finger_move(krill_slider, width * 0.59, 12.0)
    expect cod_shares(tab) == ["60", "26.6", "10.7", "2.7"]
  }

  tab.finger_up()
  expect cod_shares(tab) == ["60", "26.6", "10.7", "2.7"] and pinned(tab) == ["Krill"]
  tab.tap("Undo")
  expect cod_shares(tab) == ["25", "50", "20", "5"] and tab.is_disabled("Undo")
}

// The ways to move the page. A second finger lands in the margin.
type Swipe = straight | slanting | with_two_fingers | spreading | joining_a_scroll

const margin = Point { x: 8.0, y: 400.0 }

fn swipe(tab: BrowserTab, how: Swipe, target: Str) {
  box = tab.bounding_box(target)
  (x, y) = (box.width * 0.8, box.height / 2.0)
  match how {
    :straight => scroll_from(tab, target, 0.8, down: 36.0)
    :slanting => scroll_from(tab, target, 0.8, across: -20.0, down: 36.0)
    :with_two_fingers | :spreading => {
      tab.finger_down(target, x, y)
      finger_down_at(tab, margin, finger: 2)
      if how == :spreading {
        tab.finger_move(target, x + 20.0, y)
      } else {
        tab.finger_move(target, x, y - 40.0)
      }

      tab.finger_up(finger: 2)
      tab.finger_up()
    }
    :joining_a_scroll => {
      finger_down_at(tab, margin, finger: 2)
      finger_move_to(tab, margin.moved(0.0, 30.0), finger: 2)
      tab.finger_down(target, x, y)
      tab.finger_up()
      tab.finger_up(finger: 2)
    }
  }
}

test "no way of moving the page changes anything, whichever control it starts on" {
  set_time_limit(5m)
  tab = open_on(:phone)
  stop_morsels(tab)
  (box, field) = each(("Seals", "Share of Cod"), ("Trawlers", "Catch of Cod"))
  select_box(tab, box)

  // Now there's something to undo, something to redo, and for the Seals a pin.
  for figure in ["40", "45"] { enter(tab, field, figure) }
  tab.tap("Undo")
  before = standing(tab)
  for control in panel_controls(tab) {
    for how in Swipe.all {
      // This puts the control in the middle of the window, or as near as the page can go.
      tab.scroll_by(css("aside"), 0.0, tab.bounding_box(control).y - 400.0)
      swipe(tab, how, control)
      expect (control, how, standing(tab)) == (control, how, before)
    }
  }
}

test "a finger that rests on a slider shows no change yet, and one that's interrupted keeps none" {
  tab = open_on(:phone)
  tab.tap("Select Cod")
  before = standing(tab)
  tab.finger_down(krill_slider, 120.0, 12.0)
  expect cod_shares(tab) == ["25", "50", "20", "5"]
  tab.finger_move(krill_slider, 80.0, 12.0)
  tab.cancel_touch()
  expect standing(tab) == before

  // The keys still work afterward.
  tab.press_in(krill_slider, "right")
  expect tab.value("Share of Krill") == "26"
}

test "a tap that just misses a slider sets it, as the browser means it to" {
  tab = open_on(:phone)
  tab.tap("Select Cod")
  finger_down_at(tab, point_in(tab, krill_slider, 0.59, 0.0).moved(0.0, -3.0))
  tab.finger_up()
  expect tab.value("Share of Krill") == "60"
}
