// A touch that scrolls the page changes nothing, wherever it starts.
import test_tabs { BrowserTab, css }
import ./helpers { cod_shares, open_phone, pinned }

with test_tabs

const krill_slider = "Slide the share of Krill"

// Swipes 150 pixels up from this part of the way along a target, and expects the page to follow.
fn swipe_up(tab: BrowserTab, target: Str, part: F64, drift: F64 = 0.0) {
  box = tab.bounding_box(target)
  (x, y) = (box.width * part, box.height / 2.0)
  tab.finger_down(target, x, y)
  top = tab.bounding_box(css(".app")).y
  tab.finger_move(target, x + drift, y - 150.0)
  tab.finger_up()
  expect tab.bounding_box(css(".app")).y < top
}

test "a swipe up from a share's slider, or from its knob, only scrolls" {
  tab = open_phone()
  tab.tap("Select Cod")
  swipe_up(tab, krill_slider, each(0.95, 0.26))
  expect cod_shares(tab) == ["25", "50", "20", "5"] and tab.value(krill_slider) == "25"
  expect pinned(tab).is_empty() and tab.is_disabled("Undo")
}

test "a swipe up from a catch's slider only scrolls" {
  tab = open_phone()
  tab.press_in("Select Trawlers", "enter")
  swipe_up(tab, "Slide the catch of Herring", 0.95)
  expect tab.value("Catch of Herring") == "250"
  tab.reload()
  tab.press_in("Select Trawlers", "enter")
  expect tab.value("Catch of Herring") == "250"
}

test "a sideways drag or a tap sets a slider, as one step of Undo" {
  tab = open_phone()
  tab.tap("Select Cod")
  width = tab.bounding_box(krill_slider).width
  is_dragged = each(true, false)
  tab.finger_down(krill_slider, width * (if is_dragged { 0.27 } else { 0.59 }), 12.0)
  if is_dragged {
    tab.finger_move(krill_slider, width * 0.59, 12.0)
    expect cod_shares(tab) == ["60", "26.6", "10.7", "2.7"]
  }

  tab.finger_up()
  expect cod_shares(tab) == ["60", "26.6", "10.7", "2.7"] and pinned(tab) == ["Krill"]
  tab.tap("Undo")
  expect cod_shares(tab) == ["25", "50", "20", "5"] and tab.is_disabled("Undo")
}
