// A double click or tap that opens a panel does just what one click does.
import test_tabs { BrowserTab, css, open_tab, role, wait }
import ./examples { Example }
import ./geometry { Point }
import ./helpers {
  Pointer, Standing, cod_shares, enter, finger_down_at, finger_move_to, mouse_move_to, open_on,
  point_in, press_with, select_box, standing, stop_morsels,
}

with test_tabs

const cod_catch = css(".cost b", showing: "1 t of Cod")

test "a double click on a catch only opens its panel, and a later click there sets the slider" {
  tab = open_on(:laptop)
  tab.point_at(cod_catch, 40.0, 3.0)
  tab.double_click(cod_catch)
  expect tab.value("Name") == "Cod" and cod_shares(tab) == ["25", "50", "20", "5"]
  expect tab.is_disabled("Undo")

  wait(1s)
  tab.pointer_down()
  tab.pointer_up()
  expect tab.value("Share of Krill") == "53"
}

test "a press at the same spot waits only half a second, and keys and other presses don't wait" {
  set_time_limit(120s)
  tab = open_on(:laptop)
  pointer = each(Pointer.all)
  spot = point_in(tab, cod_catch, 0.15, 0.15)
  press_with(tab, pointer, :spot(spot))
  match each("same spot", "key", "elsewhere") {
    "same spot" => {
      wait(400ms)
      press_with(tab, pointer, :spot(spot))
      expect tab.is_disabled("Undo")
      wait(100ms)
      press_with(tab, pointer, :spot(spot))
    }
    "key" => tab.press_in("Stop eating Krill", "enter")
    else => press_with(tab, pointer, :spot(point_in(tab, "Slide the share of Herring", 0.2)))
  }

  expect tab.is_enabled("Undo")
}

test "both halves of a double click on Undo count, though the first opens a panel" {
  tab = open_on(:laptop)
  for box in ["Cod", "Seals"] {
    select_box(tab, box)
    enter(tab, "Living weight", "300")
  }

  tab.press("escape")
  tab.double_click("Undo")
  expect tab.value("Living weight") == "250" and tab.is_disabled("Undo")
}

test "the second tap of a double tap on the chart can still drag the chart" {
  tab = open_on(:phone)
  spot = point_in(tab, css("[aria-label^='Krill to Cod']"))
  left = tab.bounding_box(css("#extent")).x
  press_with(tab, :finger, :spot(spot))
  finger_down_at(tab, spot)
  finger_move_to(tab, spot.moved(40.0, 0.0))
  tab.finger_up()
  expect (tab.bounding_box(css("#extent")).x - left).round() == 40.0
  expect tab.value("Name") == "Cod" and tab.is_disabled("Undo")
}

data Outcome { standing: Standing, chart_width: F64, focused_fields: Int }

// Follows a press on a spot with another, if it's to be double, where a finger slips a little.
fn finish_press(tab: BrowserTab, pointer: Pointer, spot: Point, is_double: Bool) -> Outcome {
  if is_double {
    press_with(tab, pointer, :spot(if pointer == :finger { spot.moved(4.0, 6.0) } else { spot }))
  }

  mouse_move_to(tab, Point { x: 8.0, y: 8.0 })  // Here it brings up no tooltip.
  wait(1s)
  Outcome {
    standing: standing(tab),
    chart_width: tab.bounding_box(css("#extent")).width,
    focused_fields: tab.count(css("input:focus")),
  }
}

// Goes back to a fresh overview, and scrolls until the target is in the middle of the window.
fn go_back_to(tab: BrowserTab, target: Str) {
  tab.store(:local, "bay", Example.herring_bay.file)
  if tab.is_visible("Back to the whole bay") { tab.press_in("Back to the whole bay", "enter") }
  tab.scroll_by(css("aside"), 0.0, tab.bounding_box(target).y - 400.0)
}

// Presses a target, these parts of the way across it and down it.
fn open_from(
  tab: BrowserTab,
  pointer: Pointer,
  target: Str,
  part: (F64, F64),
  is_double: Bool,
) -> Outcome {
  go_back_to(tab, target)
  spot = point_in(tab, target, part.0, part.1)
  press_with(tab, pointer, :spot(spot))
  finish_press(tab, pointer, spot, is_double)
}

test "wherever a press opens a panel, two do just what one does" {
  set_time_limit(5m)
  (width, pointer) = each((1366, Pointer.mouse), (700, Pointer.mouse), (390, Pointer.finger))
  tab = if pointer == :finger { open_on(:phone) } else { open_tab("/") }
  tab.resize(width, 800)
  stop_morsels(tab)
  tab.set_frame_rate(4)
  catches = [1, 2, 3, 4].map(row => css(".cost:nth-child({row})"))
  for target in catches + [css(".overdraft"), css("[aria-label^='Krill to Cod']"), "Select Krill"] {
    once = open_from(tab, pointer, target, (0.5, 0.5), false)
    expect tab.is_visible("Back to the whole bay")
    for part in [(0.18, 0.2), (0.4, 0.85), (0.65, 0.4), (0.9, 0.6)] {
      expect (target, part, open_from(tab, pointer, target, part, true)) == (target, part, once)
    }
  }
}

test "two presses on a choice in Add do just what one does, whatever the dialog covered" {
  set_time_limit(120s)
  tab = open_on(:phone)
  choice = role(:button, each("Phytoplankton", "Detritus", "Fishing fleet"))
  outcomes = [false, true].map(is_double => {
    go_back_to(tab, "Add")
    tab.tap("Add")
    tab.focus(choice)  // This scrolls to it.
    wait(1s)
    spot = point_in(tab, choice)
    tab.tap(choice)
    finish_press(tab, :finger, spot, is_double)
  })

  expect tab.count(css(".box")) == 12 and outcomes[1] == outcomes[0]
}
