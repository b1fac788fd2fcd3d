import test_tabs { BrowserTab, css, open_blank_tab, open_tab, role }
import ./bay { Bay }
import ./diet { Pin }
import ./examples { Example }
import ./geometry { Point }
import ./groups { Rate }
import ./saved

// A key selects a box without measuring the chart, so the test needs no real browser.
pub fn select_box(tab: BrowserTab, name: Str) { tab.press_in("Select {name}", "enter") }

// Opens Herring Bay, and selects one of its boxes.
pub fn open_at(name: Str) -> BrowserTab {
  tab = open_tab("/")
  select_box(tab, name)
  tab
}

pub fn open_bay(bay: Bay) -> BrowserTab {
  tab = open_blank_tab()
  tab.store(:local, "bay", saved.to_text(bay))
  tab.visit("/")
  tab
}

pub table Screen | width: Int | height: Int | has_touch: Bool {
  desktop        | 1280       | 800         | false
  laptop         | 1366       | 800         | false
  tablet         | 1280       | 800         | true
  phone          | 390        | 800         | true
  small_phone    | 320        | 640         | true
}

// Opens Herring Bay in Chromium.
pub fn open_on(screen: Screen, browser: Str = "tab") -> BrowserTab {
  tab = open_blank_tab(browser: browser)
  if screen.has_touch { tab.add_touch_screen() }
  tab.resize(screen.width, screen.height)
  tab.visit("/")
  use_chromium(tab)
  tab
}

// Measuring something moves a test to Chromium. Only there can a click miss, and only its fields
// have an undo of their own.
pub fn use_chromium(tab: BrowserTab) { _ = tab.bounding_box(css("aside")) }

// The morsels that drift along the selected box's arrows would slow each step of a long test.
pub fn stop_morsels(tab: BrowserTab) { tab.set_reduced_motion(true) }

pub fn open_example(tab: BrowserTab, example: Example) {
  tab.click("New")
  tab.click("Example: {example.label}")
}

pub fn open_file(tab: BrowserTab, text: Str) {
  tab.add_file("bay.json", "application/json", text.bytes)
  tab.type(css("input[type=file]"), "bay.json")
}

// Saves the bay to a file, and returns a tab of another browser in which that has been opened.
pub fn hand_in(tab: BrowserTab) -> BrowserTab {
  tab.click("Save to a file")
  other = open_tab("/", browser: "teacher")
  open_file(other, tab.downloads().last()?.text() else panic("it was just downloaded"))
  other
}

// Goes to Budgets, and returns the lines of its CSV.
pub fn download_csv(tab: BrowserTab) -> List<Text> {
  tab.click(role(:tab, "Budgets"))
  tab.click("Download CSV")
  text = tab.downloads().last()?.text() else panic("it was just downloaded")
  text.replace("\u{feff}", "").lines().map(line => "{line}")
}

// Returns the figures that are written on a box.
pub fn box_figures(tab: BrowserTab, name: Str) -> List<Text> {
  tab.texts(css("[aria-label='Select {name}'] .detail"))
}

// Returns the labels of the arrows that point at a box.
pub fn arrows_to(tab: BrowserTab, name: Str) -> List<Text> {
  tab.texts(css("#web [aria-label*=' to {name}:']"))
}

pub fn shares(tab: BrowserTab, foods: [Text]) -> List<Text> {
  foods.map(food => tab.value("Share of {food}"))
}

// What Herring Bay's Cod eat.
pub const cod_foods: List<Text> = ["Krill", "Herring", "Crabs", "Cod"]

pub fn cod_shares(tab: BrowserTab) -> List<Text> { shares(tab, cod_foods) }

pub fn pinned(tab: BrowserTab) -> List<Text> {
  tab.texts(css(".portion:has([aria-pressed=true]) > :first-child"))
}

pub fn working(tab: BrowserTab) -> Text { tab.texts(css("[aria-label=Diet] .working")).join("") }

fn panel_screen(tab: BrowserTab) -> Text {
  screen = tab.screen()
  "{screen.cut_text("[Show all]").1 else panic("the panel comes after the chart")}"
}

// These return a target for each field in the panel, and for each button too, so that one that's
// added is also tried.
pub fn panel_fields(tab: BrowserTab) -> List<Text> {
  panel = panel_screen(tab)
  panel.split('<').list()[1..].map(rest => "{rest.cut(':').0}")
}

pub fn panel_controls(tab: BrowserTab) -> List<Text> {
  panel = panel_screen(tab)
  buttons =
    panel.split('[').list()[1..].map(rest => role(:button, rest.cut(']').0.cut_text(", ").0))
  buttons + panel_fields(tab)
}

// All that a student could hand in or take back, and the panel that they're looking at.
pub data Standing { saved: Text?, arrows: List<Text>, pins: List<Text>, controls: Text }

pub fn standing(tab: BrowserTab) -> Standing {
  Standing {
    saved: tab.stored(:local, "bay"),
    arrows: tab.texts(css("#web .label")),
    pins: pinned(tab),
    controls: tab.screen(),
  }
}

pub type Pointer = mouse | finger

// A control is pressed toward its right, since a press on a slider's thumb only takes hold of it.
// A spot is a point in the window.
pub type Aim = control(Text) | spot(Point)

// Presses, and lets go at the same place, whatever is there by then.
pub fn press_with(tab: BrowserTab, pointer: Pointer, aim: Aim) {
  (target, x, y) = match aim {
    :control(control) => {
      box = tab.bounding_box(control)
      (copy control, box.width * 0.85, box.height / 2.0)
    }
    :spot(spot) => (css("html"), spot.x, down_the_page(tab, spot))
  }

  if pointer == :mouse {
    tab.point_at(target, x, y)
    tab.pointer_down()
    tab.pointer_up()
  } else {
    tab.finger_down(target, x, y)
    tab.finger_up()
  }
}

// These take a point in the window, whatever is there.
pub fn finger_down_at(tab: BrowserTab, at: Point, finger: Int = 1) {
  tab.finger_down(css("html"), at.x, down_the_page(tab, at), finger: finger)
}

pub fn finger_move_to(tab: BrowserTab, to: Point, finger: Int = 1) {
  tab.finger_move(css("html"), to.x, down_the_page(tab, to), finger: finger)
}

pub fn mouse_move_to(tab: BrowserTab, to: Point) {
  tab.point_at(css("html"), to.x, down_the_page(tab, to))
}

fn down_the_page(tab: BrowserTab, point: Point) -> F64 { point.y - tab.bounding_box(css("html")).y }

// Returns the point in the window that's these parts of the way across a target, and down it.
pub fn point_in(tab: BrowserTab, target: Str, across: F64 = 0.5, down: F64 = 0.5) -> Point {
  box = tab.bounding_box(target)
  Point { x: box.x + box.width * across, y: box.y + box.height * down }
}

pub fn enter(tab: BrowserTab, field: Str, text: Str) {
  tab.type(field, text)
  tab.press("enter")
}

// Adds a box of a kind that needs no food.
pub fn add_box(tab: BrowserTab, kind: Str) {
  tab.click("Add")
  tab.click(role(:button, kind))
}

pub fn add_food(tab: BrowserTab, food: Str) {
  tab.click("Add a food")
  tab.click(role(:menuitem, food))
}

// How an animal feeds on the one before it. A ton of it takes 1e7, 1e10, 1 or 1e-10 t of that.
pub type Rung = greedy | cannibal | even | frugal

// Seaweed, plankton, and then an animal for each rung.
pub fn ladder(rungs: [Rung]) -> Bay {
  var bay = Bay("Ladder")
  bay.add_group(:seaweed, none, 0)
  bay.add_group(:phytoplankton, none, 0)
  for at, rung in rungs {
    eater = at + 2
    bay.add_group(:krill, eater - 1, 0)
    (growth, appetite): (Rate, Rate) = match rung {
      :greedy => (0.001, 10_000)
      :cannibal => (10, 9_999.999)
      :even => (1, 1)
      :frugal => (10_000, 0.001)
    }

    bay.set_growth(eater, growth)
    bay.set_appetite(eater, appetite)
    if rung == :cannibal { bay.set_share(eater, eater, 1) }
    if rung == :frugal { bay.set_share(eater, 0, 999) }
  }

  bay
}

// Plankton and 23 animals in a column. The first four eat plankton, and each later one eats a
// quarter of each of the four before it.
pub fn crowded_column() -> Bay {
  var bay = Bay("Column")
  bay.add_group(:phytoplankton, none, 300)
  for eater in 1..=23 {
    bay.add_group(:krill, if eater <= 4 { 0 } else { eater - 4 }, 300)
    bay.rename(:group(eater), "A{eater}")
    if eater <= 4 { continue }
    var pins = List<Pin>()
    for food in eater - 3..eater {
      bay.set_share(eater, food, 250, pins: pins)
      pins.push(Pin { food, figure: 250 })
    }
  }

  bay
}
