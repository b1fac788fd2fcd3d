import random
import test_tabs { BrowserTab, css, role }
import ./diet { Pin }
import ./examples { Example }
import ./helpers {
  add_food, arrows_to, box_figures, cod_foods, cod_shares, enter, open_at, pinned, select_box,
  shares, use_chromium,
}
import ./work { Work }

with test_tabs

// Returns the note in each food's row, or "" where there's none.
fn notes(tab: BrowserTab, foods: [Text]) -> List<Text> {
  foods.map(food => tab.texts(css(".portion:has([aria-label='Pin {food}']) small")).join(""))
}

test "the working shows how a level comes from the diet" {
  expect open_at("Crabs").texts(css(".working"))
    == ["Level 2.79 = 1 + 25% × 1.00 + 70% × 2.00 + 5% × 2.79"]
}

test "a diet can be typed in one share at a time, and then typed over" {
  tab = open_at("Crabs")
  enter(tab, "Share of Kelp", "50")
  expect arrows_to(tab, "Crabs") == ["50%", "46.7%", "3.3%"]
  enter(tab, "Share of Mussels", "30")
  expect arrows_to(tab, "Crabs") == ["50%", "30%", "20%"]
  enter(tab, "Share of Kelp", "80")
  expect tab.value("Share of Mussels") == "12" and notes(tab, ["Mussels"]) == ["Pinned at 30%"]
  enter(tab, "Share of Mussels", "10")
  expect tab.value("Share of Kelp") == "80" and tab.value("Share of Crabs") == "10"
  expect box_figures(tab, "Crabs")[0] == "2.22"  // That's (1 + 0.8 + 0.2) / 0.9.
}

test "a pinned share stays when a food is added" {
  tab = open_at("Seals")
  tab.click("Pin Herring")
  add_food(tab, "Its own kind")
  expect arrows_to(tab, "Seals") == ["70%", "20%", "10%"]
}

test "the last food can't be taken away" {
  tab = open_at("Seals")
  tab.click("Stop eating Cod")
  tab.click("Stop eating Herring")
  expect tab.is_visible("The diet of Seals has to total 100%. Add another food first.")
  expect arrows_to(tab, "Seals") == ["100%"] and box_figures(tab, "Seals")[0] == "4.11"
}

test "an animal can't live on its own kind alone" {
  tab = open_at("Zooplankton")
  enter(tab, "Share of Phytoplankton", "0")
  expect tab.is_visible("The food of Zooplankton would no longer lead back to plant life.")
  expect tab.value("Share of Phytoplankton") == "95"
}

test "a slide shows as it goes, keeps the proportions, and is one step of Undo" {
  tab = open_at("Crabs")
  slider = "Slide the share of Kelp"
  width = tab.bounding_box(slider).width
  tab.point_at(slider, width / 4.0, 8.0)
  tab.pointer_down()
  tab.point_at(slider, width - 1.0, 8.0)
  expect arrows_to(tab, "Crabs") == ["99%", "0.9%", "0.1%"]
  tab.point_at(slider, width / 2.0, 8.0)
  tab.pointer_up()
  expect arrows_to(tab, "Crabs") == ["50%", "46.7%", "3.3%"]
  tab.click("Undo")
  expect arrows_to(tab, "Crabs") == ["25%", "70%", "5%"] and tab.is_disabled("Undo")
}

test "a slider that's moved up and back with the keys leaves the diet as it was" {
  tab = open_at("Cod")
  for key in ["right", "left"] {
    for _ in 0..60 { tab.press_in("Slide the share of Krill", key) }
  }

  expect cod_shares(tab) == ["25", "50", "20", "5"]
}

test "one eater's pins aren't carried to the next" {
  tab = open_at("Seals")
  tab.click("Pin Herring")
  expect tab.attribute("Pin Herring", "aria-pressed") == "true"
  select_box(tab, "Cod")
  expect tab.attribute("Pin Herring", "aria-pressed") == "false"
}

test "a diet from a book is kept, though a new food's field already shows its figure" {
  tab = open_at("Seals")
  enter(tab, "Share of Herring", "40")
  enter(tab, "Share of Cod", "30")
  for (food, share) in [("Crabs", "10"), ("Krill", "20")] {
    add_food(tab, food)
    enter(tab, "Share of {food}", share)
  }

  expect shares(tab, ["Herring", "Cod", "Crabs", "Krill"]) == ["40", "30", "10", "20"]
  expect box_figures(tab, "Seals")[0] == "4.15"
}

test "a diet that's typed over another is kept, though its first share is the same" {
  tab = open_at("Cod")
  for at, share in ["25", "25", "30", "20"] { enter(tab, "Share of {cod_foods[at]}", share) }

  expect cod_shares(tab) == ["25", "25", "30", "20"]
  expect box_figures(tab, "Cod")[0] == "3.99"
}

test "entering the share that's shown pins it, and adds no step to Undo" {
  tab = open_at("Cod")
  (is_typed, key) = each((true, "tab"), (true, "enter"), (false, "enter"), (false, "shift+enter"))
  if is_typed { tab.type("Share of Krill", "25") }
  tab.press_in("Share of Krill", key)
  expect pinned(tab) == ["Krill"] and tab.is_disabled("Undo")
  enter(tab, "Share of Herring", "25")
  expect cod_shares(tab) == ["25", "25", "40", "10"]
}

test "passing through a field pins nothing, and nor does an entry that's refused" {
  tab = open_at("Cod")
  tab.press_in("Share of Krill", "tab")
  enter(tab, "Share of Crabs", "lots")
  expect tab.is_visible("Share of Crabs has to be from 0 to 100, in steps of 0.1.")
  expect pinned(tab).is_empty()
  enter(tab, "Share of Herring", "25")
  expect cod_shares(tab) == ["37.5", "25", "30", "7.5"]
}

test "a pinned share that's entered again has the newest pin" {
  tab = open_at("Cod")
  for at, share in ["25", "50", "20", "5"] { enter(tab, "Share of {cod_foods[at]}", share) }

  enter(tab, "Share of Krill", "25")
  expect pinned(tab) == cod_foods
  enter(tab, "Share of Cod", "15")
  expect cod_shares(tab) == ["25", "40", "20", "15"]
}

test "a share that's left by dragging a knob is entered first, and the arrow is still drawn" {
  tab = open_at("Cod")
  (typed, kept) = each(("25", "25"), ("30", "30"), ("lots", "22.5"))
  tab.type("Share of Krill", typed)
  tab.drag("Draw an arrow from Mussels", "Select Cod")
  expect shares(tab, ["Krill", "Mussels"]) == [kept, "10"]
}

test "shares that give way to a new food go back to what was entered" {
  tab = open_at("Seals")
  is_herring_entered = each(true, false)
  if is_herring_entered { enter(tab, "Share of Herring", "2") }
  enter(tab, "Share of Cod", "60")
  for (food, share) in [("Crabs", "33"), ("Krill", "5")] {
    add_food(tab, food)
    enter(tab, "Share of {food}", share)
  }

  expect shares(tab, ["Herring", "Cod", "Crabs", "Krill"]) == ["2", "60", "33", "5"]
  expect pinned(tab).filter(food => food != "Herring") == ["Krill", "Crabs", "Cod"]
  expect pinned(tab).has("Herring") == is_herring_entered
  expect box_figures(tab, "Seals")[0] == "4.43"
}

test "a row gives its pin's figure while its share differs, and Undo brings that back" {
  tab = open_at("Seals")
  foods: List<Text> = ["Herring", "Cod", "Crabs"]
  enter(tab, "Share of Herring", "5")
  enter(tab, "Share of Cod", "90")
  tab.drag("Draw an arrow from Crabs", "Select Seals")
  for is_undone in [false, true] {
    if is_undone { tab.click("Undo") }
    expect shares(tab, foods) == ["9", "81", "10"]
    expect notes(tab, foods) == ["Pinned at 5%", "Pinned at 90%", ""]
    expect pinned(tab) == ["Herring", "Cod"]
    enter(tab, "Share of Crabs", "5")
    expect shares(tab, foods) == ["5", "90", "5"] and notes(tab, foods) == ["", "", ""]
  }
}

// Enters shares for the Cod that total 135%, so that the pins of Krill and Herring give way.
fn open_overfull() -> BrowserTab {
  tab = open_at("Cod")
  for at, share in ["25", "50", "20", "40"] { enter(tab, "Share of {cod_foods[at]}", share) }

  tab
}

test "a pin that gives way keeps its figure and its age" {
  tab = open_overfull()
  expect cod_shares(tab) == ["13.3", "26.7", "20", "40"] and pinned(tab) == cod_foods
  enter(tab, "Share of Cod", "15")
  expect cod_shares(tab) == ["15", "50", "20", "15"]
  expect notes(tab, cod_foods) == ["Pinned at 25%", "", "", ""]
  expect box_figures(tab, "Cod")[0] == "4.07"
}

test "unpinning forgets the figure, and moves no share" {
  tab = open_overfull()
  tab.click("Pin Herring")
  expect cod_shares(tab) == ["13.3", "26.7", "20", "40"]
  expect notes(tab, cod_foods) == ["Pinned at 25%", "", "", ""]
  enter(tab, "Share of Cod", "15")
  expect cod_shares(tab) == ["25", "40", "20", "15"]
}

test "selecting another box or reloading forgets the figures, and keeps the shares shown" {
  tab = open_overfull()
  if each(true, false) { select_box(tab, "Seals") } else { tab.reload() }
  select_box(tab, "Cod")
  expect cod_shares(tab) == ["13.3", "26.7", "20", "40"]
  expect pinned(tab).is_empty() and notes(tab, cod_foods) == ["", "", "", ""]
}

test "a slide tries the pins afresh as it goes" {
  tab = open_overfull()
  tab.type("Slide the share of Cod", "5")
  expect cod_shares(tab) == ["25", "50", "20", "5"]
  expect notes(tab, cod_foods) == ["", "", "", ""]
}

test "a click on a pin straight after typing toggles it, since notes don't move the rows" {
  tab = open_overfull()
  tab.resize(each(1280, 320), 800)
  height = tab.bounding_box(css(".portions")).height
  tab.type("Share of Cod", "5")
  tab.click("Pin Cod")
  expect cod_shares(tab) == ["25", "50", "20", "5"] and pinned(tab) == cod_foods[..3]
  expect tab.bounding_box(css(".portions")).height == height
}

test "a click on a pin straight after typing outside its row pins the share that's then shown" {
  set_time_limit(120s)
  tab = open_at("Cod")
  use_chromium(tab)
  (field, typed, figure) = each(
    ("Name", "Cod ", "50"),
    ("Living weight", "500", "50"),
    ("Growth rate", "5", "50"),
    ("Appetite", "0.5", "50"),
    ("Share of Krill", "40", "40"),
  )

  tab.type(field, typed)
  tab.click("Pin Herring")
  enter(tab, "Share of Crabs", "70")
  expect notes(tab, ["Herring"]) == ["Pinned at {figure}%"]
}

// The rest of this file draws things to do to the Cod's diet. Shares are in tenths of a percent.
type Written = Decimal(1)
type Food = Int where 0 <= it < 4
type Tenths = Int where 1 <= it <= 1000
type Figure = shown | other(Tenths)
type Ending = enter | tab
data Entry { food: Food, figure: Figure, ending: Ending }

type Step =
  | type_share(Entry)
  | type_nonsense(Food, Ending)
  | only_press(Food, Ending)
  | toggle_pin(Food)

type Steps = List<Step> where it.size <= 8

fn cod_diet(tab: BrowserTab) -> List<Int> {
  tab.texts(css(".working span"))
    .map(term => (Written.read(term.cut('%').0) else panic("it's a share")).units)
}

fn type_in(tab: BrowserTab, food: Food, text: Str, ending: Ending) {
  tab.type("Share of {cod_foods[food]}", text)
  tab.press(ending.name)
}

// Checks what entering a share did to a diet, and returns the pins that it should now have.
fn check_entry(before: [Int], after: [Int], pins: [Pin], food: Food, share: Int) -> List<Pin> {
  var held = pins.filter(pin => pin.food != food)
  loop {
    // Each unpinned food has to be left at least 0.1%.
    unpinned = before.size - 1 - held.size
    left = 1000 - share - held.sum(pin => pin.figure)
    if (unpinned == 0 and left == 0) or 0 < unpinned <= left { break }
    if held.is_empty() {
      expect after == before
      return pins
    }

    _ = held.remove(0)
  }

  expect after[food] == share and after.sum() == 1000
  expect held.all(pin => after[pin.food] == pin.figure)
  if share == before[food] and held.all(pin => before[pin.food] == pin.figure) {
    expect after == before
  }

  pins.filter(pin => pin.food != food) + [Pin { food, figure: share }]
}

// Takes the steps on a page that has just been opened, and checks it after each one.
fn take_steps(tab: BrowserTab, steps: [Step]) {
  var pins = List<Pin>(), has_changed = false
  for step in steps {
    before = cod_diet(tab)
    match step {
      :type_share(entry) => {
        share = if entry.figure is :other(tenths) { tenths } else { before[entry.food] }
        type_in(tab, entry.food, Written.units(share).text(), entry.ending)
        pins = check_entry(before, cod_diet(tab), pins, entry.food, share)
      }
      :type_nonsense(food, ending) => type_in(tab, food, "lots", ending)
      :only_press(food, ending) => {
        tab.press_in("Share of {cod_foods[food]}", ending.name)
        if ending == :enter {
          pins = check_entry(before, cod_diet(tab), pins, food, before[food])
        }
      }
      :toggle_pin(food) => {
        tab.click(role(:button, "Pin {cod_foods[food]}"))
        if pins.any(pin => pin.food == food) {
          pins.retain(pin => pin.food != food)
        } else {
          pins.push(Pin { food, figure: before[food] })
        }
      }
    }

    after = cod_diet(tab)
    if after != before {
      expect step is :type_share(_) | :only_press(_, :enter)
      has_changed = true
    }

    in_rows = pins.sorted_by(pin => pin.food)
    expect pinned(tab) == in_rows.map(pin => copy cod_foods[pin.food])
    expect tab.texts(css(".portion small"))
      == in_rows
        .filter(pin => after[pin.food] != pin.figure)
        .map(pin => "Pinned at {figures.share(pin.figure)}")
    expect tab.is_enabled("Undo") == has_changed
  }
}

// In `book`, an entry's `food` only decides when its turn comes.
test "entries are pinned, and a whole diet in any order is kept" (
  earlier: Steps,
  book: [Entry; 4],
) {
  set_time_limit(120s)
  tab = open_at("Cod")
  take_steps(tab, earlier)

  var entered = List.filled(4, 0)
  for turn, food in [0, 1, 2, 3].sorted_by(at => book[at].food) {
    most = 1000 - entered.sum() - (3 - turn)
    entered[food] = match book[food].figure {
      _ if turn == 3 => most
      :shown => min(cod_diet(tab)[food], most)
      :other(tenths) => 1 + (tenths - 1) % most
    }

    type_in(tab, food, Written.units(entered[food]).text(), book[food].ending)
  }

  expect cod_diet(tab) == entered
}

test "a slider's diet depends on where it's left, and not on the way there" {
  set_time_limit(120s)
  tab = open_at("Cod")
  cod = 7
  foods: List<Size> = [3, 5, 6, cod]
  var rng = random.new(each(1, 2, 3)), work = Work { bay: Example.herring_bay.load() }
  for turn in 0..6 {
    // A turn is one slider's. It comes after another's, or after something else has been done.
    food = turn / 2
    before = copy work
    for _ in 0..5 {
      percent = 1 + rng.below(99)
      tab.type("Slide the share of {cod_foods[food]}", "{percent}")
      work = copy before
      work.set_share(cod, foods[food], percent * 10)
      expect cod_diet(tab) == foods.map(at => work.bay.web.share(cod, at))
    }

    if turn % 2 == 0 {
      tab.click(role(:button, "Pin {cod_foods[food]}"))
      work.toggle_pin(cod, foods[food])
    }
  }
}
