import test_tabs { BrowserTab, css, role }
import ./examples { Example }
import ./helpers {
  Pointer, arrows_to, box_figures, enter, open_at, open_bay, panel_controls, pinned, press_with,
  select_box, stop_morsels, use_chromium,
}

with test_tabs

test "a selected box shows its figures, and its own arrows stand out" {
  tab = open_at("Cod")
  expect ["Name", "Living weight", "Growth rate", "Appetite"].map(field => tab.value(field))
    == ["Cod", "250", "0.8", "3.2"]
  expect tab.count(css(".arrow:not(.faded)")) == 6
}

test "each figure changes the budgets that depend on it" {
  tab = open_at("Cod")
  enter(tab, "Growth rate", "1.2")
  expect box_figures(tab, "Cod") == ["3.88", "80% used"]

  // The cod now eat 500 t of the herring's 960 t, and 460 t go elsewhere. The crabs are just
  // used up too, by 200 t to cod and 100 t elsewhere.
  enter(tab, "Appetite", "4")
  expect box_figures(tab, "Herring") == ["3.11", "100% used"]
  expect tab.count(css("#web .overdrawn")) == 0
  enter(tab, "Living weight", "250.001")
  expect box_figures(tab, "Herring") == ["3.11", ">100% used"]
  expect tab.texts(css("#web .overdrawn .name")) == ["Herring", "Crabs"]
}

test "a figure that makes no sense changes nothing" {
  tab = open_at("Cod")
  enter(tab, "Living weight", each("", "0", "-5", "lots", "2,000,000,000", "0.0001"))
  expect tab.is_visible("Living weight has to be from 0.001 to 1,000,000,000, in steps of 0.001.")
  expect tab.value("Living weight") == "250"
  expect box_figures(tab, "Cod") == ["3.88", "120% used"] and tab.is_disabled("Undo")
}

test "a figure that's left by selecting another box goes to the first one" {
  tab = open_at("Cod")
  tab.type("Growth rate", "1.2")
  tab.click("Select Seals")
  expect box_figures(tab, "Cod") == ["3.88", "80% used"] and tab.value("Growth rate") == "0.1"
}

test "a box can be renamed, but not to another's name" {
  tab = open_at("Cod")
  enter(tab, "Name", " Herring ")
  expect tab.is_visible("There's already a box called Herring.") and tab.value("Name") == "Cod"
  enter(tab, "Name", "Hake")
  expect tab.texts(css("#web .overdrawn .name")) == ["Hake"]
}

test "a pasted space of any kind doesn't make another box's name a new one" {
  tab = open_at("Cod")
  enter(tab, "Name", each("Herring\u{a0}", "\u{3000}Herring"))
  expect tab.texts(css("#web .overdrawn .name")) == ["Cod"]
  expect tab.is_visible("There's already a box called Herring.")
}

test "a long name is cut to as many letters in any alphabet" {
  tab = open_at("Cod")
  (name, shown) = each(
    ("Atlantic cod, first year", "Atlantic cod, fir…"),
    ("Треска атлантическая", "Треска атлантичес…"),
  )

  enter(tab, "Name", name)
  expect tab.texts(css("#web .overdrawn .name")) == [shown]
}

test "Undo goes back to the box that was changed, and Redo repeats the change" {
  tab = open_at("Cod")
  enter(tab, "Growth rate", "1.2")
  tab.click("Select Seals")
  tab.click("Undo")
  expect tab.value("Growth rate") == "0.8" and tab.is_disabled("Undo")
  tab.click("Redo")
  expect box_figures(tab, "Cod") == ["3.88", "80% used"]
}

test "an animal that grows more than it eats gets a warning" {
  tab = open_at("Cod")
  warning = "This grows more than it eats, which no animal can."
  expect not tab.is_visible(warning)
  enter(tab, "Growth rate", "4")
  expect tab.is_visible(warning)
}

test "a click straight after typing lands, though the entry brings up the warning about growth" {
  tab = open_at("Cod")
  use_chromium(tab)
  tab.type("Growth rate", "4")
  tab.click("Stop eating Krill")
  expect arrows_to(tab, "Cod").size == 3
}

test "no figure that's entered moves the diet's controls" {
  set_time_limit(120s)
  tab = open_at("Cod")
  tab.resize(each(1280, 320), 2000)
  controls = css("[aria-label=Diet] :is(button, input)")
  places = tab.bounding_boxes(controls)
  for field in ["Name", "Living weight", "Growth rate", "Appetite", "Share of Krill"] {
    for typed in ["0.1", "99.7", "lots", "1"] {
      enter(tab, field, typed)
      expect tab.bounding_boxes(controls) == places
    }
  }
}

test "a press on a food's cross lands, though the entry that it ends drops the row above" {
  tab = open_at("Cod")
  tab.type("Share of Krill", "0")
  press_with(tab, each(Pointer.all), :control("Stop eating Crabs"))
  expect tab.texts(css("[aria-label=Diet] .working"))
    == ["Level 4.21 = 1 + 90.9% × 3.11 + 9.1% × 4.21"]
}

test "a press on Remove lands, though the entry that it ends changes the verdict" {
  tab = open_at("Crabs")
  tab.type("Living weight", "10")
  press_with(tab, each(Pointer.all), :control("Remove Crabs"))
  expect tab.count(css("[aria-label='Select Crabs']")) == 0
  for weight in ["10", "200"] {
    tab.click("Undo")
    expect tab.value("Name") == "Crabs" and tab.value("Living weight") == weight
  }
}

test "a press on a remedy does nothing more if the entry that it ends changes the offer" {
  tab = open_at("Cod")
  tab.type("Living weight", "251")
  press_with(tab, each(Pointer.all), :control("Cut the catch of Trawlers to 70 t"))
  expect tab.value("Living weight") == "251" and arrows_to(tab, "Trawlers") == ["250 t", "110 t"]
  expect tab.is_visible("Cut the catch of Trawlers to 70.64 t")
}

test "a press on Round rounds the entry that it ends, though it was greyed out until then" {
  tab = open_at("Seals")
  tab.type("Share of Cod", "16.6")
  expect tab.is_disabled("Round to whole percents")
  press_with(tab, each(Pointer.all), :control("Round to whole percents"))
  expect arrows_to(tab, "Seals") == ["83%", "17%"]
  tab.click("Undo")
  expect arrows_to(tab, "Seals") == ["83.4%", "16.6%"]
}

test "a press on Round leaves the pins alone if the entry that it ends makes every share whole" {
  tab = open_at("Seals")
  enter(tab, "Share of Cod", "16.6")
  tab.type("Share of Cod", "20")
  press_with(tab, each(Pointer.all), :control("Round to whole percents"))
  expect arrows_to(tab, "Seals") == ["80%", "20%"] and pinned(tab) == ["Cod"]
}

// Begins again from an example, as if another tab had opened it, and types in a box's field.
fn type_afresh(tab: BrowserTab, example: Example, box: Str, field: Str, typed: Str) {
  tab.press("escape")
  tab.store(:local, "bay", example.file)
  select_box(tab, box)
  tab.type(field, typed)
}

fn outcome(tab: BrowserTab, control: Str) -> (Text?, List<Text>, Bool) {
  (
    tab.stored(:local, "bay"),
    tab.texts(css(".portion:has([aria-pressed=true]), aside h2, [role=menu], dialog")),
    panel_controls(tab).has(control) and tab.is_focused(control),
  )
}

// A control that's gone has no name, and one whose offer has changed has another.
test "a press after typing does what it would after Enter, or nothing if its control has gone" {
  set_time_limit(5m)
  (example, box, field, typed) = each(
    (Example.herring_bay, "Cod", "Share of Krill", "0"),
    (Example.herring_bay, "Cod", "Living weight", "251"),
    (Example.herring_bay, "Crabs", "Living weight", "10"),
    (Example.herring_bay, "Trawlers", "Catch of Herring", "2,000"),
    (Example.mudflat_estuary, "Seals", "Undigested", "50"),
  )

  tab = open_bay(example.load())
  select_box(tab, box)
  stop_morsels(tab)
  for control in panel_controls(tab).filter(other => other != field) {
    type_afresh(tab, example, box, field, typed)
    tab.press("enter")
    if panel_controls(tab).has(control) { press_with(tab, :mouse, :control(control)) }
    expected = outcome(tab, control)
    for pointer in Pointer.all {
      type_afresh(tab, example, box, field, typed)
      press_with(tab, pointer, :control(control))
      expect (control, pointer, outcome(tab, control)) == (control, pointer, expected)
    }
  }
}

test "a press lands though the entry that it ends makes the panel shorter, and so scrolls it" {
  tab = open_at("Cod")
  tab.resize(1280, 1180)
  tab.type("Living weight", "500")
  tab.scroll_by(css("aside"), 0.0, 1000.0)
  (target, focused) =
    each(("Add a food", role(:menu)), (css("label:has([aria-label=Appetite]) small"), "Appetite"))

  press_with(tab, each(Pointer.all), :control(target))
  expect tab.is_visible("Within budget") and tab.is_focused(focused)
}

test "a finger on a slider that the entry disables doesn't tap what has come in its place" {
  tab = open_at("Seals")
  tab.resize(1280, 850)
  tab.type("Share of Cod", "0")
  tab.scroll_by(css("aside"), 0.0, 1000.0)
  tab.finger_down("Slide the share of Herring", 30.0, 8.0)
  tab.finger_up()
  expect tab.value("Share of Herring") == "100"
  expect tab.count(css("aside :is(input, button):focus")) == 0
}
