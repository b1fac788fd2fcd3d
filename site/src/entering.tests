import test_tabs { BrowserTab, css, role }
import ./examples { Example }
import ./helpers {
  Pointer, arrows_to, enter, open_at, open_bay, panel_controls, pinned, press_with, select_box,
  stop_morsels,
}

with test_tabs

test "a press on a food's cross lands, though the entry that it ends drops the row above" {
  tab = open_at("Cod")
  tab.type("Share of Krill", "0")
  press_with(tab, each(Pointer.all), :control("Stop eating Crabs"))
  expect tab.texts(css("[aria-label=Diet] .working"))
    == ["Level 4.21 = 1 + 90.9% × 3.11 + 9.1% × 4.21"]
}

test "a press on Remove lands, though the entry that it ends changes the verdict" {
  tab = open_at("Crabs")
  tab.type("Living weight", "10")
  press_with(tab, each(Pointer.all), :control("Remove Crabs"))
  expect tab.count(css("[aria-label='Select Crabs']")) == 0
  for weight in ["10", "200"] {
    tab.click("Undo")
    expect tab.value("Name") == "Crabs" and tab.value("Living weight") == weight
  }
}

test "a press on a remedy does nothing more if the entry that it ends changes the offer" {
  tab = open_at("Cod")
  tab.type("Living weight", "251")
  press_with(tab, each(Pointer.all), :control("Cut the catch of Trawlers to 70 t"))
  expect tab.value("Living weight") == "251" and arrows_to(tab, "Trawlers") == ["250 t", "110 t"]
  expect tab.is_visible("Cut the catch of Trawlers to 70.64 t")
}

test "a press on Round rounds the entry that it ends, though it was greyed out until then" {
  tab = open_at("Seals")
  tab.type("Share of Cod", "16.6")
  expect tab.is_disabled("Round to whole percents")
  press_with(tab, each(Pointer.all), :control("Round to whole percents"))
  expect arrows_to(tab, "Seals") == ["83%", "17%"]
  tab.click("Undo")
  expect arrows_to(tab, "Seals") == ["83.4%", "16.6%"]
}

test "a press on Round leaves the pins alone if the entry that it ends makes every share whole" {
  tab = open_at("Seals")
  enter(tab, "Share of Cod", "16.6")
  tab.type("Share of Cod", "20")
  press_with(tab, each(Pointer.all), :control("Round to whole percents"))
  expect arrows_to(tab, "Seals") == ["80%", "20%"] and pinned(tab) == ["Cod"]
}

// Begins again from an example, as if another tab had opened it, and types in a box's field.
fn type_afresh(tab: BrowserTab, example: Example, box: Str, field: Str, typed: Str) {
  tab.press("escape")
  tab.store(:local, "bay", example.file)
  select_box(tab, box)
  tab.type(field, typed)
}

fn outcome(tab: BrowserTab, control: Str) -> (Text?, List<Text>, Bool) {
  (
    tab.stored(:local, "bay"),
    tab.texts(css(".portion:has([aria-pressed=true]), aside h2, [role=menu], dialog")),
    panel_controls(tab).has(control) and tab.is_focused(control),
  )
}

// A control that's gone has no name, and one whose offer has changed has another.
test "a press after typing does what it would after Enter, or nothing if its control has gone" {
  set_time_limit(5m)
  (example, box, field, typed) = each(
    (Example.herring_bay, "Cod", "Share of Krill", "0"),
    (Example.herring_bay, "Cod", "Living weight", "251"),
    (Example.herring_bay, "Crabs", "Living weight", "10"),
    (Example.herring_bay, "Trawlers", "Catch of Herring", "2,000"),
    (Example.mudflat_estuary, "Seals", "Undigested", "50"),
  )

  tab = open_bay(example.load())
  select_box(tab, box)
  stop_morsels(tab)
  for control in panel_controls(tab).filter(other => other != field) {
    type_afresh(tab, example, box, field, typed)
    tab.press("enter")
    if panel_controls(tab).has(control) { press_with(tab, :mouse, :control(control)) }
    expected = outcome(tab, control)
    for pointer in Pointer.all {
      type_afresh(tab, example, box, field, typed)
      press_with(tab, pointer, :control(control))
      expect (control, pointer, outcome(tab, control)) == (control, pointer, expected)
    }
  }
}

test "a press lands though the entry that it ends makes the panel shorter, and so scrolls it" {
  tab = open_at("Cod")
  tab.resize(1280, 1180)
  tab.type("Living weight", "500")
  tab.scroll_by(css("aside"), 0.0, 1000.0)
  (target, focused) =
    each(("Add a food", role(:menu)), (css("label:has([aria-label=Appetite]) small"), "Appetite"))

  press_with(tab, each(Pointer.all), :control(target))
  expect tab.is_visible("Within budget") and tab.is_focused(focused)
}

test "a finger on a slider that the entry disables doesn't tap what has come in its place" {
  tab = open_at("Seals")
  tab.resize(1280, 850)
  tab.type("Share of Cod", "0")
  tab.scroll_by(css("aside"), 0.0, 1000.0)
  tab.finger_down("Slide the share of Herring", 30.0, 8.0)
  tab.finger_up()
  expect tab.value("Share of Herring") == "100"
  expect tab.count(css("aside :is(input, button):focus")) == 0
}
