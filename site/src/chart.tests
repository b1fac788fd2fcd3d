import test_tabs { BrowserTab, css, open_tab, wait }
import ./examples { Example }
import ./helpers { crowded_column, enter, open_at, open_bay, open_example, open_on, select_box }

with test_tabs

// These figures were worked out apart from the page, with exact fractions.
test "each box shows its group's level and how much of its production is used" {
  tab = open_tab("/")
  expect tab.texts(css("#web .level"))
    == ["1.00", "1.00", "2.05", "2.32", "2.00", "3.11", "2.79", "3.88", "4.34"]
  expect tab.texts(css("#web .used")).map(text => text.replace(" used", ""))
    == ["71%", "25%", "62%", "74%", "69%", "90%", "87%", "120%", "0%"]
  expect tab.texts(css("#web .overdrawn .name")) == ["Cod"]
  expect tab.texts(css("#web .landed")) == ["360 t a year", "440 t a year"]
}

test "each arrow carries its share or its catch" {
  tab = open_tab("/")
  expect tab.count(css("#web .arrow")) == 21
  expect tab.texts(css("[aria-label*=' to Cod:']")) == ["25%", "50%", "20%", "5%"]
  expect tab.texts(css("[aria-label^='Cod to']")) == ["5%", "30%", "110 t"]
}

test "boxes are drawn at their levels, and their gauges to scale" {
  tab = open_tab("/")
  heights = tab.bounding_boxes(css("#web .track")).map(box => box.y)
  (kelp, mussels, seals) = (heights[1], heights[4], heights[8])
  expect (1.0 + (kelp - seals) / (kelp - mussels)).round_to(2) == 4.34 and seals < kelp

  full = tab.bounding_boxes(css("#web .track"))[0].width
  expect tab.bounding_boxes(css("#web .taken"))[..8].map(box => (box.width / full).round_to(2))
    == [0.71, 0.25, 0.62, 0.74, 0.69, 0.9, 0.87, 1.0]
}

test "in a crowded bay every arrow is drawn, and no label overlaps another or a box" {
  tab = open_bay(crowded_column())
  if each(false, true) {
    select_box(tab, "A12")
    expect [8, 9, 10, 11].map(food => tab.value("Share of A{food}")) == ["25", "25", "25", "25"]
  }

  expect tab.count(css("#web .arrow")) == 80
  (labels, boxes) = (tab.bounding_boxes(css("#web .label")), tab.bounding_boxes(css("#web .node")))
  for at, label in labels {
    expect not labels[..at].any(other => other.overlaps(label))
    expect not boxes.any(box => box.overlaps(label))
  }
}

test "the label of a cannibal at the chart's edge isn't cut off" {
  tab = open_at("Crabs")
  tab.resize(1280, 1200)
  enter(tab, "Share of Crabs", "12.5")
  (label, frame) =
    (tab.bounding_box(css("[aria-label^='Crabs to Crabs']")), tab.bounding_box(css(".chart")))
  expect label.x + label.width <= frame.x + frame.width
}

// The size of the names' type on the screen. It's 14 units, on a plate that's 54 high.
fn name_pixels(tab: BrowserTab) -> F64 {
  tab.bounding_boxes(css("#web .plate"))[0].height * 14.0 / 54.0
}

// Counts the boxes that are wholly in the chart's frame.
fn boxes_in_view(tab: BrowserTab) -> Int {
  frame = tab.bounding_box(css(".chart"))
  tab.bounding_boxes(css("#web .plate")).count(box => {
    frame.x <= box.x <= frame.x + frame.width - box.width
      and frame.y <= box.y <= frame.y + frame.height - box.height
  })
}

test "on a phone an example starts with names that can be read, and a tap shows all of it" {
  set_time_limit(120s)
  tab = open_on(:phone)
  for example in Example.all {
    if example != :herring_bay { open_example(tab, example) }
    expect name_pixels(tab) >= 10.0 and boxes_in_view(tab) >= 1
    expect tab.bounding_boxes(css("#web .name")).all(name => name.height >= 10.0)
    tab.tap("Show all")
    wait(1s)
    expect boxes_in_view(tab) == example.load().nodes().size
  }
}

test "a change leaves a phone's zoom alone, and the example starts zoomed again after a reload" {
  tab = open_on(:phone)
  tab.tap("Show all")
  select_box(tab, "Seals")
  tab.click("Remove Seals")
  wait(1s)
  expect boxes_in_view(tab) == 10
  tab.reload()
  expect name_pixels(tab) >= 10.0
}

test "renaming an example leaves a phone's zoom alone, and it starts whole after a reload" {
  tab = open_on(:phone)
  before = name_pixels(tab)
  enter(tab, "Name of the bay", "My bay")
  wait(1s)
  expect name_pixels(tab).is_near(before, 0.01) and name_pixels(tab) >= 10.0
  tab.reload()
  expect boxes_in_view(tab) == 11 and name_pixels(tab) < 6.0
}

test "a phone shows the whole of a student's own bay, and a laptop the whole of an example" {
  tab = open_on(:phone)
  tab.click("New")
  tab.click("Start an empty bay")
  tab.click("Add")
  tab.click("Phytoplankton")
  expect boxes_in_view(tab) == 1 and name_pixels(tab) < 6.0

  tab.resize(1366, 768)
  open_example(tab, :polar_sound)
  tab.click("Replace")
  expect boxes_in_view(tab) == 11
}
