import ./examples { Example }
import ./helpers { crowded_column }

// The textbook chain, with each group straight above its food.
fn tower() -> Bay {
  var bay = Example.textbook_chain.load()
  for group in 0..4 { bay.move_to(:group(group), 300) }

  bay
}

fn arrow_in(bay: Bay, food: Size, eater: Size) -> Arrow {
  route(bay, Layout.of(bay))
      .first_where(it => it.link.food == food and it.link.taker == :group(eater))
    else panic("they're joined")
}

fn middle_x(arrow: Arrow) -> Int { arrow.patches[0].x + arrow.patches[0].width / 2 }

test "an arrow runs from the edge of the food to the edge of its eater" {
  arrow = arrow_in(tower(), 0, 1)
  expect arrow.line.starts_with("M300.0 620.9") and arrow.head.starts_with("M300.0 516.1")
  expect arrow.link.label == "100%"
}

test "an arrow goes round a box that's in its way" {
  var bay = tower()
  bay.join(0, :group(2))
  expect (middle_x(arrow_in(bay, 0, 2)) - 300).abs() > box_width / 2
}

test "the arrows of two groups that eat each other are on opposite sides" {
  var bay = tower()
  bay.join(2, :group(1))
  expect middle_x(arrow_in(bay, 1, 2)) > 310 and middle_x(arrow_in(bay, 2, 1)) < 290
}

test "every label in an example is drawn, whatever is selected" (example: Example) {
  bay = example.load()
  (routed, chart) = (route(bay, Layout.of(bay)), Layout.of(bay))
  expect place_labels(routed, chart, none).size == routed.size
  for node in bay.nodes() { expect place_labels(routed, chart, node).size == routed.size }
}

// Counts the labels that are drawn on the arrows to and from a box.
fn labels_of(bay: Bay, node: Node, selected: Node?) -> Int {
  routed = route(bay, Layout.of(bay))
  place_labels(routed, Layout.of(bay), selected).count((at, _) => routed[at].link.touches(node))
}

test "a box's labels that others had crowded out come back when it's selected" {
  (bay, node) = (crowded_column(), Node.group(8))
  expect labels_of(bay, node, none) < labels_of(bay, node, node)
}
