// The arrows from each food to whatever takes it, steered round the boxes that are in the way.
import ./bay { Bay }
import ./figures
import ./geometry { Curve, Point }
import ./groups { Node }
import ./labels { Patch, Wish }
import ./layout { Layout, box_width }

// These are tried in order, and the first that's clear is taken.
const bends = [0.0, 50.0, -50.0, 110.0, -110.0, 180.0, -180.0, 260.0, -260.0]
const label_places = [0.5, 0.62, 0.38, 0.72, 0.28, 0.82, 0.18]

const label_height = 20

// An arrow that's shorter than this has no room for its label.
const least_length = 64.0

pub data Link { food: Size, taker: Node, label: Text, thickness: F64 }

// `line` and `head` are SVG paths. The label may go in any of the `patches`, which are best first.
pub data Arrow { link: Link, line: Text, head: Text, patches: List<Patch> }

pub fn Link.touches(self, node: Node) -> Bool { node == @taker or node == :group(@food) }

pub fn route(bay: Bay, chart: Layout) -> List<Arrow> {
  boxes = chart.spots.map(Point.of)
  var arrows = List<Arrow>()
  for link in links(bay) {
    (from, to) = (boxes[link.food], Point.of(chart.spot(link.taker)))
    if link.taker == :group(link.food) {
      arrows.push(loop_back(link, from))
      continue
    }

    is_mutual = link.taker is :group(eater) and bay.is_joined(eater, :group(link.food))
    arrows.push(along(link, clearest_curve(from, to, boxes, is_mutual)))
  }

  arrows
}

// Returns the patch of each label that has a clear one, by its arrow's position.
pub fn place_labels(routed: [Arrow], chart: Layout, selected: Node?) -> Map<Size, Patch> {
  wishes = routed.map(arrow => Wish {
    patches: arrow.patches,
    is_first: selected is some(node) and arrow.link.touches(node),
  })

  labels.place(wishes, chart.spots)
}

fn links(bay: Bay) -> List<Link> {
  var found = List<Link>()
  for eater, eats in bay.web.diets {
    diet = eats else continue
    for food in diet.foods() {
      if food == diet.outside() { continue }
      share = diet.shares[food]
      found.push(Link {
        food,
        taker: :group(eater),
        label: figures.share(share),
        thickness: 1.2 + F64(share) / 200.0,
      })
    }
  }

  for at, fleet in bay.fleets {
    for food, caught in fleet.catches {
      tons = caught else continue
      found.push(Link { food, taker: :fleet(at), label: "{figures.exact(tons)} t", thickness: 2.0 })
    }
  }

  found
}

// Where two groups eat each other, each arrow bends to its own right, which keeps them apart.
fn clearest_curve(from: Point, to: Point, boxes: [Point], is_mutual: Bool) -> Curve {
  others = boxes.filter(box => box != from and box != to)
  best = first_best(bends.filter(bend => bend > 0.0 or not is_mutual), bend => {
    curve = Curve.bent(from, to, bend).between_boxes()
    points = List.filled_by(15, at => curve.at(F64(at + 1) / 16.0))
    hidden = points.count(point => others.any(box => point.is_in_box(box, margin: 10.0)))
    if curve.start.distance(curve.end) < least_length { hidden + 3 } else { hidden }
  })

  Curve.bent(from, to, best).between_boxes()
}

// This is `min_by`, but it stops at the first choice that has no faults.
fn first_best(choices: [F64], count_faults: fn(F64) -> Int) -> F64 {
  var best = choices[0], fewest = Int.max_value()
  for choice in choices {
    faults = count_faults(choice)
    if faults == 0 { return choice }
    if faults < fewest { (best, fewest) = (choice, faults) }
  }

  best
}

fn Link.label_width(self) -> Int { 14 + 7 * @label.size }

fn Link.patch_round(self, middle: Point) -> Patch {
  Patch {
    x: middle.x.round().to_int_clamped() - @label_width() / 2,
    y: middle.y.round().to_int_clamped() - label_height / 2,
    width: @label_width(),
    height: label_height,
  }
}

fn along(link: Link, curve: Curve) -> Arrow {
  patches = label_places.map(place => link.patch_round(curve.at(place)))
  (neck, head) = arrowhead(curve.end, curve.control, link.thickness)
  Arrow { link, line: "M{curve.start.svg()} Q{curve.control.svg()} {neck.svg()}", head, patches }
}

// A cannibal's arrow leaves the right side of its box, and comes back to it.
fn loop_back(link: Link, box: Point) -> Arrow {
  side = box.moved(F64(box_width / 2) + 1.0, 0.0)
  (out, back) = (side.moved(46.0, -40.0), side.moved(50.0, 34.0))
  (neck, head) = arrowhead(side.moved(0.0, 12.0), back, link.thickness)
  line = "M{side.moved(0.0, -12.0).svg()} C{out.svg()} {back.svg()} {neck.svg()}"

  // The label goes on the top of the loop or else the bottom, and a wide one is moved clear of the
  // box.
  across = max(26.0, F64(link.label_width()) / 2.0 + 7.0)
  patches = [-24.0, 24.0].map(down => link.patch_round(side.moved(across, down)))
  Arrow { link, line, head, patches }
}

// Returns where the line should stop, and the head's path.
fn arrowhead(tip: Point, behind: Point, thickness: F64) -> (Point, Text) {
  length = 8.0 + thickness * 1.3
  neck = tip.toward(behind, length / max(tip.distance(behind), 0.001))
  (left, right) = (neck.aside(tip, -length / 2.0), neck.aside(tip, length / 2.0))
  (neck, "M{tip.svg()} L{left.svg()} L{right.svg()} Z")
}
