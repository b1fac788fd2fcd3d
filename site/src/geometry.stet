// Points and curves on the chart.
import ./layout { Spot, box_height, box_width }

pub data Point { x: F64, y: F64 }

pub fn Point.of(spot: Spot) -> Point { Point { x: F64(spot.x), y: F64(spot.y) } }

pub fn Point.moved(self, dx: F64, dy: F64) -> Point { Point { x: @x + dx, y: @y + dy } }

pub fn Point.distance(self, other: Point) -> F64 { (other.x - @x).hypot(other.y - @y) }

// Returns the point that's this part of the way to `other`.
pub fn Point.toward(self, other: Point, part: F64) -> Point {
  @moved((other.x - @x) * part, (other.y - @y) * part)
}

// Returns the point that's this far to the right, for someone here who faces `other`.
pub fn Point.aside(self, other: Point, offset: F64) -> Point {
  scale = offset / max(@distance(other), 0.001)
  @moved((@y - other.y) * scale, (other.x - @x) * scale)
}

pub fn Point.is_in_box(self, middle: Point, margin: F64 = 0.0) -> Bool {
  (@x - middle.x).abs() <= F64(box_width / 2) + margin
    and (@y - middle.y).abs() <= F64(box_height / 2) + margin
}

pub fn Point.nearest_in_box(self, middle: Point) -> Point {
  (across, down) = (F64(box_width / 2), F64(box_height / 2))
  middle.moved((@x - middle.x).clamp(-across, across), (@y - middle.y).clamp(-down, down))
}

pub fn Point.svg(self) -> Text { "{@x.to_fixed(1)} {@y.to_fixed(1)}" }

// A quadratic Bézier curve.
pub data Curve { start: Point, control: Point, end: Point }

pub fn Curve.bent(start: Point, end: Point, bend: F64) -> Curve {
  Curve { start, control: start.toward(end, 0.5).aside(end, bend), end }
}

pub fn Curve.at(self, part: F64) -> Point { @blend(part, part) }

// Returns what's left of a curve between two boxes' middles, once the ends inside them are cut off.
pub fn Curve.between_boxes(self) -> Curve {
  from = @leaves_box()
  to = 1.0 - Curve { start: @end, control: @control, end: @start }.leaves_box()
  Curve { start: @at(from), control: @blend(from, to), end: @at(to) }
}

fn Curve.blend(self, a: F64, b: F64) -> Point {
  @start.toward(@control, a).toward(@control.toward(@end, a), b)
}

fn Curve.leaves_box(self) -> F64 {
  var inside = 0.0, outside = 1.0
  for _ in 0..10 {
    middle = (inside + outside) / 2.0
    if @at(middle).is_in_box(@start, margin: 2.0) { inside = middle } else { outside = middle }
  }

  outside
}
