// Where each box goes on the chart. A group's height is its level, and fleets float on the surface.
import ./bay { Bay }
import ./groups { Across, Node }

pub const box_width = 164
pub const box_height = 54
pub const surface = 84

const least_width = 960
const gap = 14
const enough_room = 260.0
const leftmost = 140      // This leaves room for the scale of levels.
const right_margin = 130  // This leaves room for a cannibal's loop.
const fleet_y = 50
const top_y = 160
const floor_depth = 84  // This leaves room for the zoom buttons.

// The middle of a box.
pub data Spot { x: Int, y: Int }

// A line across the chart, at a whole level.
pub data Mark { key level: Int, y: Int }

// The spots are in the order of `Bay.nodes`.
pub data Layout { spots: List<Spot>, group_count: Size, marks: List<Mark>, width: Int, height: Int }

pub fn Layout.of(bay: Bay) -> Layout {
  levels = bay.web.levels()
  scale = Scale.reaching(levels.max() else 1.0, levels.size)
  spots = spread(
    List.filled_by(levels.size, at => Spot { x: bay.groups[at].across, y: scale.y_of(levels[at]) })
      + bay.fleets.map(fleet => Spot { x: fleet.across, y: fleet_y })
  )

  Layout {
    spots,
    group_count: levels.size,
    marks: scale.marks(),
    width: max(least_width, (spots.map(spot => spot.x).max() else 0) + right_margin),
    height: scale.y_of(1.0) + floor_depth,
  }
}

pub fn Layout.spot(self, node: Node) -> Spot {
  match node {
    :group(at) => @spots[at]
    :fleet(at) => @spots[@group_count + at]
  }
}

// Returns the nearest place to `x` at which a box is wholly on the chart.
pub fn Layout.within(self, x: Int) -> Across {
  x.clamp(leftmost, min(@width - right_margin, 10_000))
}

// Returns a place for this box that's well clear of the others, and as near the middle as that
// allows.
pub fn Layout.roomiest(self, node: Node) -> Across {
  own = @spot(node)
  others = @spots.filter(spot => spot != own)
  choices = List.filled_by(@width / 30, at => @within(at * 30))
  best = choices.max_by(x => {
    room = others.map(spot => F64(spot.x - x).hypot(F64(spot.y - own.y))).min() else enough_room
    min(room, enough_room) - 0.1 * F64((x - @width / 2).abs())
  })

  best else panic("a chart is never that narrow")
}

// The height of the water, and the level at the top of it.
type Scale { top_level: F64, height: F64 }

fn Scale.reaching(level: F64, group_count: Size) -> Scale {
  // Rounding up keeps the scale still while a slider moves a level a little.
  top_level = max((level * 2.0).ceil() / 2.0, 4.0)
  room_for_levels = ((top_level - 1.0) * 140.0).clamp(490.0, 980.0)
  room_for_groups = F64(group_count) * 36.0
  Scale { top_level, height: max(room_for_levels, room_for_groups) }
}

fn Scale.y_of(self, level: F64) -> Int {
  top_y + (@height * (@top_level - level) / (@top_level - 1.0)).round().to_int_clamped()
}

// A keen cannibal's level can run into the hundreds, so the marks thin out.
fn Scale.marks(self) -> List<Mark> {
  highest = @top_level.to_int_clamped(1, 1 << 60)
  step = highest.ceil_div(10)
  List.filled_by((highest - 1) / step + 1, at => Mark {
    level: 1 + at * step,
    y: @y_of(F64(1 + at * step)),
  })
}

// Moves boxes sideways, each as little as it can, until none covers another.
fn spread(wanted: [Spot]) -> List<Spot> {
  claim result.size == wanted.size and every at, spot in result { spot.y == wanted[at].y }
  claim every later in 0..result.size {
    every earlier in 0..later {
      (result[earlier].x - result[later].x).abs() > box_width
        or (result[earlier].y - result[later].y).abs() > box_height
    }
  }

  var placed = List<Spot>()
  for spot in wanted { placed.push(nearest_free(spot, placed)) }

  placed
}

fn nearest_free(wanted: Spot, placed: [Spot]) -> Spot {
  claim result.y == wanted.y and every other in placed { are_apart(result, other) }

  step = box_width + gap
  var choices: List<Int> = [max(wanted.x, leftmost)], best = max(wanted.x, leftmost)
  for at, other in placed {
    invariant every seen in placed[..at] { best >= seen.x + step }

    choices.extend([other.x - step, other.x + step])
    best = max(best, other.x + step)  // There's always room to the right of them all.
  }

  for x in choices {
    invariant every other in placed { are_apart(Spot { x: best, y: wanted.y }, other) }

    is_better = x >= leftmost and (x - wanted.x).abs() < (best - wanted.x).abs()
    if is_better and placed.all(other => are_apart(Spot { x, y: wanted.y }, other)) { best = x }
  }

  Spot { x: best, y: wanted.y }
}

fn are_apart(a: Spot, b: Spot) -> Bool {
  (a.x - b.x).abs() >= box_width + gap or (a.y - b.y).abs() >= box_height + gap
}
