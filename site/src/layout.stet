// Where each box goes on the chart. A group's height is its level, and fleets float on the surface.
import ./bay { Bay }
import ./groups { Across, Node }
import ./scale { Mark, Scale, top_y }

pub const box_width = 164
pub const box_height = 54
pub const surface = 84

const least_width = 960
const gap = 14
const enough_room = 260.0
const leftmost = 140      // This leaves room for the scale of levels.
const right_margin = 130  // This leaves room for a cannibal's loop.
const fleet_y = 50
const floor_depth = 84  // This leaves room for the zoom buttons.

// The middle of a box.
pub data Spot { x: Int, y: Int }

// The spots are in the order of `Bay.nodes`.
pub data Layout { spots: List<Spot>, group_count: Size, marks: List<Mark>, width: Int, height: Int }

pub fn Layout.of(bay: Bay) -> Layout {
  spec size = bay.groups.size
  spec levels = bay.web.numerators
  spec one = bay.web.denominator.value()
  claim result.group_count == size and result.spots.size == size + bay.fleets.size
  claim none_overlap(result.spots)

  // A higher level is never drawn lower, and equal levels are drawn side by side.
  claim every a in 0..size {
    every b in 0..size {
      if levels[a].value() >= levels[b].value() { result.spots[a].y <= result.spots[b].y }
    }
  }

  // While no level is above 8, one that's higher by a hundredth is drawn higher.
  claim if every level in levels { level.value() <= 8 * one } {
    every a in 0..size {
      every b in 0..size {
        if 100 * (levels[a].value() - levels[b].value()) >= one {
          result.spots[a].y < result.spots[b].y
        }
      }
    }
  }

  // Every box is wholly on the chart, with the fleets above the surface and the groups below it.
  claim every at, spot in result.spots {
    box_width / 2 <= spot.x <= result.width - box_width / 2
      and box_height / 2 <= spot.y <= result.height - box_height / 2
      and if at < size {
        spot.y - box_height / 2 > surface
      } else {
        spot.y + box_height / 2 < surface
      }
  }

  scale = Scale.of(bay.web)
  heights = scale.heights(bay.web)
  spots = spread(
    List.filled_by(heights.size, at => Spot { x: bay.groups[at].across, y: heights[at] })
      + bay.fleets.map(fleet => Spot { x: fleet.across, y: fleet_y })
  )

  Layout {
    spots,
    group_count: heights.size,
    marks: scale.marks(),
    width: max(least_width, (spots.map(spot => spot.x).max() else 0) + right_margin),
    height: top_y + scale.height + floor_depth,
  }
}

pub fn Layout.spot(self, node: Node) -> Spot {
  match node {
    :group(at) => @spots[at]
    :fleet(at) => @spots[@group_count + at]
  }
}

// Returns the nearest place to `x` at which a box is wholly on the chart.
pub fn Layout.within(self, x: Int) -> Across {
  x.clamp(leftmost, min(@width - right_margin, 10_000))
}

// Returns a place for this box that's well clear of the others, and as near the middle as that
// allows.
pub fn Layout.roomiest(self, node: Node) -> Across {
  own = @spot(node)
  others = @spots.filter(spot => spot != own)
  choices = List.filled_by(@width / 30, at => @within(at * 30))
  best = choices.max_by(x => {
    room = others.map(spot => F64(spot.x - x).hypot(F64(spot.y - own.y))).min() else enough_room
    min(room, enough_room) - 0.1 * F64((x - @width / 2).abs())
  })

  best else panic("a chart is never that narrow")
}

spec fn none_overlap(spots: [Spot]) -> Bool {
  every later in 0..spots.size {
    every earlier in 0..later {
      (spots[earlier].x - spots[later].x).abs() > box_width
        or (spots[earlier].y - spots[later].y).abs() > box_height
    }
  }
}

// Moves boxes sideways, each as little as it can, until none covers another.
fn spread(wanted: [Spot]) -> List<Spot> {
  claim result.size == wanted.size and every at, spot in result { spot.y == wanted[at].y }
  claim none_overlap(result) and every spot in result { spot.x >= leftmost }

  var placed = List<Spot>()
  for spot in wanted { placed.push(nearest_free(spot, placed)) }

  placed
}

fn nearest_free(wanted: Spot, placed: [Spot]) -> Spot {
  claim result.x >= leftmost
  claim result.y == wanted.y and every other in placed { are_apart(result, other) }

  step = box_width + gap
  var choices: List<Int> = [max(wanted.x, leftmost)], best = max(wanted.x, leftmost)
  for at, other in placed {
    invariant every seen in placed[..at] { best >= seen.x + step }

    choices.extend([other.x - step, other.x + step])
    best = max(best, other.x + step)  // There's always room to the right of them all.
  }

  for x in choices {
    invariant every other in placed { are_apart(Spot { x: best, y: wanted.y }, other) }

    is_better = x >= leftmost and (x - wanted.x).abs() < (best - wanted.x).abs()
    if is_better and placed.all(other => are_apart(Spot { x, y: wanted.y }, other)) { best = x }
  }

  Spot { x: best, y: wanted.y }
}

fn are_apart(a: Spot, b: Spot) -> Bool {
  (a.x - b.x).abs() >= box_width + gap or (a.y - b.y).abs() >= box_height + gap
}
