// How far down the chart each level is drawn. It's worked out from the exact levels, so that
// rounding can never put two of them in the wrong order.
import big { Integer }
import ./web { Web, eaters_are_above_plants }

pub const top_y = 160

// A line across the chart, at a whole level.
pub data Mark { key level: Int, y: Int }

// The level at the top of the water, counted in halves, and how far below it level 1 is.
pub type Scale { top_halves: Integer, pub readonly height: Int }
  claim @top_halves.value() >= 8 and @height >= 490

  // Up to level 8, a level takes at least 140 pixels.
  claim @top_halves.value() > 16 or @height >= 70 * (@top_halves.value() - 2)

pub fn Scale.of(web: Web) -> Scale {
  claim result.suits(web)

  var highest = web.denominator.mul_int(4)
  for at, level in web.numerators {
    invariant highest.value() >= 4 * web.denominator.value()
    invariant every done in web.numerators[..at] { done.value() <= highest.value() }
    invariant highest.value() <= 8 * web.denominator.value() or not is_shallow(web)

    if level.compare(highest) > 0 { highest = level }
  }

  // Rounding up keeps the scale still while a slider moves a level a little.
  top_halves = quotient(highest.mul_int(2).sub_int(1), web.denominator).add_int(1)
  room_for_levels = 70 * (min(top_halves.to_int() else 16, 16) - 2)
  Scale { top_halves, height: max(max(room_for_levels, 490), web.diets.size * 36) }
}

// Whether no level is above 8.
pub spec fn is_shallow(web: Web) -> Bool {
  every level in web.numerators { level.value() <= 8 * web.denominator.value() }
}

// Whether the scale reaches every level, and goes past level 8 only if it has to.
pub spec fn Scale.suits(self, web: Web) -> Bool {
  (@top_halves.value() <= 16 or not is_shallow(web)) and every level in web.numerators {
    2 * level.value() <= @top_halves.value() * web.denominator.value()
  }
}

// Returns the y of each group.
pub fn Scale.heights(self, web: Web) -> List<Int> {
  proved require @suits(web)
  claim result.size == web.diets.size and every y in result { top_y <= y <= top_y + @height }
  claim every a, y in result {
    every b, other_y in result { are_in_order(web, a, y, b, other_y) }
  }

  heights = @place(web.numerators, web.denominator)
  prove every group, y in heights { top_y <= y <= top_y + @height } by {
    if web.diets[group] is not none { eaters_are_above_plants(web, group) }
    level_is_in_the_water(self, web.numerators[group].value(), web.denominator.value(), y)
  }

  prove every a, y in heights {
    every b, other_y in heights { are_in_order(web, a, y, b, other_y) }
  } by {
    order_is_kept(
      self,
      web.numerators[a].value(),
      web.numerators[b].value(),
      web.denominator.value(),
      y,
      other_y,
    )
  }

  heights
}

pub spec fn are_in_order(web: Web, a: Int, y: Int, b: Int, other_y: Int) -> Bool {
  require 0 <= a < web.numerators.size, 0 <= b < web.numerators.size

  lead = web.numerators[a].value() - web.numerators[b].value()
  (lead < 0 or y <= other_y)
    and (if is_shallow(web) and 100 * lead >= web.denominator.value() { y < other_y })
}

// A keen cannibal's level can run into the hundreds, so the marks thin out.
pub fn Scale.marks(self) -> List<Mark> {
  highest = (@top_halves.to_int() else Int.max_value()) / 2
  step = highest.ceil_div(10)
  levels = List.filled_by((highest - 1) / step + 1, at => 1 + at * step)
  heights = @place(levels.map(level => Integer.from_int(level)), Integer.from_int(1))
  List.filled_by(levels.size, at => Mark { level: levels[at], y: heights[at] })
}

// Returns the y of each level, given as a numerator over the one denominator.
fn Scale.place(self, numerators: [Integer], denominator: Integer) -> List<Int> {
  proved require denominator.value() > 0
  claim result.size == numerators.size
  claim every at, y in result { @is_nearest(y, numerators[at].value(), denominator.value()) }

  // This runs as a box is dragged, so all that the levels share is worked out once.
  span = @top_halves.sub_int(2).mul(denominator)
  start = @top_halves.mul(denominator).mul_int(2 * @height).add(span)
  divisor = span.mul_int(2)
  numerators.map(numerator => {
    depth = quotient(start.sub(numerator.mul_int(4 * @height)), divisor)
    top_y + (depth.to_int() else panic("the scale reaches every level"))
  })
}

// Whether y is the nearest pixel to top_y + height × (top level − level) ÷ (top level − 1).
spec fn Scale.is_nearest(self, y: Int, numerator: Int, denominator: Int) -> Bool {
  depth = (@top_halves.value() * denominator - 2 * numerator) * @height
  span = (@top_halves.value() - 2) * denominator
  2 * span * (y - top_y) <= 2 * depth + span < 2 * span * (y - top_y + 1)
}

// It's rounded down.
fn quotient(number: Integer, divisor: Integer) -> Integer {
  proved require divisor.value() > 0
  claim result.value() * divisor.value() <= number.value() < (result.value() + 1) * divisor.value()

  number.div_rem_floor(divisor)?.quotient else panic("the divisor is above 0")
}

proof fn level_is_in_the_water(scale: Scale, level: Int, one: Int, y: Int) {
  require 0 < one <= level,
    2 * level <= scale.top_halves.value() * one,
    scale.is_nearest(y, level, one)
  claim top_y <= y <= top_y + scale.height
}

proof fn order_is_kept(scale: Scale, level: Int, other: Int, one: Int, y: Int, other_y: Int) {
  require one > 0, scale.is_nearest(y, level, one), scale.is_nearest(other_y, other, one)
  claim if level >= other { y <= other_y }
  claim if scale.top_halves.value() <= 16 and 100 * (level - other) >= one { y < other_y }
}
