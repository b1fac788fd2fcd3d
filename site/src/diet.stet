// What one animal eats. Shares are whole tenths of a percent, so that they can total exactly 100%.

part proofs/diet

pub const whole = 1000

pub type Share = Int where 0 <= it <= whole

// A share as a person writes it, in a field or a file. Its units are a Share, so `percent.units`
// and `Percent.units(share)` convert between the two.
pub type Percent = Decimal(1) where 0 <= it <= 100, "Enter from 0 to 100%."

// There's a share for every group in the bay, in the bay's order, and then a last one for the food
// from outside it. A share is 0 for a food that isn't eaten.
pub type Diet { pub readonly shares: List<Int> }
  claim @shares.sum() == 1000
  claim every share in @shares { 0 <= share <= 1000 }

pub fn Diet.of(shares: [Int]) -> Diet? {
  claim (result is not none)
    == (shares.sum() == 1000 and every share in shares { 0 <= share <= 1000 })
  claim if result is some(diet) { diet.shares == shares }

  if shares.any(share => share < 0 or share > whole) or shares.sum() != whole { return none }
  Diet { shares }
}

// Returns a diet of one food, out of `size`.
pub fn Diet.only(food: Size, size: Size) -> Diet {
  require food < size
  claim result.shares.size == size
  claim every at, share in result.shares {
    share == if at == food { whole } else { 0 }
  }

  var shares = List.filled(size, 0)
  shares[food] = whole
  Diet { shares }
}

// Whether one food has no more than its due beside another, given the shares that they had before.
// Each may have been rounded to the nearest 0.1%, and none goes below that.
pub spec fn is_in_proportion(share: Int, was: Int, other: Int, other_was: Int) -> Bool {
  opaque

  share <= 1 or (2 * share - 1) * other_was <= (2 * other + 1) * was
}

// A food that was eaten less than another never overtakes it, and equal ones stay within 0.1%.
pub proof fn proportions_keep_the_order(share: Int, was: Int, other: Int, other_was: Int) {
  require is_in_proportion(share, was, other, other_was), 0 < was, 0 < other
  claim if was < other_was { share <= other }
  claim if was == other_was { share <= other + 1 }
}

// Returns a diet in the proportions of `weights`, or none if they're all 0.
pub fn Diet.in_proportion(weights: [Int]) -> Diet? {
  require every weight in weights { 0 <= weight <= whole }
  claim (result is not none) == (1 <= weights.count(weight => weight > 0) <= 1000)
  claim if result is some(diet) {
    diet.shares.size == weights.size
      and every at, weight in weights { diet.eats(at) == (weight > 0) }
  }

  claim if result is some(diet) { are_in_proportion(diet.shares, weights) }

  // Rounding never takes from a weight, so those that already total 100% are left as they are.
  claim if result is some(diet) and weights.sum() <= 1000 {
    every at, weight in weights { weight <= diet.shares[at] <= weight + 1000 - weights.sum() }
  }

  Diet { shares: try divide(whole, weights) }
}

// The position of the food from outside the bay.
pub fn Diet.outside(self) -> Size { @shares.size - 1 }

pub fn Diet.eats(self, food: Size) -> Bool { @shares[food] > 0 }

pub fn Diet.foods(self) -> List<Size> {
  claim every food in result { food < @shares.size and @eats(food) }
  claim every food, share in @shares { share == 0 or result.has(food) }

  var foods = List<Size>()
  for food, share in @shares {
    if share > 0 { foods.push(food) }
  }

  foods
}

// Returns the same diet, for a bay that has gained a group.
pub fn Diet.extended(self) -> Diet {
  claim result.shares == @shares[..@outside()] + [0, @shares[@outside()]]

  var shares = @shares
  shares.push(replace(edit shares[@outside()], 0))
  Diet { shares }
}

// Whether these are some of the positions in a bay of `size` groups, each once and in order.
pub spec fn is_selection(kept: [Size], size: Int) -> Bool {
  every later, group in kept {
    group < size and every earlier in 0..later { kept[earlier] < group }
  }
}

// Returns the diet of just these foods, or none if it has none of them.
pub fn Diet.keeping(self, kept: [Size]) -> Diet? {
  proved require is_selection(kept, @shares.size)
  claim (result is not none) == any food in kept { @eats(food) }
  claim if result is some(diet) { diet.is_part_of(self, kept) }
  claim never panics

  weights = kept.map(food => @shares[food])
  proof sum_of_selection(@shares, kept, @shares.size)
  proof count_is_within_sum(weights)
  Diet.in_proportion(weights)
}

// Whether this diet has just those foods of the `larger` that are `kept`, in the same proportions.
// None of their shares is smaller, and they're all as they were if no food was lost.
pub spec fn Diet.is_part_of(self, larger: Diet, kept: [Size]) -> Bool {
  has_lost = any food, share in larger.shares { share > 0 and not kept.has(food) }
  is_selection(kept, larger.shares.size)
    and @shares.size == kept.size
    and every at, food in kept {
      if has_lost and larger.shares[food] > 0 {
        @shares[at] >= larger.shares[food]
      } else {
        @shares[at] == larger.shares[food]
      }
    }
    and are_in_proportion(@shares, kept.map(food => larger.shares[food]))
}

pub spec fn are_in_proportion(shares: [Int], before: [Int]) -> Bool {
  opaque

  shares.size == before.size and every a, share in shares {
    every b, other in shares { is_in_proportion(share, before[a], other, before[b]) }
  }
}

// The share that someone wants a food to have. The diet may give it another, while the pins don't
// fit.
pub data Pin { food: Size, figure: Share } where figure > 0

pub fn figure_of(food: Int, pins: [Pin]) -> Share? {
  claim (result is none) == pins.all(pin => pin.food != food)
  claim result is none or pins.any(pin => pin.food == food and result == pin.figure)

  pins.first_where(pin => pin.food == food)?.figure
}

// Whether the unpinned foods can make up the difference when one food is given this share. Each of
// them has to be left at least 0.1%.
pub spec fn Diet.can_make_up(self, food: Size, share: Int, pins: [Pin]) -> Bool {
  groups = range_list(0, @shares.size)
  held = groups.sum(at => if at == food { share } else { figure_of(at, pins) else 0 })
  unpinned = groups.count(at => at != food and figure_of(at, pins) is none and @shares[at] > 0)
  if unpinned == 0 { held == whole } else { held + unpinned <= whole }
}

// Whether this share leaves at least 0.1% for each other food, and nothing over if there's none.
pub spec fn Diet.has_room(self, food: Size, share: Int) -> Bool {
  others = range_list(0, @shares.size).count(at => at != food and @shares[at] > 0)
  if others == 0 { share == 1000 } else { share + others <= 1000 }
}

// Whether each pinned food, other than this one, is at its figure.
pub spec fn Diet.holds(self, pins: [Pin], food: Size) -> Bool {
  every other, share in @shares {
    if other != food and figure_of(other, pins) is some(figure) { share == figure }
  }
}

// Whether the unpinned foods, other than this one, are in the proportions that they had `before`.
pub spec fn Diet.spreads(self, before: Diet, pins: [Pin], food: Size) -> Bool {
  opaque

  @shares.size == before.shares.size and every a, share in @shares {
    every b, other in @shares {
      if a != food and b != food and figure_of(a, pins) is none and figure_of(b, pins) is none {
        is_in_proportion(share, before.shares[a], other, before.shares[b])
      }
    }
  }
}

// Whether this is the diet `before`, with one food at a new share, and no other added or dropped.
pub spec fn Diet.is_reshared(self, before: Diet, food: Size, share: Int, pins: [Pin]) -> Bool {
  food < @shares.size
    and @shares.size == before.shares.size
    and @shares[food] == share
    and (every other, was in before.shares { other == food or (@shares[other] > 0) == (was > 0) })
    and (if before.can_make_up(food, share, pins) {
      @holds(pins, food) and @spreads(before, pins, food)
    } else {
      @follows(pins, before, food, share)
    })
}

// Whether the pins hold as far as they can, when one food of `before` is given this share. They
// give way from the first, and only until the rest fit.
pub spec fn Diet.follows(self, pins: [Pin], before: Diet, food: Size, share: Int) -> Bool {
  opaque

  any released in 0..=pins.size {
    @holds(pins[released..], food)
      and @spreads(before, pins[released..], food)
      and every fewer in 0..released { not before.can_make_up(food, share, pins[fewer..]) }
  }
}

// Gives one food a new share. The pinned foods get their figures, and the rest make up the
// difference in proportion. Returns none if they can't do that without dropping out of the diet.
pub fn Diet.with_share(self, food: Size, share: Share, pins: [Pin] = []) -> Diet? {
  require food < @shares.size
  require every pin in pins { pin.food < @shares.size and @eats(pin.food) }
  claim (result is not none) == @can_make_up(food, share, pins)
  claim if result is some(diet) {
    diet.shares.size == @shares.size
      and diet.shares[food] == share
      and diet.spreads(self, pins, food)
  }

  claim if result is some(diet) {
    every other in 0..@shares.size {
      other == food
        or (diet.eats(other) == @eats(other)
          and (figure_of(other, pins) is none or figure_of(other, pins) == diet.shares[other]))
    }
  }

  size = @shares.size
  fixed = List.filled_by(size, at => if at == food { share } else { figure_of(at, pins) else 0 })
  loose = List.filled_by(size, at => if at == food or figure_of(at, pins) is not none {
    0
  } else {
    @shares[at]
  })

  prove loose.count(weight => weight > 0) == range_list(0, size)
    .count(at => at != food and figure_of(at, pins) is none and @shares[at] > 0)
  Diet { shares: add_each(fixed, try divide(whole - fixed.sum(), loose)) }
}

fn add_each(a: [Int], b: [Int]) -> List<Int> {
  require a.size == b.size
  claim result.size == a.size and result.sum() == a.sum() + b.sum()
  claim every at in 0..a.size { result[at] == a[at] + b[at] }

  var sums = List<Int>()
  for at in 0..a.size { sums.push(a[at] + b[at]) }

  sums
}

// Divides `total` in proportion to `weights`, a unit at a time, which is Webster's method. A weight
// above 0 gets at least 1, so that rounding never rubs out an arrow.
fn divide(total: Int, weights: [Int]) -> List<Int>? {
  require total <= whole, every weight in weights { 0 <= weight <= whole }
  spec least = weights.count(weight => weight > 0)
  claim (result is not none) == (if least == 0 { total == 0 } else { total >= least })
  claim if result is some(parts) { parts.size == weights.size and parts.sum() == total }
  claim if result is some(parts) {
    every at in 0..weights.size {
      0 <= parts[at] <= total and (parts[at] > 0) == (weights[at] > 0)
    }
  }

  claim if result is some(parts) { are_in_proportion(parts, weights) }

  spec extra = total - weights.sum()
  claim if result is some(parts) and extra >= 0 {
    every at, weight in weights { weight <= parts[at] <= weight + extra }
  }

  takers = weights.count(weight => weight > 0)
  if total < takers or (takers == 0 and total > 0) { return none }

  // Any start will do that's in proportion and within the total.
  var parts: List<Int> = if total >= weights.sum() {
    weights
  } else {
    weights.map(weight => min(weight, 1))
  }

  proof count_is_within_sum(weights)
  for given in parts.sum()..total {
    invariant parts.size == weights.size and parts.sum() == given
    invariant every at, weight in weights {
      0 <= parts[at] <= given and (parts[at] > 0) == (weight > 0)
    }

    invariant if extra >= 0 {
      every at, weight in weights { weight <= parts[at] <= weight + given - weights.sum() }
    }

    invariant are_in_proportion(parts, weights)

    parts[next_due(parts, weights)] += 1
  }

  parts
}

// Returns the position of the part that would be the first to round up, if they all grew in
// proportion. A tie goes to the earliest.
fn next_due(parts: [Int], weights: [Int]) -> Size {
  proved require 0 < parts.size == weights.size,
    parts.all(part => 0 <= part <= whole),
    weights.all(weight => 0 <= weight <= whole)
  claim never panics
  claim result < parts.size and every at, weight in weights {
    weight * (2 * parts[result] + 1) <= weights[result] * (2 * parts[at] + 1)
  }

  var best = 0
  for at, weight in weights {
    if weight * (2 * parts[best] + 1) > weights[best] * (2 * parts[at] + 1) { best = at }
  }

  best
}

pub fn Diet.is_in_whole_percents(self) -> Bool { @shares.all(share => share % 10 == 0) }

// Whether this is the diet `before` in whole percents, each less than one from its share. No
// percent could pass from one food to another and bring them nearer, unless it's the `vital` food's
// last.
pub spec fn Diet.is_rounded_from(self, before: Diet, vital: Int) -> Bool {
  @shares.size == before.shares.size and every giver, share in @shares {
    moved = share - before.shares[giver]
    share % 10 == 0 and -10 < moved < 10 and every taker, other in @shares {
      moved - (other - before.shares[taker]) <= 10 or (giver == vital and before.shares[vital] < 10)
    }
  }
}

// Takes each share up or down to a whole percent, and keeps at least 1% of the `vital` food. The
// shares with the largest fractions are the ones that go up, and a tie goes to the earliest.
pub fn Diet.rounded(self, vital: Size) -> Diet {
  proved require vital < @shares.size and @eats(vital)
  claim never panics
  claim result.is_rounded_from(self, vital) and result.eats(vital)

  var percents = @shares.map(share => share / 10)
  proof sums_of_percents(percents, @shares, @shares.size)
  percents[vital] = max(percents[vital], 1)
  for given in percents.sum()..100 {
    invariant percents.size == @shares.size and percents.sum() == given and percents[vital] > 0
    invariant every at, percent in percents { -10 < percent * 10 - @shares[at] < 10 }
    invariant every giver, percent in percents {
      every taker, other in percents {
        (percent * 10 - @shares[giver]) - (other * 10 - @shares[taker]) <= 10
          or (giver == vital and @shares[vital] < 10)
      }
    }

    proof sums_of_percents(percents, @shares, @shares.size)
    percents[furthest_short(percents, @shares)] += 1
  }

  proof sums_of_percents(percents, percents.map(percent => percent * 10), @shares.size)
  Diet { shares: percents.map(percent => percent * 10) }
}

// Returns the position of the percent that's furthest below its share.
fn furthest_short(percents: [Int], shares: [Int]) -> Size {
  proved require 0 < percents.size == shares.size,
    percents.all(percent => 0 <= percent <= 100),
    shares.all(share => 0 <= share <= whole)
  claim never panics
  claim result < shares.size and every at, share in shares {
    share - percents[at] * 10 <= shares[result] - percents[result] * 10
  }

  var best = 0
  for at, share in shares {
    if share - percents[at] * 10 > shares[best] - percents[best] * 10 { best = at }
  }

  best
}
